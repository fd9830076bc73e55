....#####...................########...####...#####...#########.....................
....#####...................########...####...#####...#########.....................
....#####...................########...####...#####...#########.....................
....#####...................########...####.....x...................................
............................########................................................
.S....0.............................................................................
#########..............|..................................4.........................
#########..............|................................#####~~~~~#.................
#########........1.....|.......2........................###########.................
#########......#####...|....#######...........3....|................................
#########......#####...|....#######........#####...|....................5...........
#########......#####...|....#######........#####...|...|..............====..........
#########......#####...|....#######........#####...|...|............................
#########......#####...|....#######........#####...|...|........................M...
#########......#####........#######........#####...|...|..##########################
#########......#####........#######........#####..........##########################
