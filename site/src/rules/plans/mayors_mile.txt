.................................x..................................x......######...###...#######................#.........%........
.................................x..................................x......######...###...#######................#.........%........
.................................x..................................x......######...###...#######................#.........%........
.................................x..................................x......######...###..........................#.........%........
.................................x......................|...........x......######................................#..8......%........
...........................1.....x......................|....3.............######................................#######...%........
.........................#####..........................|..#####............................5....................#.........%........
.........................#####.......::............|....|..#####..........................#####~~~~~~#...........#.........%..9.....
.........................#####.......::............|....|..#####....x.....................############...........#......===######...
.....................W...#####.......::..x.........|....|..#####....x.....................############...........#..................
.........................#####.......::..x....2....|....|..#####....x.......4.............############...........#..................
.........................#####.......::..x..#####..|.......#####....x....######...........############...........#..................
................W........#####.......::..x..#####..|.......#####....x....######...........############...........#..................
..S...0..................#####.......::..x..#####..|.......#####....x....######...........############......6..a.#.a..7.........M...
#########..W.............#####.......DD..x..#####..........#####....x....######...........############..############################
#########................#####.......##..x..#####..........#####....x....######...........############..############################
