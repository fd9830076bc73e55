.........###############################....................................
.........#.............#....................................................
.........#.............#....................................................
.........#.............#....................................................
.........#.............#....................................................
.........#.c....x....d.#..a..x...2........................4.................
.........#####%%%%%#################~~~~~~~#............#####%%%%%%%........
.........#####.....#########################.........===....%...............
.........#.............#...............#....................%...............
.........#.............#...............#....................%...............
.........#.............#...............#....................%...............
.........%.............#...............#....................%...5...........
.........%.............#...............#....................#######.........
.S...0...%...1...a..b..#..b..x...x..c..#.d.......3......................M...
############################################################################
############################################################################
