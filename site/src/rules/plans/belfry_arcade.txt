................................########...####...#########...########....................
................................########...####...#########...########....................
................................########...####...#########...########....................
................................########...####...#########...............................
................................########...####.....x....................===..............
................................########...####...........................................
................................########................2.......3.............===.........
............0...................########...............===....#####~~~~~#.................
.........######~~~~~~~~#......................................###########.........==......
.........###############..................................................................
.........###############.............................................................====.
.........###############...........1......................................................
......^^^###############..#~~~~~######....................................................
..S......###############..############...............................4................M...
########################..############............................########################
########################..############............................########################
