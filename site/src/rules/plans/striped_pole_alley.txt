...............................................x..........x.................................
...............................................x..........x.................................
...............................................x..........x.................................
.................................|.............x..........x.................................
............................|....|.....2..............................|...4.................
............................|....|..#######........====...............|.=====...............
.......................|....|....|..#######...........................|.....................
.......................|....|....|..#######......................3....|.....................
..........::...........|....|....|..#######...................######..|.............5.......
..........::......1....|....|....|..#######...................######..|...........=====.....
..........::...######..|....|.......#######...................######..|.....................
..........::...######..|............#######...................######..|.....................
..........::...######..|............#######...................######..|.....................
..S...0...::...######...............#######...................######..|.................M...
##########DD...######...............#######...................##############################
############...######...............#######...................##############################
