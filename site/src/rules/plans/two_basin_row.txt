.....................x........#####.....................................
.....................x........#####.....................................
.....................x........#####.....................................
.....................x........#####.....................................
................1....x........#####.....................................
...........=======............#####.....................3...............
..............................#####...................=====.............
..................:...........#####.....................................
.....^^...........:.....................................................
..S........0......:.............2.................W.....................
##############~~~~D~~~~~~~~~########........W...........................
####################################...W................................
####################################.........................4......M...
####################################~~~~~~~~~~~~~~~~~~~~~###############
########################################################################
########################################################################
