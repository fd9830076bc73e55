.........................#####..................#####.......
.........................#####..................#####.......
.........................#####..................#####.......
.........................#####..................#####.......
......................::........................#####.......
......................::...1...W................#####.......
......................::######~~~~~~#...........#####.......
......................::#############...........#####.......
......................::........................#####.......
....................W.::...............W........#####.......
......................::........................#####.......
................W.....::........................#####.......
......................::....................W...............
..S....0..............::...2......................3.....M...
##########..W.........DD######~~~~~~~~~~~~~~~~~#############
##########............######################################
