................................................................................................
................................................................................................
................................................................................................
............................................................::..................................
............................................................::..................................
............................................................::......2...........................
........................0.............................::....::...######.........................
....................#######~~~~~~~~#..................::....::...######.............3...........
....................################...........1......::....::...######...........=====.........
....................################~~~~~~~~######....::....::...######.........................
..........###.......##############################....::....::...######.........................
..........###.......##############################....::....::...######..W....W.................
......===.###....^^^##############################....::....::...######.........................
..S.......###.......##############################....::....::...######.....................M...
##################################################xxxxDDxxxxDDxxx######...........##############
#######################################################################...........##############
