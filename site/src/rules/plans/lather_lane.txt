....................................................................................................
....................................................................................................
....................................................................................................
....................................................................................................
...........................................................:::......................................
...........................................................:::......2...............................
........................0............................:::...:::...######.............................
....................#######~~~~~~~~#.................:::...:::...######..............3..............
....................################...........1.....:::...:::...######..............===............
....................################~~~~~~~~######...:::...:::...######.............................
..........###.......##############################...:::...:::...######.............................
..........###.......##############################...:::...:::...######....W.W....W.W...............
......===.###....^^^##############################...:::...:::...######.............................
..S.......###.......##############################...:::...:::...######.........................M...
##################################################xxxDDDxxxDDDxxx######...............##############
#######################################################################...............##############
