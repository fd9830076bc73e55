..........####..........................................................
..........####..........................................................
..........####..........................................................
..........####..........................................................
..........####.............................2............................
..........####..........................######%%%%%%%%%%%%%%%%%.........
..........####..........................######................%.........
..........####..........................######................%.........
..........####.......................===######................%.........
...........%%...........................######..===...........%.........
...........%%...........................######..........3...............
...........%%...........................######........=====.............
...........%%...........................######..........................
..S...0....%%............##......1......######xxxxxxxxxxxxxx........M...
#################%%%##%%%##%%%##########################################
#################...##...##...##########################################
