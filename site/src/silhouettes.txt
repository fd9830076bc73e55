goat           boat           coat           note           cat            hat            bat            ghost          toast          post
.........#++.  ......+......  ....+...+....  ........##+..  .............  .............  .............  .....++#+....  .....+++.....  .............
.......+++##+  ......++#....  +++++..++++++  ........###+.  +.......+...+  .............  ....+...+....  ....##++##...  ..+########..  .............
.......+.####  ....++#++#+..  ++++++#+#++++  ........#+##+  ++......+#.+#  ...#######...  ....+#+#+....  ...+#.+++++..  .++.......+#.  ..++++++++++.
++.......##+#  ...+#++...#..  ++++##+##++++  ........+..##  #+......+####  ...+######...  +++++##++++++  ......++++#..  .##...+.+.++.  .+#++++...+#.
+#########..#  ...##+###+#+.  ++++##+##++++  ........#..#+  #.......###+#  ...+######...  +++#######+++  ...#+.....#..  ..#+......#..  .#.#+++++#.#.
.+########.++  ..+#++#....+.  ++++#####++++  .......+#.++.  ##++##+..####  ...+##+###...  +++#+..###+++  ...#...++.#..  ..#+...+..#..  .#..+#.#+..#.
.+#######+...  ..++..#+++++.  ++++#####++++  ...+#####....  ..########...  ...+######...  +++#######+++  ..++......#..  ..#+......#..  .#.........#.
..##+..##+...  ###++.#.++###  ...#######...  ...##+#+#....  ..#######+...  .........#...  +++++###+++++  .+#.......+..  ..#.......#..  .#.........#.
..##+..##....  ##########.##  ...++####+...  ..+######....  ..##+..##+...  ###+#####++++  +++..+++.++++  .+..++..+.+..  ..+######+#..  .###########.
..+++..++....  .###########.  ...+++.+++...  ..+####+.....  ..+++..+#....  .+########++.  .....+.+.....  ++++#+##.#...  ....+..++....  ....+..++....
