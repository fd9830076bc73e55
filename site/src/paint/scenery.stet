// The parts of a street that never move. Each tile is painted from its own top left corner.
import ../rules/street { Street, Tile, row_count }
import ../rules/words { Family }
import ./brush { Brush, scatter }
import ./colors { gold, indigo, jade, paper, plum, slate, soot, timber, vermilion }
import ./masonry { paint_masonry }
import ./shopfronts { paint_shopfronts }
import ./signs { cells_behind, lift_of }
import ./units { cell_size, point_of }

// A tile, with its neighbors, and a seed that makes it a little unlike the others.
data Cell {
  tile: Tile,
  above: Tile,
  below: Tile,
  left: Tile,
  right: Tile,
  column: Int,
  row: Int,
  seed: F64,
}

pub fn paint_scenery(tip: Brush, lane: Street, family: Family) {
  paint_shopfronts(tip, lane)
  each_cell(tip, lane, cell => if cell.tile == :whistler { stilts(tip, lane, cell) })
  each_cell(tip, lane, cell => paint_ground(tip, cell, family))
  each_cell(tip, lane, cell => paint_detail(tip, cell))

  behind_signs = lane.chairs.flat_map(chair => cells_behind(chair, lift_of(chair, lane)))
  each_cell(tip, lane, cell => {
    is_covered = behind_signs.has((cell.column, cell.row))
    if has_window(lane, cell.column, cell.row) and not is_covered { window(tip, cell.seed) }
  })

  for box in lane.letterboxes {
    (x, y) = point_of(box.spot)
    tip.at(x, y, () => letterbox(tip, box.pair))
  }
}

fn each_cell(tip: Brush, lane: Street, paint: fn(Cell)) {
  for row in reverse 0..row_count {
    for column in 0..lane.column_count {
      cell = Cell {
        tile: lane.tile(column, row),
        above: lane.tile(column, row - 1),
        below: lane.tile(column, min(row + 1, row_count - 1)),
        left: lane.tile(column - 1, row),
        right: lane.tile(column + 1, row),
        column,
        row,
        seed: F64(column * row_count + row),
      }

      tip.at(F64(column) * cell_size, F64(row) * cell_size, () => paint(cell))
    }
  }
}

fn stilts(tip: Brush, lane: Street, cell: Cell) {
  var footing = cell.row + 1
  while footing < row_count and lane.tile(cell.column, footing) != :wall { footing += 1 }
  drop = F64(footing - cell.row) * cell_size + 40.0
  for x in [18.0, 32.0] { tip.stroke(timber, 5, [(x, 66), (x * 1.6 - 15.0, drop)]) }
}

fn paint_ground(tip: Brush, cell: Cell, family: Family) {
  match cell.tile {
    :wall => paint_masonry(tip, family, cell.seed)
    :water => tip.block("#7fb2c6", -0.7, 3, 51.4, 47)
    :hot_air => tip.stroke("#f59a4a1c", 52, [(25, 60), (23, 20), (26, -30)])
    else => {}
  }
}

fn paint_detail(tip: Brush, cell: Cell) {
  match cell.tile {
    :wall => wall(tip, cell)
    :shelf => shelf(tip, cell)
    :awning => awning(tip, cell)
    :dryer => dryer(tip)
    :screen => screen(tip, cell)
    :pole => pole(tip, cell)
    else => {}
  }
}

fn wall(tip: Brush, cell: Cell) {
  reach = if cell.right == :wall { 68.0 } else { 50.0 }
  width = 7.0 + scatter(cell.seed + 0.7) * 3.0
  if cell.left != :wall { tip.stroke(soot, width, [(2, 3), (0.5, 28), (2, 56)]) }
  if cell.right != :wall { tip.stroke(soot, width, [(48, 3), (49.5, 28), (48, 56)]) }
  if cell.below != :wall { tip.stroke(soot, width, [(2, 47), (28, 48.5), (reach, 47)]) }

  if cell.above == :water { porcelain(tip) } else if cell.above != :wall { roof(tip, cell) }
}

// Where two thin walls meet there's wall on all four sides, so the corners count too.
fn has_window(lane: Street, column: Int, row: Int) -> Bool {
  is_deep_inside = [-1, 0, 1].all(across => [-1, 0, 1].all(down => {
    lane.tile(column + across, row + down) == :wall
  }))

  column % 2 == 1 and row % 2 == 0 and is_deep_inside
}

fn window(tip: Brush, seed: F64) {
  is_lit = scatter(seed + 0.2) < 0.7
  if is_lit { tip.glow("#ffc46b", 25, 25, 46) }
  tip.block(if is_lit { "#fad88a" } else { "#55526a" }, 8, 4, 34, 42)
  for x in [8.0, 25.0, 42.0] { tip.stroke(soot, 3.5, [(x, 3), (x, 48)]) }
  for y in [4.0, 20.0] { tip.stroke(soot, 3.5, [(7, y), (45, y)]) }
  tip.stroke(soot, 6, [(4, 47), (52, 47)])
}

fn roof(tip: Brush, cell: Cell) {
  for x in [6.0, 18.5, 31.0, 43.5] {
    tip.oval(soot, x, 12, 7, 11)
    tip.stroke(slate, 3, [(x - 1.0, 17), (x - 2.0, 7)])
  }

  reach = if cell.right == :wall { 72.0 } else { 52.0 }
  tip.stroke(soot, 9.0 + scatter(cell.seed) * 2.0, [(2, 4), (28, 3), (reach, 4)])
  if cell.left == :air { tip.stroke(soot, 13, [(12, 10), (-3, 7), (-15, -7)]) }
  if cell.right == :air { tip.stroke(soot, 13, [(38, 10), (53, 7), (65, -7)]) }
}

// The wall beneath water is the side of a blue and white basin.
fn porcelain(tip: Brush) {
  tip.block("#f3f1ea", -0.7, -14, 51.4, 40)
  tip.stroke(indigo, 5, [(0, -14), (52, -14)])
  tip.stroke(indigo, 5, [(0, 26), (52, 26)])
  tip.stroke(indigo, 4.5, [(25, 7), (30, -1), (18, -4), (12, 9), (26, 18), (48, 8)])
}

fn shelf(tip: Brush, cell: Cell) {
  if scatter(cell.seed) < 0.6 {
    color = if cell.column % 2 == 0 { jade } else { indigo }
    tip.wash("{color}88", [(17, -17), (31, -17), (31, 2), (17, 2)])
    tip.block("{color}88", 22, -25, 4, 8)
  }

  tip.block(timber, -0.7, 0, 51.4, 10)
  tip.stroke(soot, 4.5, [(0, 1), (26, 0), (52, 1)])
  if cell.left != :shelf { tip.stroke(timber, 7, [(32, 9), (16, 16), (8, 36)]) }
  if cell.right != :shelf { tip.stroke(timber, 7, [(18, 9), (34, 16), (42, 36)]) }
}

fn awning(tip: Brush, cell: Cell) {
  if cell.left != :awning { tip.stroke(timber, 5.5, [(4, 6), (5, 102)]) }
  if cell.right != :awning { tip.stroke(timber, 5.5, [(46, 6), (45, 102)]) }
  for (x, color) in [(0.0, vermilion), (25.0, paper)] {
    tip.block(color, x, 0, 25, 20)
    tip.dab(color, x + 12.5, 20, 12.5)
    tip.stroke(soot, 2.5, [(x, 20), (x + 5.0, 30), (x + 20.0, 30), (x + 25.0, 20)])
  }

  tip.stroke(soot, 4.5, [(0, 0), (26, 1), (52, 0)])
}

fn dryer(tip: Brush) {
  tip.block(soot, 19, 28, 12, 22)
  tip.wash(jade, [(-4, 0), (54, 0), (42, 38), (8, 38)])
  tip.stroke(soot, 5, [(2, 3), (9, 28), (25, 37), (41, 28), (48, 2)])
  tip.oval(soot, 25, 3, 25, 7)
  tip.oval(gold, 25, 2, 19, 4)
  for x in [16.0, 25.0, 34.0] { tip.stroke(paper, 3, [(x, 16), (x, 26)]) }
}

fn pole(tip: Brush, cell: Cell) {
  tip.block("#fffaf0", 15, -0.7, 20, 51.4)
  for (y, color) in [(12.0, vermilion), (37.0, indigo)] {
    tip.stroke(color, 10, [(19, y + 5.0), (38, y - 7.0)])
  }

  for x in [15.0, 35.0] { tip.stroke(soot, 3.5, [(x, 0), (x, 52)]) }
  if cell.above != :pole { tip.dab(gold, 25, 0, 13) }
  if cell.below != :pole { tip.dab(gold, 25, 50, 13) }
}

fn screen(tip: Brush, cell: Cell) {
  tip.block("#fffaf0cc", 0, 0, 50, 50)
  for at in [0.0, 25.0, 50.0] {
    width = if at == 25.0 { 2.0 } else { 4.0 }
    tip.stroke(timber, width, [(at, 0), (at, 51)])
    tip.stroke(timber, width, [(0, at), (51, at)])
  }

  tip.dab("#e58f9a99", 10.0 + scatter(cell.seed) * 30.0, 10.0 + scatter(cell.seed + 0.5) * 30.0, 5)
}

// Twins have the same color, and the same number of studs for those who can't tell colors apart.
fn letterbox(tip: Brush, pair: Int) {
  tip.wash([vermilion, indigo, jade, plum][pair], [(-20, -72), (20, -72), (20, 6), (-20, 6)])
  tip.stroke(soot, 8, [(-22, -56), (0, -60), (28, -56)])
  tip.stroke(soot, 8, [(-20, -3), (26, -3)])
  tip.block(soot, -12, -48, 24, 6)
  for stud in 0..=pair { tip.dab(paper, F64(stud) * 8.0 - F64(pair) * 4.0, -26, 3.2) }
}
