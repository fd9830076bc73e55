// The sign over each barber, which says what he makes of each word that he catches.
import ../rules/street { Chair, Street, Tile, tile_size }
import ../rules/words { Barber, SignLine, Word }
import ./brush { Brush, Placing, scatter, wave }
import ./colors { gold, ink, paper, timber, vermilion }
import ./figures { Pose, paint_figure }
import ./lettering { write }
import ./units { cell_size, point_of }

const half_width = 112.0
const line_height = 44.0

// A sign hangs just over its barber's head, if that hides no edge.
const usual_lift = 112.0

// What a sign needs around it, for its rods, its sway, and the ink line along an edge.
const room_beside = 6.0
const room_below = 15.0
const room_above = 3.0

// The barber's name goes on top.
pub const name_height = 33.0

pub fn height_of(barber: Barber) -> F64 { line_height * F64(barber.sign_lines.size) + 8.0 }

// How far above its chair a sign hangs. Under a low ceiling, it goes up on the face of that wall.
pub fn lift_of(chair: Chair, lane: Street) -> F64 {
  if is_all(:air, chair, usual_lift, lane) { return usual_lift }
  for rows in 2..=chair.spot.y / tile_size {
    lift = F64(rows) * cell_size + room_below + 1.0
    if is_all(:wall, chair, lift, lane) { return lift }
  }

  panic("every sign has somewhere to hang")
}

fn is_all(tile: Tile, chair: Chair, lift: F64, lane: Street) -> Bool {
  cells_behind(chair, lift).all(((column, row)) => lane.tile(column, row) == tile)
}

// The column and row of each cell that a sign would be in front of, at this lift.
pub fn cells_behind(chair: Chair, lift: F64) -> List<(Int, Int)> {
  (x, floor) = point_of(chair.spot)
  reach = half_width + room_beside
  top = floor - lift - height_of(chair.barber) - name_height - room_above
  var cells = List<(Int, Int)>()
  for row in cell_at(top)..=cell_at(floor - lift + room_below) {
    for column in cell_at(x - reach)..=cell_at(x + reach) { cells.push((column, row)) }
  }

  cells
}

fn cell_at(distance: F64) -> Int {
  (distance / cell_size).floor().to_int() else panic("a sign is near its chair")
}

// The origin is the middle of the sign's lower edge. The line for `word` is the wettest.
pub fn paint_sign(tip: Brush, barber: Barber, word: Word?, seconds: F64) {
  top = -height_of(barber)
  scroll(tip, "#fdf8ea", half_width, top)
  for index, line in barber.sign_lines {
    y = top + line_height * F64(index + 1) - 8.0
    applies = line.told == word
    tip.place(Placing { y, opacity: if applies { 1.0 } else { 0.72 } }, () => {
      if applies {
        tip.stroke("#f3c35a88", 36, [(-90, -11), (0, -13), (107, -11)])
      }

      paint_line(tip, line, if applies { seconds } else { 0.0 })
      if applies {
        drips(tip, if index == barber.sign_lines.size - 1 { 40.0 } else { 16.0 }, seconds)
      }
    })
  }
}

pub fn scroll(tip: Brush, color: Str, reach: F64, top: F64) {
  tip.block("#2a263322", 4.0 - reach, top + 5.0, reach * 2.0, -top)
  tip.block(color, -reach, top, reach * 2.0, -top)
  for x in [-reach, reach] {
    tip.block(timber, x - 3.0, top - 4.0, 6, 8.0 - top)
    for y in [top - 5.0, 5.0] { tip.dab(gold, x, y, 4) }
  }
}

fn paint_line(tip: Brush, line: SignLine, seconds: F64) {
  write(tip, ink, line.told.name, Placing { x: -74, y: -3, size: 0.3 })
  tip.stroke(vermilion, 3.5, [(-42, -9), (-27, -9)])
  tip.stroke(vermilion, 3.5, [(-33, -15), (-27, -9), (-34, -3)])
  write(tip, ink, line.heard.name, Placing { x: 21, size: 0.44 })
  tip.place(Placing { x: 84, y: 7, size: 0.35 }, () => paint_figure(tip, line.heard, Pose {
    seconds,
  }))
}

fn drips(tip: Brush, longest: F64, seconds: F64) {
  for x in [3.0, 22.0, 42.0] {
    age = (seconds * 0.22 + scatter(x)).floor_mod(1.0)
    length = longest * age * (0.5 + scatter(x + 1.0) * 0.5)
    tip.place(Placing { x, y: -1, opacity: (1.0 - age) * 6.0 }, () => {
      tip.block(ink, -0.9, 0, 1.8, length)
      tip.oval(ink, 0, length, 2.4, 3.3)
      tip.dab(paper, -0.7, length - 0.6, 0.7)
    })
  }
}

pub fn paint_mayors_sign(tip: Brush) {
  scroll(tip, vermilion, 86, -48)
  write(tip, "#ffe9b0", "the mayor", Placing { y: -15, size: 0.42 })
}
