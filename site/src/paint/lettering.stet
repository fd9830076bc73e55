// A brush alphabet, with just the letters that the rumors need.
import browser
import ./brush { Brush, Placing, Point }

// A small letter is 40 high, and stands on y = 0.
data Letter { width: F64, strokes: List<List<Point>> }

fn letter(width: F64, strokes: List<List<Point>>) -> Letter { Letter { width, strokes } }

fn letter_for(symbol: u8) -> Letter {
  match symbol {
    'a' => letter(42, [
      [(29, -37), (12, -35), (3, -14), (12, -2), (30, -20)],
      [(31, -40), (30, -12), (39, 1)],
    ])
    'b' => letter(42, [
      [(7, -70), (5, -35), (4, 2)],
      [(8, -27), (24, -39), (34, -22), (23, -3), (5, -4)],
      [(5, -3), (18, -2), (31, -12)],
    ])
    'c' => letter(37, [[(28, -35), (15, -38), (3, -20), (12, -2), (33, -7)]])
    'e' => letter(39, [
      [(6, -20), (28, -27), (20, -40), (6, -30)],
      [(10, -35), (3, -17), (14, -1), (35, -8)],
    ])
    'g' => letter(42, [
      [(29, -37), (12, -36), (3, -17), (13, -6), (30, -20)],
      [(32, -40), (31, 2), (20, 23), (-2, 18)],
    ])
    'h' => letter(43, [[(7, -70), (5, -35), (4, 4)], [(7, -22), (22, -38), (32, -29), (34, 4)]])
    'm' => letter(62, [
      [(4, -39), (4, 4)],
      [(6, -25), (18, -38), (27, -30), (28, 3)],
      [(29, -25), (42, -38), (51, -29), (53, 4)],
    ])
    'n' => letter(43, [[(5, -39), (4, 4)], [(7, -23), (22, -38), (32, -29), (34, 4)]])
    'o' => letter(42, [
      [(17, -39), (4, -25), (6, -6), (22, -1)],
      [(19, -39), (33, -28), (31, -9), (14, 0)],
    ])
    'r' => letter(33, [[(5, -39), (5, 4)], [(7, -22), (18, -37), (33, -35)]])
    's' => letter(36, [[(27, -37), (13, -39), (6, -28), (25, -15), (21, -2), (-1, -4)]])
    't' => letter(35, [[(14, -60), (11, -18), (16, -2), (32, -7)], [(0, -37), (33, -42)]])
    'y' => letter(40, [[(3, -39), (10, -18), (20, -2)], [(34, -39), (22, -3), (12, 17), (-3, 24)]])
    'p' => letter(42, [
      [(6, -40), (5, -5), (4, 30)],
      [(8, -27), (24, -39), (34, -22), (23, -4), (5, -6)],
    ])
    else => letter(22, [])
  }
}

pub fn width_of(text: Str) -> F64 { text.bytes.sum(symbol => letter_for(symbol).width) }

// Writes the text, centered on its placing.
pub fn write(tip: Brush, color: Str, text: Str, placing: Placing) {
  tip.place(placing, () => {
    tip.pen.translate(-width_of(text) / 2.0, 0)
    for symbol in text.bytes {
      shape = letter_for(symbol)
      for index, points in shape.strokes { tip.stroke(color, 10.5 - F64(index), points) }
      tip.pen.translate(shape.width, 0)
    }
  })
}
