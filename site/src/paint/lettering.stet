// A brush alphabet, with just the letters that the rumors and the barbers' names need.
import browser
import ./brush { Brush, Placing, Point }

// A small letter is 40 high and a capital 58, and each stands on y = 0.
data Letter { width: F64, strokes: List<List<Point>> }

fn letter(width: F64, strokes: List<List<Point>>) -> Letter { Letter { width, strokes } }

fn letter_for(symbol: u8) -> Letter {
  match symbol {
    'a' => letter(42, [
      [(29, -37), (12, -35), (3, -14), (12, -2), (30, -20)],
      [(31, -40), (30, -12), (39, 1)],
    ])
    'b' => letter(42, [
      [(7, -70), (5, -35), (4, 2)],
      [(8, -27), (24, -39), (34, -22), (23, -3), (5, -4)],
      [(5, -3), (18, -2), (31, -12)],
    ])
    'c' => letter(37, [[(28, -35), (15, -38), (3, -20), (12, -2), (33, -7)]])
    'e' => letter(39, [
      [(6, -20), (28, -27), (20, -40), (6, -30)],
      [(10, -35), (3, -17), (14, -1), (35, -8)],
    ])
    'g' => letter(42, [
      [(29, -37), (12, -36), (3, -17), (13, -6), (30, -20)],
      [(32, -40), (31, 2), (20, 23), (-2, 18)],
    ])
    'h' => letter(43, [[(7, -70), (5, -35), (4, 4)], [(7, -22), (22, -38), (32, -29), (34, 4)]])
    'm' => letter(62, [
      [(4, -39), (4, 4)],
      [(6, -25), (18, -38), (27, -30), (28, 3)],
      [(29, -25), (42, -38), (51, -29), (53, 4)],
    ])
    'n' => letter(43, [[(5, -39), (4, 4)], [(7, -23), (22, -38), (32, -29), (34, 4)]])
    'o' => letter(42, [
      [(17, -39), (4, -25), (6, -6), (22, -1)],
      [(19, -39), (33, -28), (31, -9), (14, 0)],
    ])
    'r' => letter(33, [[(5, -39), (5, 4)], [(7, -22), (18, -37), (33, -35)]])
    's' => letter(36, [[(27, -37), (13, -39), (6, -28), (25, -15), (21, -2), (-1, -4)]])
    't' => letter(35, [[(14, -60), (11, -18), (16, -2), (32, -7)], [(0, -37), (33, -42)]])
    'y' => letter(40, [[(3, -39), (10, -18), (20, -2)], [(34, -39), (22, -3), (12, 17), (-3, 24)]])
    'p' => letter(42, [
      [(6, -40), (5, -5), (4, 30)],
      [(8, -27), (24, -39), (34, -22), (23, -4), (5, -6)],
    ])
    'd' => letter(42, [
      [(29, -37), (12, -35), (3, -16), (12, -2), (30, -18)],
      [(33, -64), (31, -30), (34, 4)],
    ])
    'f' => letter(31, [[(30, -58), (18, -60), (12, -40), (11, 6)], [(0, -36), (31, -38)]])
    'i' => letter(19, [[(7, -36), (6, 5)], [(6, -56), (9, -50)]])
    'k' => letter(38, [[(7, -64), (5, -32), (4, 5)], [(29, -40), (6, -17)], [(13, -22), (35, 4)]])
    'l' => letter(20, [[(7, -64), (5, -20), (11, 4)]])
    'u' => letter(42, [[(5, -39), (5, -12), (14, -2), (30, -16)], [(31, -39), (33, 5)]])
    'v' => letter(38, [[(2, -39), (17, 2)], [(32, -39), (15, 4)]])
    'w' => letter(56, [
      [(2, -39), (13, 3)],
      [(26, -34), (12, 3)],
      [(26, -34), (39, 3)],
      [(50, -39), (38, 4)],
    ])
    'x' => letter(38, [[(3, -38), (33, 4)], [(30, -39), (0, 4)]])
    '-' => letter(26, [[(3, -21), (24, -22)]])
    'A' => letter(52, [[(23, -58), (0, 5)], [(23, -58), (46, 5)], [(10, -18), (42, -19)]])
    'B' => letter(47, [
      [(6, -58), (5, 4)],
      [(6, -57), (26, -57), (31, -42), (10, -31)],
      [(12, -32), (34, -26), (35, -7), (2, -1)],
    ])
    'C' => letter(48, [[(39, -52), (21, -57), (4, -38), (5, -12), (22, -1), (45, -9)]])
    'D' => letter(51, [[(6, -58), (5, 4)], [(5, -57), (30, -53), (42, -30), (30, -6), (1, -1)]])
    'F' => letter(41, [[(6, -58), (5, 5)], [(5, -56), (42, -58)], [(6, -29), (35, -30)]])
    'G' => letter(53, [
      [(39, -52), (21, -57), (4, -38), (5, -12), (22, -1), (44, -9)],
      [(25, -26), (42, -26), (42, 3)],
    ])
    'H' => letter(51, [[(6, -58), (5, 5)], [(40, -58), (40, 5)], [(6, -29), (43, -30)]])
    'I' => letter(33, [[(13, -57), (13, 3)], [(2, -57), (29, -57)], [(2, -1), (29, -1)]])
    'J' => letter(39, [[(28, -58), (28, -16), (17, -1), (-1, -12)]])
    'K' => letter(47, [[(6, -58), (5, 5)], [(37, -58), (6, -24)], [(15, -33), (44, 5)]])
    'L' => letter(41, [[(6, -58), (5, 3)], [(5, -2), (41, -2)]])
    'M' => letter(63, [
      [(7, -58), (3, 5)],
      [(7, -58), (29, -12)],
      [(49, -58), (27, -12)],
      [(49, -58), (53, 5)],
    ])
    'N' => letter(52, [[(6, -58), (5, 5)], [(6, -58), (42, 3)], [(41, -58), (41, 4)]])
    'O' => letter(55, [
      [(23, -58), (5, -42), (6, -12), (28, 0)],
      [(24, -58), (44, -44), (43, -14), (20, 0)],
    ])
    'P' => letter(44, [[(6, -58), (5, 5)], [(5, -57), (29, -56), (35, -38), (22, -26), (2, -25)]])
    'R' => letter(47, [
      [(6, -58), (5, 5)],
      [(5, -57), (28, -56), (33, -40), (20, -29), (3, -28)],
      [(18, -28), (43, 5)],
    ])
    'S' => letter(44, [[(34, -54), (17, -58), (6, -44), (32, -22), (28, -3), (-1, -5)]])
    'T' => letter(45, [[(21, -56), (20, 5)], [(0, -56), (48, -58)]])
    'U' => letter(51, [[(6, -58), (6, -16), (22, -1), (41, -14)], [(40, -58), (41, -4)]])
    'W' => letter(68, [
      [(2, -58), (16, 4)],
      [(32, -48), (15, 4)],
      [(32, -48), (48, 4)],
      [(62, -58), (47, 4)],
    ])
    'Y' => letter(44, [[(2, -58), (22, -24)], [(40, -58), (20, -24)], [(21, -28), (20, 5)]])
    else => letter(22, [])
  }
}

pub fn width_of(text: Str) -> F64 { text.bytes.sum(symbol => letter_for(symbol).width) }

// Writes the text, centered on its placing.
pub fn write(tip: Brush, color: Str, text: Str, placing: Placing) {
  tip.place(placing, () => {
    tip.pen.translate(-width_of(text) / 2.0, 0)
    for symbol in text.bytes {
      shape = letter_for(symbol)
      for index, points in shape.strokes { tip.stroke(color, 10.5 - F64(index), points) }
      tip.pen.translate(shape.width, 0)
    }
  })
}
