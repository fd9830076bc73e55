// The townspeople. Each is about 100 high, faces right, and stands on the origin.
import ./brush { Brush, Placing, Point, wave }
import ./colors { gold, indigo, jade, paper, plum, skin, soot, timber, vermilion }

const robes = [indigo, jade, plum, timber]
const white_hair = "#fffaf0"

// `look` picks a robe, a haircut and a mustache. `hand` is where the front hand is held.
pub data Person {
  look: Int,
  hand: Point = (24, -44),
  stride: F64 = 0.0,
  is_whispering: Bool = false,
}

pub fn paint_barber(tip: Brush, person: Person) {
  robe = robes[person.look % robes.size]
  shoes(tip, person.stride)
  tip.wash(robe, [(-13, -74), (13, -74), (23, -4), (-23, -4)])
  tip.wash(paper, [(-3, -60), (13, -60), (20, -10), (-7, -10)])
  tip.stroke(soot, 4, [(-10, -71), (-18, -42), (-22, -6)])
  tip.stroke(soot, 3, [(11, -70), (17, -42), (22, -8)])
  tip.stroke(vermilion, 4, [(-17, -42), (20, -41)])
  tip.at(1, -83, () => head(tip, person))
  arm(tip, robe, person.hand)
}

fn shoes(tip: Brush, stride: F64) {
  for side in [-1.0, 1.0] { tip.oval(soot, side * (6.0 + stride * 9.0) + 3.0, -3, 9, 4) }
}

fn arm(tip: Brush, sleeve: Str, hand: Point) {
  tip.stroke(sleeve, 11, [(4, -63), (hand.0 * 0.7, hand.1 * 0.5 - 24.0), hand])
  tip.dab(skin, hand.0, hand.1, 4.5)
}

fn face(tip: Brush) {
  tip.dab(skin, 0, 0, 14)
  tip.stroke(soot, 2.4, [(2, -14), (-11, -9), (-13, 5), (-2, 14), (11, 9), (14, -4)])
  tip.dab("#e8836688", -3, 4, 3.6)
  tip.stroke(soot, 2.4, [(0, -2), (2.5, -4), (5, -2)])
  tip.stroke(soot, 2.4, [(8, -2), (10.5, -4), (13, -2)])
}

fn head(tip: Brush, person: Person) {
  face(tip)
  hair = if person.look % 3 == 0 { white_hair } else { soot }
  match person.look % 3 {
    0 => tip.stroke(hair, 9, [(6, 14), (9, 23), (7, 36)])
    1 => tip.dab(hair, -4, -20, 6)
    else => tip.stroke(hair, 10, [(-6, -13), (8, -17), (20, -25)])
  }

  tip.stroke(hair, 8, [(-2, -13), (-11, -8), (-15, 5)])
  tip.stroke(hair, 4.5, [(6, 5), (0, 8), (-8, 4)])
  tip.stroke(hair, 4.5, [(8, 5), (15, 8), (23, 2)])
  if person.is_whispering { tip.dab(vermilion, 9, 10, 2.8) }
}

pub fn paint_scissors(tip: Brush, at: Point, seconds: F64) {
  for side in [-1.0, 1.0] {
    turn = 0.4 + side * (0.25 + wave(seconds * 6.0) * 0.17)
    tip.place(Placing { x: at.0 + 2.0, y: at.1 - 7.0, turn }, () => {
      tip.stroke(soot, 3.2, [(0, 5), (0, -17)])
      tip.dab(gold, 0, 7, 2.8)
    })
  }
}

pub fn paint_mayor(tip: Brush, person: Person) {
  shoes(tip, person.stride)
  tip.wash(vermilion, [(-15, -78), (18, -78), (40, -34), (26, -3), (-30, -3), (-32, -40)])
  tip.stroke(soot, 4, [(-12, -73), (-28, -42), (-27, -6)])
  tip.stroke(soot, 3.5, [(15, -73), (34, -38), (26, -6)])
  tip.stroke(gold, 7, [(-27, -29), (4, -23), (39, -31)])
  tip.stroke(gold, 4, [(-8, -70), (8, -48), (20, -68)])
  tip.dab(gold, 9, -44, 7)
  tip.at(3, -85, () => {
    face(tip)
    tip.stroke(soot, 3.5, [(6, 5), (-1, 9), (-3, 24)])
    tip.stroke(soot, 3.5, [(8, 5), (15, 9), (17, 24)])
    tip.wash(soot, [(-13, -32), (11, -32), (17, -8), (-18, -8)])
    for side in [-1.0, 1.0] {
      tip.stroke(soot, 9, [(side * 32.0, -20.0 + person.stride * 4.0), (0, -14)])
    }

    tip.dab(gold, 4, -18, 3.2)
  })

  arm(tip, "#a92c18", person.hand)
}

pub fn paint_chair(tip: Brush, leather: Str) {
  tip.stroke(soot, 8, [(0, -16), (0, 2)])
  tip.stroke(soot, 7, [(-17, -2), (24, -2)])
  tip.stroke(soot, 4, [(17, -18), (24, -8), (34, -8)])
  tip.wash(leather, [(-31, -60), (-16, -62), (-10, -14), (-25, -12)])
  tip.wash(leather, [(-23, -27), (23, -27), (23, -12), (-23, -12)])
  tip.oval(leather, -26, -67, 9, 6)
  tip.stroke(soot, 3.5, [(-31, -58), (-26, -22), (-18, -13), (24, -13)])
  tip.stroke(gold, 4.5, [(-17, -37), (10, -37), (15, -26)])
}

// A whistler is on stilts, and is painted from the middle of his head, with his face to the sky.
pub fn paint_whistler(tip: Brush, look: Int, seconds: F64) {
  robe = robes[look % robes.size]
  tip.wash(robe, [(-13, 10), (13, 10), (20, 60), (-20, 60)])
  for side in [-1.0, 1.0] {
    hand_y = 14.0 + side * wave(seconds * 2.0) * 6.0
    tip.stroke(robe, 11, [(side * 8.0, 20), (side * 24.0, 24), (side * 42.0, hand_y)])
    tip.dab(skin, side * 41.0, hand_y, 4.5)
  }

  tip.place(Placing { size: 1.2, turn: -1.1 }, () => {
    face(tip)
    tip.dab("#eb9a78", 1, 7, 6.0 + wave(seconds * 8.0))
    tip.dab("#d9705a", 15, 7, 4)
    tip.dab(soot, 16, 7, 2)
  })

  for ring in [0.0, 0.33, 0.66] {
    age = (seconds * 0.8 + ring).floor_mod(1.0)
    spot = Placing { y: -20.0 - age * 40.0, size: 0.4 + age * 1.2, opacity: 1.0 - age }
    tip.place(spot, () => tip.stroke(indigo, 4, [(-20, 4), (0, -4), (22, 4)]))
  }
}
