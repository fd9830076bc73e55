// The townspeople. Each is about 100 high, faces right, and stands on the origin.
import ./brush { Brush, Placing, Point, wave }
import ./colors { gold, indigo, jade, paper, plum, skin, soot, timber, vermilion }
import ./looks { Head, Look, Whiskers }

const robes = [indigo, jade, plum, timber]

// `hand` is where the front hand is held.
pub data Person { hand: Point = (24, -44), stride: F64 = 0.0, is_whispering: Bool = false }

pub fn paint_barber(tip: Brush, look: Look, person: Person) {
  robe = look.robe.color
  shoes(tip, person.stride)
  tip.wash(robe, [(-13, -74), (13, -74), (23, -4), (-23, -4)])
  tip.wash(paper, [(-3, -60), (13, -60), (20, -10), (-7, -10)])
  tip.stroke(soot, 4, [(-10, -71), (-18, -42), (-22, -6)])
  tip.stroke(soot, 3, [(11, -70), (17, -42), (22, -8)])
  tip.stroke(vermilion, 4, [(-17, -42), (20, -41)])
  tip.at(1, -83, () => head(tip, look, person.is_whispering))
  arm(tip, robe, person.hand)
}

fn shoes(tip: Brush, stride: F64) {
  for side in [-1.0, 1.0] { tip.oval(soot, side * (6.0 + stride * 9.0) + 3.0, -3, 9, 4) }
}

fn arm(tip: Brush, sleeve: Str, hand: Point) {
  tip.stroke(sleeve, 11, [(4, -63), (hand.0 * 0.7, hand.1 * 0.5 - 24.0), hand])
  tip.dab(skin, hand.0, hand.1, 4.5)
}

fn face(tip: Brush) {
  tip.dab(skin, 0, 0, 14)
  tip.stroke(soot, 2.4, [(2, -14), (-11, -9), (-13, 5), (-2, 14), (11, 9), (14, -4)])
  tip.dab("#e8836688", -3, 4, 3.6)
  tip.stroke(soot, 2.4, [(0, -2), (2.5, -4), (5, -2)])
  tip.stroke(soot, 2.4, [(8, -2), (10.5, -4), (13, -2)])
}

fn head(tip: Brush, look: Look, is_whispering: Bool) {
  face(tip)
  tip.stroke(look.hair.color, 8, [(-5, -11), (-12, -6), (-15, 6)])
  whiskers(tip, look.whiskers, look.hair.color)
  top_of_head(tip, look.head, look.hair.color, look.robe.color)
  if look.has_glasses {
    for x in [2.0, 12.0] {
      tip.dab(soot, x, -3, 5.2)
      tip.dab("#e6f3f7", x, -3, 3.7)
      tip.dab(soot, x + 0.6, -3, 1.3)
    }
  }

  if is_whispering { tip.dab(vermilion, 9, 10, 2.8) }
}

fn whiskers(tip: Brush, style: Whiskers, hair: Str) {
  if style == :goatee { tip.stroke(hair, 9, [(6, 14), (9, 23), (7, 36)]) }
  match style {
    :handlebar | :goatee => {
      tip.stroke(hair, 4.5, [(6, 5), (0, 8), (-8, 4)])
      tip.stroke(hair, 4.5, [(8, 5), (15, 8), (23, 2)])
    }
    :walrus => for side in [-1.0, 1.0] {
      tip.stroke(hair, 7.5, [(7.0 + side * 2.0, 5), (7.0 + side * 8.0, 8), (7.0 + side * 10.0, 20)])
    }
    :beard => tip.wash(hair, [(-15, 0), (4, 5), (18, 1), (17, 22), (3, 30), (-12, 20)])
    :sideburns => {
      tip.oval(hair, -8, 6, 6.5, 9)
      tip.oval(hair, 16, 6, 3.5, 7)
    }
    :shaven => {}
  }

  if style is :shaven | :sideburns | :beard {
    tip.stroke("#a8402e", 2.4, [(2, 6), (6.5, 9), (12, 5)])
  }
}

fn top_of_head(tip: Brush, style: Head, hair: Str, cloth: Str) {
  match style {
    :bald => tip.oval("#fffaf0aa", 3, -10, 4, 1.8)
    :topknot => {
      tip.stroke(hair, 8, [(-9, -9), (0, -13), (13, -10)])
      tip.dab(hair, -3, -21, 6.5)
      tip.stroke(gold, 2.5, [(-14, -25), (9, -17)])
    }
    :quiff => tip.stroke(hair, 11, [(-7, -12), (8, -16), (22, -25)])
    :curls => for (x, y) in [
      (-15.0, -3.0), (-13.0, -13.0), (-4.0, -18.0), (6.0, -18.0), (13.0, -13.0),
    ] {
      tip.dab(hair, x, y, 6.5)
    }
    :spikes => for (x, y) in [
      (-30.0, -8.0), (-22.0, -23.0), (-7.0, -30.0), (9.0, -29.0), (23.0, -21.0),
    ] {
      tip.stroke(hair, 7, [(x * 0.42, y * 0.42), (x, y)])
    }
    :skullcap => {
      tip.wash(cloth, [(-18, -7), (-12, -21), (12, -21), (18, -7)])
      tip.dab(vermilion, 0, -21, 3.2)
    }
    :nightcap => {
      tip.wash(cloth, [(17, -8), (8, -26), (-14, -27), (-31, -4), (-14, -14), (-16, -6)])
      tip.stroke(paper, 5, [(-13, -8), (0, -11), (15, -9)])
      tip.dab(gold, -27, -6, 4.5)
    }
    :sailor_cap => {
      tip.oval(soot, 0, -18, 19.5, 7.5)
      tip.oval("#fffaf0", 0, -18, 18, 6)
      tip.stroke(soot, 5.5, [(-12, -11), (6, -12), (26, -8)])
      tip.dab(gold, 7, -16, 2.6)
    }
    :straw_hat => {
      tip.wash("#d2a23f", [(-38, -6), (0, -32), (38, -6)])
      tip.stroke(timber, 3, [(-27, -8), (0, -7), (30, -8)])
    }
    :top_hat => {
      tip.block(soot, -10, -29, 21, 19)
      tip.block(gold, -10, -17, 21, 3.5)
      tip.stroke(soot, 5, [(-19, -12), (0, -10), (22, -12)])
    }
    :towel => {
      tip.oval(cloth, -1, -17, 17, 11)
      for x in [-12.0, -3.0, 6.0] {
        tip.stroke(paper, 3.5, [(x, -9), (x + 2.0, -17), (x + 8.0, -25)])
      }
    }
  }
}

pub fn paint_scissors(tip: Brush, at: Point, seconds: F64) {
  for side in [-1.0, 1.0] {
    turn = 0.4 + side * (0.25 + wave(seconds * 6.0) * 0.17)
    tip.place(Placing { x: at.0 + 2.0, y: at.1 - 7.0, turn }, () => {
      tip.stroke(soot, 3.2, [(0, 5), (0, -17)])
      tip.dab(gold, 0, 7, 2.8)
    })
  }
}

pub fn paint_mayor(tip: Brush, person: Person) {
  shoes(tip, person.stride)
  tip.wash(vermilion, [(-15, -78), (18, -78), (40, -34), (26, -3), (-30, -3), (-32, -40)])
  tip.stroke(soot, 4, [(-12, -73), (-28, -42), (-27, -6)])
  tip.stroke(soot, 3.5, [(15, -73), (34, -38), (26, -6)])
  tip.stroke(gold, 7, [(-27, -29), (4, -23), (39, -31)])
  tip.stroke(gold, 4, [(-8, -70), (8, -48), (20, -68)])
  tip.dab(gold, 9, -44, 7)
  tip.at(3, -85, () => {
    face(tip)
    tip.stroke(soot, 3.5, [(6, 5), (-1, 9), (-3, 24)])
    tip.stroke(soot, 3.5, [(8, 5), (15, 9), (17, 24)])
    tip.wash(soot, [(-13, -32), (11, -32), (17, -8), (-18, -8)])
    for side in [-1.0, 1.0] {
      tip.stroke(soot, 9, [(side * 32.0, -20.0 + person.stride * 4.0), (0, -14)])
    }

    tip.dab(gold, 4, -18, 3.2)
  })

  arm(tip, "#a92c18", person.hand)
}

pub fn paint_chair(tip: Brush, leather: Str) {
  tip.stroke(soot, 8, [(0, -16), (0, 2)])
  tip.stroke(soot, 7, [(-17, -2), (24, -2)])
  tip.stroke(soot, 4, [(17, -18), (24, -8), (34, -8)])
  tip.wash(leather, [(-31, -60), (-16, -62), (-10, -14), (-25, -12)])
  tip.wash(leather, [(-23, -27), (23, -27), (23, -12), (-23, -12)])
  tip.oval(leather, -26, -67, 9, 6)
  tip.stroke(soot, 3.5, [(-31, -58), (-26, -22), (-18, -13), (24, -13)])
  tip.stroke(gold, 4.5, [(-17, -37), (10, -37), (15, -26)])
}

// A whistler is on stilts, and is painted from the middle of his head, with his face to the sky.
pub fn paint_whistler(tip: Brush, look: Int, seconds: F64) {
  robe = robes[look % robes.size]
  tip.wash(robe, [(-13, 10), (13, 10), (20, 60), (-20, 60)])
  for side in [-1.0, 1.0] {
    hand_y = 14.0 + side * wave(seconds * 2.0) * 6.0
    tip.stroke(robe, 11, [(side * 8.0, 20), (side * 24.0, 24), (side * 42.0, hand_y)])
    tip.dab(skin, side * 41.0, hand_y, 4.5)
  }

  tip.place(Placing { size: 1.2, turn: -1.1 }, () => {
    face(tip)
    tip.dab("#eb9a78", 1, 7, 6.0 + wave(seconds * 8.0))
    tip.dab("#d9705a", 15, 7, 4)
    tip.dab(soot, 16, 7, 2)
  })

  for ring in [0.0, 0.33, 0.66] {
    age = (seconds * 0.8 + ring).floor_mod(1.0)
    spot = Placing { y: -20.0 - age * 40.0, size: 0.4 + age * 1.2, opacity: 1.0 - age }
    tip.place(spot, () => tip.stroke(indigo, 4, [(-20, 4), (0, -4), (22, 4)]))
  }
}
