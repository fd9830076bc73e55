// The parade, in which the mayor leads whatever reached him.
import ../rules/words { Word, truth }
import ./backdrop { Backdrop, lantern, paint_lanterns }
import ./brush { Brush, Placing, Point, scatter, wave }
import ./colors { gold, indigo, ink, jade, paper, slate, soot, timber, vermilion }
import ./figures { Pose, paint_figure }
import ./lettering { width_of, write }
import ./looks { Look, Robe }
import ./people { Person, paint_barber, paint_mayor }
import ./signs { scroll }
import ./units { page_height }

const road_y = 530.0
const marching_speed = 70.0

pub fn paint_parade(tip: Brush, word: Word, sky: Backdrop, view_width: F64, seconds: F64) {
  marched = seconds * marching_speed
  fireworks = if word == truth { 12 } else { 4 }
  sky.paint(tip, marched, view_width, seconds, fireworks: fireworks, shops_y: -95)
  paint_lanterns(tip, marched * 0.8, view_width, seconds)
  road(tip, marched, view_width)
  middle = view_width / 2.0
  banner_size = min(1.15, view_width / (width_of(word.rumor()) + 130.0))
  tip.place(Placing { x: middle, y: 205, size: banner_size, turn: wave(seconds) * 0.008 }, () => {
    scroll(tip, "#fdf8ea", width_of(word.rumor()) / 2.0 + 40.0, -116)
    write(tip, ink, word.rumor(), Placing { y: -35 })
  })

  tip.place(Placing { x: middle, y: road_y, size: min(1.0, view_width / 760.0) }, () => {
    procession(tip, word, seconds)
  })

  crowd(tip, marched * 1.5, view_width, seconds)
  confetti(tip, view_width, seconds)
}

fn road(tip: Brush, marched: F64, view_width: F64) {
  tip.block("#8b8794", 0, road_y, view_width, page_height)
  each_passing(marched, view_width, 110, (x, seed) => {
    tip.stroke(soot, 12, [(x, road_y + 3.0), (x + 70.0, road_y + 2.0), (x + 150.0, road_y + 3.0)])
    for row in [0.0, 1.0, 2.0] {
      y = road_y + 30.0 + (row + scatter(seed + row * 0.3)) * 60.0
      tip.stroke("#2a26331c", 20, [(x + row * 30.0, y), (x + row * 30.0 + 120.0, y)])
    }
  })
}

// Paints a row of things that slide past, each with a seed that stays with it.
fn each_passing(marched: F64, view_width: F64, spacing: F64, paint: fn(F64, F64)) {
  var seed = ((marched - 200.0) / spacing).floor()
  while seed * spacing - marched < view_width + spacing {
    paint(seed * spacing - marched, seed)
    seed += 1.0
  }
}

fn procession(tip: Brush, word: Word, seconds: F64) {
  for place, x in [-800.0, -670.0, -540.0, -410.0, -285.0, 440.0, 570.0, 700.0] {
    stride = wave(seconds * 5.0 + F64(place))
    tip.place(
      Placing { x, y: -stride.abs() * 4.0, size: 1.25 },
      () => lantern_bearer(tip, place, stride),
    )
  }

  stride = wave(seconds * 5.0)
  guest = guest_placing(word, seconds)
  mayor_y = if word == :bat { guest.y + 30.0 } else { -stride.abs() * 5.0 }
  leaning = if word is :boat | :cat { 0.16 } else { 0.0 }
  tip.place(guest, () => {
    retinue(tip, word, seconds)
    is_flying = word is :coat | :bat
    paint_figure(tip, word, Pose {
      seconds,
      stride: if word == :cat { 0.0 } else { stride },
      is_flying,
    })
  })

  (collar_x, collar_y) = collar(word)
  hand = (150.0 + leaning * 100.0, mayor_y - 100.0 - leaning * 70.0)
  tied = (guest.x + collar_x * guest.size, guest.y + collar_y * guest.size)
  sag = if leaning > 0.0 { 0.0 } else { 20.0 }
  tip.stroke(vermilion, 5, [hand, ((hand.0 + tied.0) / 2.0, (hand.1 + tied.1) / 2.0 + sag), tied])
  tip.place(Placing { x: 215, y: mayor_y, size: 1.8, turn: leaning }, () => {
    paint_mayor(tip, Person { hand: (-36, -56), stride })
  })
}

fn guest_placing(word: Word, seconds: F64) -> Placing {
  y = match word {
    :note => -wave(seconds * 3.5).abs() * 60.0
    :hat => -wave(seconds * 6.0).abs() * 22.0
    :coat | :ghost => wave(seconds * 2.0) * 14.0 - 45.0
    :bat => wave(seconds * 2.0) * 14.0 - 92.0
    :boat => -26.0
    else => 0.0
  }

  Placing { x: -60, y, size: 2.1 }
}

table collar(word: Word) -> Point {
  :goat => (33, -56)
  :boat => (56, -32)
  :cat  => (30, -38)
  :hat  => (24, -24)
  :coat => (0, -76)
  :note => (14, -62)
  :bat  => (4, -6)
  else  => (34, -40)
}

// What comes along with the guest of honor.
fn retinue(tip: Brush, word: Word, seconds: F64) {
  match word {
    :goat => tip.place(
      Placing { x: 54, y: -64, turn: 0.4 + wave(seconds * 9.0) * 0.15 },
      () => speech(tip),
    )
    :boat => for x in [-24.0, 24.0] {
      tip.place(Placing { x, y: 2, turn: seconds * 3.0 }, () => wheel(tip))
    }
    :cat => for x in [-36.0, 4.0] {
      tip.stroke(paper, 7, [(x, -3), (x - 30.0 + wave(seconds * 14.0) * 5.0, -9)])
    }
    :toast => swarm(tip, seconds, () => pigeon(tip, seconds))
    :post | :note | :bat =>
      swarm(tip, seconds, () => paint_figure(tip, word, Pose { seconds, is_flying: true }))
    :ghost => tip.glow("#c8f0e0", 0, -46, 90)
    :coat => swarm(tip, seconds, () => tip.place(Placing { size: 3.5 }, () => speech(tip)))
    :hat => tip.wash(indigo, [(-92, -14), (-58, -14), (-64, 2), (-86, 2)])
  }
}

fn speech(tip: Brush) {
  tip.block("#fffaf0", 0, -4, 22, 14)
  for y in [0.0, 5.0] { tip.stroke(slate, 1.5, [(6, y), (19, y)]) }
}

fn wheel(tip: Brush) {
  tip.dab(timber, 0, 0, 11)
  tip.block(gold, -9, -1, 18, 2)
  tip.block(gold, -1, -9, 2, 18)
}

fn pigeon(tip: Brush, seconds: F64) {
  tip.stroke(slate, 40, [(14, -20), (-14, -14), (-64, -24)])
  tip.stroke(soot, 24, [(0, -24), (-24, -30.0 + wave(seconds * 18.0) * 50.0)])
  tip.stroke(gold, 10, [(42, -40), (66, -36)])
  tip.dab(slate, 32, -40, 16)
}

fn swarm(tip: Brush, seconds: F64, paint: fn()) {
  for index in 0..7 {
    seed = F64(index)
    x = -58.0 - seed * 24.0 + wave(seconds * 1.3 + seed) * 8.0
    y = -98.0 + wave(seconds * 2.0 + seed * 2.0) * 14.0
    tip.place(Placing { x, y, size: 0.22, turn: wave(seconds * 3.0 + seed) * 0.3 }, paint)
  }
}

fn lantern_bearer(tip: Brush, place: Int, stride: F64) {
  robe = [Robe.indigo, :jade, :plum, :timber][place % 4]
  look = match place % 3 {
    0 => Look(robe, :bald, :goatee, :white)
    1 => Look(robe, :topknot, :handlebar, :black)
    else => Look(robe, :quiff, :handlebar, :black)
  }

  tip.stroke(timber, 4, [(22, -40), (30, -110), (56, -150)])
  tip.place(Placing { x: 54, y: -148, size: 0.8, turn: stride * 0.15 }, () => lantern(tip))
  paint_barber(tip, look, Person { hand: (23, -54), stride })
}

fn crowd(tip: Brush, marched: F64, view_width: F64, seconds: F64) {
  each_passing(marched, view_width, 58, (x, seed) => {
    cheer = wave(seconds * 5.0 + seed * 2.0)
    tip.at(x, 715.0 + scatter(seed) * 45.0 + cheer * 4.0, () => {
      tip.dab(soot, 0, 0, 22)
      tip.oval(soot, 0, 80, 44, 62)
      if scatter(seed + 0.5) < 0.5 { tip.dab(soot, 0, -26, 9) }
      if scatter(seed + 0.2) < 0.3 {
        tip.stroke(soot, 17, [(26, 44), (42, 4), (40.0 + cheer * 10.0, -46)])
      }
    })
  })
}

fn confetti(tip: Brush, view_width: F64, seconds: F64) {
  for index in 0..60 {
    seed = F64(index)
    x = (scatter(seed) * view_width - seconds * 30.0).floor_mod(view_width)
    y = (scatter(seed + 0.5) * page_height + seconds * (40.0 + seed)).floor_mod(page_height)
    scrap = Placing { x, y, widen: wave(seconds * 4.0 + seed), turn: seed }
    tip.place(scrap, () => tip.block([vermilion, gold, paper, jade][index % 4], -5, -3, 10, 6))
  }
}
