// Festival eve behind the street: the sky, the hills, the far shops and the fireworks.
import browser
import math { tau }
import ./brush { Brush, Placing, scatter, wave }
import ./colors { gold, soot, vermilion }
import ./layer { Layer }
import ./units { page_height }

const layer_width = 2400.0
const shop_width = 240.0

// The evening wears on as the player goes from street to street.
pub table Hour | zenith: Str | middle: Str | horizon: Str {
  sunset       | "#8e9dbd"   | "#d5bfc0"   | "#f6d6b0"
  twilight     | "#7c72ab"   | "#bb98ba"   | "#f1bca8"
  moonlight    | "#5b7fa3"   | "#8fb0b8"   | "#d3dcc0"
}

pub type Backdrop { sky: Layer, far_shops: Layer }

pub fn Backdrop.new(hour: Hour, pixels_per_unit: F64) -> Backdrop {
  Backdrop {
    sky: Layer(layer_width, pixels_per_unit, tip => paint_sky(tip, hour)),
    far_shops: Layer(layer_width, pixels_per_unit, tip => paint_far_shops(tip)),
  }
}

pub fn Backdrop.needs_painting(self) -> Bool {
  @sky.needs_painting() or @far_shops.needs_painting()
}

pub fn Backdrop.paint(
  self,
  tip: Brush,
  scrolled: F64,
  view_width: F64,
  seconds: F64,
  fireworks: Int = 3,
  shops_y: F64 = 0.0,
) {
  @sky.repeat(tip, scrolled * 0.1, view_width)
  for index in 0..fireworks { firework(tip, seconds / 2.6 + F64(index) * 7.37, view_width) }
  tip.at(0, shops_y, () => @far_shops.repeat(tip, scrolled * 0.4, view_width))
}

fn paint_sky(tip: Brush, hour: Hour) {
  dusk = tip.pen.create_linear_gradient(0, 0, 0, page_height)
  stops = [(0.0, hour.zenith), (0.28, hour.middle), (0.52, hour.horizon), (1.0, "#f5e8cd")]
  for (at, color) in stops { dusk.add_color_stop(at, color) }

  tip.pen.fill_style = dusk
  tip.pen.fill_rect(0, 0, layer_width, page_height)
  tip.glow("#fff3d0", 1180, 130, 170)
  tip.dab("#fdf3d6", 1180, 130, 52)

  // The first hills are painted again past the end, so that the layer joins up with itself.
  for index in -2..14 {
    seed = F64(index.floor_mod(12))
    hill(tip, F64(index) * 200.0 + scatter(seed) * 90.0, 150.0 + scatter(seed + 0.5) * 220.0)
  }

  paint_fibers(tip)
}

fn hill(tip: Brush, x: F64, peak: F64) {
  mist = tip.pen.create_linear_gradient(0, peak, 0, 620)
  mist.add_color_stop(0, "#56608a55")
  mist.add_color_stop(1, "#56608a00")
  tip.pen.fill_style = mist
  tip.pen.begin_path()
  tip.pen.move_to(x - 230.0, 620)
  tip.pen.bezier_curve_to(x - 70.0, 480, x - 95.0, peak, x, peak)
  tip.pen.bezier_curve_to(x + 75.0, peak, x + 70.0, 500, x + 250.0, 620)
  tip.pen.fill()
  tip.at(x, peak, () => {
    tip.stroke("#56608a26", 17, [(2, 8), (-34, 30), (-58, 92), (-96, 210)])
    tip.stroke("#56608a1c", 24, [(22, 30), (14, 84), (38, 180)])
    tip.stroke("#56608a1c", 15, [(-12, 60), (-30, 110), (-26, 190)])
  })
}

fn paint_fibers(tip: Brush) {
  for index in 0..2600 {
    seed = F64(index)
    spot = Placing {
      x: scatter(seed) * layer_width,
      y: scatter(seed + 0.3) * page_height,
      turn: seed,
    }

    color = if index % 2 == 0 { "#ffffff26" } else { "#6b503014" }
    tip.place(spot, () => tip.stroke(color, 1.3, [(0, 0), (7, 2), (16, 0)]))
  }
}

fn paint_far_shops(tip: Brush) {
  for index in -1..11 {
    seed = F64(index.floor_mod(10))
    tip.at(F64(index) * shop_width, 400.0 + scatter(seed + 0.2) * 150.0, () => far_shop(tip, seed))
  }

  mist = tip.pen.create_linear_gradient(0, 480, 0, page_height)
  mist.add_color_stop(0, "#f5e8cd00")
  mist.add_color_stop(1, "#f5e8cdf0")
  tip.pen.fill_style = mist
  tip.pen.fill_rect(0, 480, layer_width, page_height)
}

// These are kept pale, so that nobody mistakes one for a roof to land on. They have no striped
// poles, which a cat would expect to climb.
fn far_shop(tip: Brush, seed: F64) {
  tip.block("#e3d0b9", 22, 0, 196, 420)
  tip.wash("#c5b7b1", [(44, -44), (196, -44), (250, 8), (-10, 8)])
  tip.stroke("#b9aba9", 13, [(120, 5), (24, 3), (-18, -20)])
  tip.stroke("#b9aba9", 13, [(120, 5), (216, 3), (258, -20)])
  tip.stroke("#b9aba9", 8, [(42, -50), (70, -43), (170, -43), (204, -54)])
  for index in 0..9 {
    is_lit = scatter(seed * 9.0 + F64(index)) < 0.55
    (x, y) = (46.0 + F64(index % 3) * 56.0, 36.0 + F64(index / 3) * 88.0)
    tip.block(if is_lit { "#fbe3a6" } else { "#d3c1b1" }, x, y, 36, 48)
    tip.stroke("#c9b7a9", 3, [(x + 18.0, y), (x + 18.0, y + 50.0)])
    tip.stroke("#c9b7a9", 3, [(x, y + 22.0), (x + 38.0, y + 22.0)])
  }
}

fn firework(tip: Brush, progress: F64, view_width: F64) {
  (seed, age) = (progress.floor(), progress.floor_mod(1.0))
  color = ["#fff6dc", "#e8553a", "#ffd166"][(scatter(seed) * 3.0).to_int_clamped(0, 2)]
  reach = (1.0 - (1.0 - age).powi(4)) * (60.0 + scatter(seed + 0.1) * 60.0)
  x = scatter(seed + 0.2) * view_width
  y = 60.0 + scatter(seed + 0.3) * 210.0 + age * age * 26.0
  for ray in 0..18 {
    length = if ray % 2 == 0 { reach } else { reach * 0.7 }
    spot = Placing { x, y, turn: F64(ray) * tau / 18.0 + seed, opacity: 1.2 - age * 1.4 }
    tip.place(spot, () => tip.stroke(color, 4, [(length, 0), (length * (0.35 + age * 0.55), 0)]))
  }
}

// A lantern hangs from the origin.
pub fn lantern(tip: Brush) {
  tip.glow("#ffc46b", 0, 26, 48)
  tip.stroke(soot, 2, [(0, 0), (0, 12)])
  tip.oval(vermilion, 0, 26, 17, 14)
  tip.oval("#ee7440", 0, 26, 9, 13)
  tip.oval("#fbb85c", 0, 26, 3, 12)
  tip.block(soot, -7, 10, 14, 4)
  tip.stroke(gold, 6, [(0, 41), (1, 58)])
}

// Strings of lanterns cross the top of the page.
pub fn paint_lanterns(tip: Brush, scrolled: F64, view_width: F64, seconds: F64) {
  var x = -scrolled.floor_mod(560.0)
  while x < view_width {
    tip.stroke("#3b374288", 2.5, [
      (x, -6),
      (x + 140.0, 20),
      (x + 280.0, 29),
      (x + 420.0, 20),
      (x + 560.0, -6),
    ])
    for (along, y) in [(140.0, 20.0), (280.0, 29.0), (420.0, 20.0)] {
      turn = wave(seconds * 1.4 + along) * 0.09
      tip.place(Placing { x: x + along, y, size: 0.72, turn }, () => lantern(tip))
    }

    x += 560.0
  }
}
