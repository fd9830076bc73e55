// An ink brush for a canvas. Its strokes start round and wet, and run dry toward their ends.
import browser
import math { pi, tau }

pub type Point = (F64, F64)

pub data Brush { pen: CanvasRenderingContext2D }

// A number from 0 to 1 that looks random, and is always the same for a seed.
pub fn scatter(seed: F64) -> F64 {
  ((seed * 12.9898).sin_full_range() * 43758.5453).floor_mod(1.0)
}

pub fn wave(angle: F64) -> F64 { angle.sin_full_range() }

pub fn Brush.stroke(self, color: Str, width: F64, points: [Point]) {
  spine = curve_through(points)
  bristle_count = if width < 6.0 { 1 } else if width < 14.0 { 3 } else { 6 }
  @pen.fill_style = color
  @pen.begin_path()
  @pen.arc(spine[0].0, spine[0].1, width * 0.47, 0, tau)
  for bristle in 0..bristle_count { @trace_bristle(spine, width, bristle, bristle_count) }
  @pen.fill()
}

// Outlines one bristle's mark, out along one of its edges and back along the other.
fn Brush.trace_bristle(self, spine: [Point], width: F64, bristle: Int, bristle_count: Int) {
  last = spine.size - 1
  middle = (F64(bristle) + 0.5) / F64(bristle_count) - 0.5
  dry_at = if bristle_count == 1 { 1.3 } else { 0.92 + 0.25 * scatter(width + F64(bristle)) }
  @pen.move_to(spine[0].0, spine[0].1)
  for step in 0..spine.size * 2 {
    (at, side) = if step <= last { (step, -1.0) } else { (2 * last + 1 - step, 1.0) }
    along = F64(at) / F64(last)
    pressure = 0.9 + 0.3 * (along * pi).sin() - 0.4 * along
    wetness = ((dry_at - along) * 2.4).clamp(0.0, 1.15)
    offset = width * pressure * (middle + side * wetness * 0.5 / F64(bristle_count))
    (before, after) = (spine[max(at - 1, 0)], spine[min(at + 1, last)])
    (dx, dy) = (after.0 - before.0, after.1 - before.1)
    reach = offset / max((dx * dx + dy * dy).sqrt(), 0.001)
    @pen.line_to(spine[at].0 - dy * reach, spine[at].1 + dx * reach)
  }
}

// Samples a Catmull-Rom spline, which passes through every point.
fn curve_through(points: [Point]) -> List<Point> {
  last = points.size - 1
  var samples = List<Point>()
  for at in 0..last {
    (a, b, c, d) = (points[max(at - 1, 0)], points[at], points[at + 1], points[min(at + 2, last)])
    for t in [0.0, 0.2, 0.4, 0.6, 0.8] {
      samples.push((spline(a.0, b.0, c.0, d.0, t), spline(a.1, b.1, c.1, d.1, t)))
    }
  }

  samples.push(points[last])
  samples
}

fn spline(a: F64, b: F64, c: F64, d: F64, t: F64) -> F64 {
  b + 0.5 * t * (c - a + t * (2.0 * a - 5.0 * b + 4.0 * c - d + t * (3.0 * (b - c) + d - a)))
}

// Fills a shape, with its corners rounded off.
pub fn Brush.wash(self, color: Str, corners: [Point]) {
  @pen.fill_style = color
  @pen.begin_path()
  for at, (x, y) in corners {
    before = corners[(at + corners.size - 1) % corners.size]
    after = corners[(at + 1) % corners.size]
    @pen.line_to(x + (before.0 - x) * 0.3, y + (before.1 - y) * 0.3)
    @pen.quadratic_curve_to(x, y, x + (after.0 - x) * 0.3, y + (after.1 - y) * 0.3)
  }

  @pen.fill()
}

pub fn Brush.oval(self, color: Str, x: F64, y: F64, radius_x: F64, radius_y: F64) {
  @pen.fill_style = color
  @pen.begin_path()
  @pen.ellipse(x, y, radius_x, radius_y, 0, 0, tau)
  @pen.fill()
}

pub fn Brush.dab(self, color: Str, x: F64, y: F64, radius: F64) {
  @oval(color, x, y, radius, radius)
}

pub fn Brush.block(self, color: Str, x: F64, y: F64, width: F64, height: F64) {
  @pen.fill_style = color
  @pen.fill_rect(x, y, width, height)
}

// A soft disc of light. The color has to be six hex digits, since this adds the opacity.
pub fn Brush.glow(self, color: Str, x: F64, y: F64, radius: F64) {
  light = @pen.create_radial_gradient(x, y, 0, x, y, radius)
  light.add_color_stop(0, "{color}aa")
  light.add_color_stop(1, "{color}00")
  @pen.fill_style = light
  @pen.fill_rect(x - radius, y - radius, radius * 2.0, radius * 2.0)
}

// Where and how to paint something that's drawn around its own origin. `widen: -1.0` mirrors it.
pub data Placing {
  x: F64 = 0.0,
  y: F64 = 0.0,
  size: F64 = 1.0,
  widen: F64 = 1.0,
  heighten: F64 = 1.0,
  turn: F64 = 0.0,
  opacity: F64 = 1.0,
}

pub fn Brush.place(self, placing: Placing, paint: fn()) {
  @pen.save()
  @pen.translate(placing.x, placing.y)
  @pen.scale(placing.size * placing.widen, placing.size * placing.heighten)
  @pen.rotate(placing.turn)
  @pen.global_alpha = @pen.global_alpha * placing.opacity.clamp(0.0, 1.0)
  paint()
  @pen.restore()
}

pub fn Brush.at(self, x: F64, y: F64, paint: fn()) { @place(Placing { x, y }, paint) }
