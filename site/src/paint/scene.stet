// One frame of a street that's being played.
import ../play { Play }
import ../rules/body { body_height }
import ../rules/journey { falling_ticks }
import ./backdrop { Backdrop, paint_lanterns }
import ./brush { Brush, Placing, wave }
import ./figures { Pose, paint_figure }
import ./sheet { Sheet, on_page }

const secret_size = 0.6

pub fn paint_scene(
  tip: Brush,
  game: Play,
  sky: Backdrop,
  scenery: Sheet,
  view_width: F64,
  seconds: F64,
) {
  left = game.camera_x - view_width / 2.0
  sky.paint(tip, left, view_width, seconds)
  paint_lanterns(tip, left * 0.8, view_width, seconds)
  scenery.lay(tip, -left)
  tip.at(-left, 0, () => { paint_secret(tip, game, seconds) })
}

fn paint_secret(tip: Brush, game: Play, seconds: F64) {
  (word, figure) = (game.trip.word, game.trip.body)
  (x, y) = game.position()
  stretch = min(F64(figure.speed_y.abs()) / 2200.0, 0.15)
  var placing = Placing {
    x,
    y,
    size: secret_size,
    widen: F64(figure.facing) * (1.0 - stretch),
    heighten: 1.0 + stretch,
    turn: tilt(game, seconds),
  }

  // A bat hangs by its feet, so it's painted downward from the top of its body.
  if word == :bat {
    placing.y -= on_page(body_height)
    placing.heighten = -placing.heighten
  }

  if game.trip.phase is :fallen(ticks_left) {
    placing.opacity = F64(ticks_left * 2 - falling_ticks) / F64(falling_ticks)
  }

  stride = wave(x / 11.0) * min(F64(figure.speed_x.abs()) / 80.0, 1.0)
  pose = Pose { seconds, stride, is_flying: game.trip.phase == :loose and not figure.is_standing }
  tip.glow("#fff8e4", x, y - 26.0, 56)
  tip.place(placing, () => paint_figure(tip, word, pose))
}

fn tilt(game: Play, seconds: F64) -> F64 {
  figure = game.trip.body
  match game.trip.word {
    :cat if figure.is_climbing => -0.9
    :goat | :cat => F64(figure.speed_y) / 900.0
    :boat => wave(seconds * 3.0) * 0.05 + F64(figure.speed_y) / 900.0
    :hat if figure.skim_ticks > 0 => wave(F64(figure.skim_ticks) * 0.6) * 0.16
    else => F64(figure.speed_x.abs()) / 700.0
  }
}
