// The player's figure, posed to suit what it's doing.
import ../play { Play }
import ../rules/body { body_height }
import ../rules/journey { Sitting, falling_ticks, whisper_ticks }
import ./brush { Brush, Placing, wave }
import ./colors { ink }
import ./figures { Pose, paint_figure }
import ./units { on_page }

const secret_size = 0.62
const seat_height = 22.0

pub fn paint_secret(tip: Brush, play: Play, seconds: F64) {
  if play.trip.phase is :seated(ticks_left) and play.trip.sittings.last() is some(sitting) {
    (x, y) = play.position()
    progress = 1.0 - F64(ticks_left) / F64(whisper_ticks)
    tip.at(x, y, () => paint_seated(tip, sitting, progress, seconds))
  } else {
    paint_loose(tip, play, seconds)
  }
}

// The word that's told winds up into a swirl of ink, which unwinds as the word that's heard.
fn paint_seated(tip: Brush, sitting: Sitting, progress: F64, seconds: F64) {
  word = if progress < 0.5 { sitting.told } else { sitting.heard }
  wound = (1.25 - (progress - 0.5).abs() * 4.0).clamp(0.0, 1.0)
  seat_y = -seat_height * min((1.0 - progress) * 10.0, 1.0)
  figure = Placing {
    y: seat_y - wound * 28.0,
    size: secret_size * (1.0 - wound),
    turn: wound * 4.0,
  }

  tip.place(figure, () => paint_figure(tip, word, Pose { seconds }))
  tip.place(Placing { y: -50, size: wound, turn: progress * 20.0 }, () => {
    tip.stroke(ink, 15, [(0, 0), (10, -6), (4, -19), (-17, -11), (-16, 15), (12, 24), (34, -2)])
  })
}

fn paint_loose(tip: Brush, play: Play, seconds: F64) {
  (word, figure) = (play.trip.word, play.trip.body)
  (x, y) = play.position()
  stretch = min(F64(figure.speed_y.abs()) / 2200.0, 0.15)
  var placing = Placing {
    x,
    y,
    size: secret_size,
    widen: F64(figure.facing) * (1.0 - stretch),
    heighten: 1.0 + stretch,
    turn: tilt(play, seconds),
  }

  // A bat hangs by its feet, so it's painted downward from the top of its body.
  if word == :bat {
    placing.y -= on_page(body_height)
    placing.heighten = -placing.heighten
  }

  if play.trip.phase == :arrived { placing.y -= seat_height }
  if play.trip.phase is :fallen(ticks_left) {
    placing.opacity = F64(ticks_left * 2 - falling_ticks) / F64(falling_ticks)
  }

  stride = wave(x / 11.0) * min(F64(figure.speed_x.abs()) / 80.0, 1.0)
  pose = Pose { seconds, stride, is_flying: play.trip.phase == :loose and not figure.is_standing }
  tip.glow("#fff8e4", x, y - 26.0, 56)
  tip.place(placing, () => paint_figure(tip, word, pose))
}

fn tilt(play: Play, seconds: F64) -> F64 {
  figure = play.trip.body
  match play.trip.word {
    :cat if figure.is_climbing => -0.9
    :goat | :cat => F64(figure.speed_y) / 900.0
    :boat => wave(seconds * 3.0) * 0.05 + F64(figure.speed_y) / 900.0
    :hat if figure.skim_ticks > 0 => wave(F64(figure.skim_ticks) * 0.6) * 0.16
    else => F64(figure.speed_x.abs()) / 700.0
  }
}
