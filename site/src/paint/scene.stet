// One frame of a street that's being played.
import ../play { Play }
import ./backdrop { Backdrop, paint_lanterns }
import ./brush { Brush }
import ./layer { Layer }
import ./props { paint_props }
import ./secret { paint_secret }
import ./shops { paint_shops, paint_signs }
import ./splashes { paint_splash }

pub fn paint_scene(
  tip: Brush,
  play: Play,
  sky: Backdrop,
  scenery: Layer,
  view_width: F64,
  seconds: F64,
) {
  left = play.camera_x - view_width / 2.0
  sky.paint(tip, left, view_width, seconds)
  paint_lanterns(tip, left * 0.8, view_width, seconds)
  scenery.lay(tip, -left)
  tip.at(-left, 0, () => {
    lane = play.level().street
    paint_props(tip, lane, left, left + view_width, seconds)
    paint_shops(tip, lane, play.trip, left, left + view_width, seconds)
    paint_signs(tip, lane, play.trip, left, left + view_width, seconds)
    paint_secret(tip, play, seconds)
    for splash in play.splashes { paint_splash(tip, splash) }
  })
}
