// The canvas, and the loop that moves the game on and paints each frame.
import browser
import ./game
import ./paint/backdrop { Backdrop, Hour }
import ./paint/brush { Brush }
import ./paint/layer { Layer }
import ./paint/parade { paint_parade }
import ./paint/scene { paint_scene }
import ./paint/scenery { paint_scenery }
import ./paint/shopfronts { paint_names }
import ./paint/units { page_height, painted_width }
import ./rules/town { levels }

// Any taller, and the longest street's layer would be more than a phone lets a canvas hold.
const most_pixels_high = 1200.0

// A hidden tab gets no frames, so a long gap counts as a short one.
const longest_frame_ms = 100.0

data Layers { level_index: Int, pixels_per_unit: F64, sky: Backdrop, street: Layer }

fn Layers.new(level_index: Int, pixels_per_unit: F64) -> Layers {
  (lane, family) = (levels[level_index].street, levels[level_index].family)
  street = Layer(painted_width(lane), pixels_per_unit, tip => {
    paint_scenery(tip, lane, family)
    paint_names(tip, lane)
  })

  hour = Hour.all[level_index * Hour.all.size / levels.size]
  Layers { level_index, pixels_per_unit, sky: Backdrop(hour, pixels_per_unit), street }
}

fn Layers.are_ready_for(self, level_index: Int, pixels_per_unit: F64) -> Bool {
  (@level_index, @pixels_per_unit) == (level_index, pixels_per_unit)
    and not (@sky.needs_painting() or @street.needs_painting())
}

// Matches the canvas's pixels to its size on the screen, and returns the pixels in a unit.
fn fit(canvas: HTMLCanvasElement) -> F64 {
  shown_height = max(F64(canvas.client_height), 1.0)
  ratio = min(window.device_pixel_ratio, most_pixels_high / shown_height)
  width = (F64(canvas.client_width) * ratio).to_int_clamped(low: 1)
  height = (shown_height * ratio).to_int_clamped(low: 1)
  if canvas.width != width { canvas.width = width }
  if canvas.height != height { canvas.height = height }
  F64(height) / page_height
}

fn animate(canvas: HTMLCanvasElement) {
  tip = Brush { pen: canvas.get_context("2d") else return }
  var last_frame = await Window.next_frame()
  var layers = Layers(game.current.level_index, fit(canvas))
  loop {
    now = await Window.next_frame()
    pixels_per_unit = fit(canvas)
    view_width = F64(canvas.width) / pixels_per_unit
    game.pass_time(min(now - last_frame, longest_frame_ms) / 1000.0, view_width)
    last_frame = now

    if not layers.are_ready_for(game.current.level_index, pixels_per_unit) {
      layers = Layers(game.current.level_index, pixels_per_unit)
    }

    tip.pen.set_transform(pixels_per_unit, 0, 0, pixels_per_unit, 0, 0)
    paint_frame(tip, layers, view_width, decoration_seconds(now))
  }
}

// The fireworks, sparks and confetti stand still for someone who has asked for less motion.
fn decoration_seconds(frame_ms: F64) -> F64 {
  if Window.matches_media("(prefers-reduced-motion: reduce)") { 1.0 } else { frame_ms / 1000.0 }
}

fn paint_frame(tip: Brush, layers: Layers, view_width: F64, seconds: F64) {
  if game.screen == :street {
    paint_scene(tip, game.current, layers.sky, layers.street, view_width, seconds)
  } else {
    paint_parade(tip, game.word, layers.sky, view_width, seconds)
  }
}

pub view Stage() {
  live label = if game.screen == :street {
    "{game.current.level().name}, where you are {game.word.phrase}"
  } else {
    "The mayor leads {game.word.phrase} through the parade"
  }

  <canvas
    id="stage"
    class="stage"
    tabindex="-1"
    role="img"
    aria-label={@label}
    on.mount={await animate(element)}
  ></canvas>
}
