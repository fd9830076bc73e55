// Whatever doesn't move is painted once, on a layer, which is then copied to each frame.
import browser
import ./brush { Brush, Placing }
import ./units { page_height }

// A browser whose graphics are reset gives each canvas back blank, with its pen as new. So a canvas
// in the page is painted through this, which goes on for as long as it's there.
pub fn keep_painted(canvas: HTMLCanvasElement, paint: fn(Brush)) {
  tip = Brush { pen: canvas.get_context("2d") else return }
  loop {
    tip.place(Placing {}, () => paint(tip))
    _ = await canvas.next_contextrestored()
  }
}

// A layer has no task to hear of a reset, so its pen is left with a setting that a new one lacks.
const painted_mark = 1.0

pub type Layer { pen: CanvasRenderingContext2D, width: F64, pixels_per_unit: F64 }

pub fn Layer.new(width: F64, pixels_per_unit: F64, paint: fn(Brush)) -> Layer {
  pixels_wide = (width * pixels_per_unit).to_int_clamped(low: 1)
  canvas = document.create_element("canvas")
  canvas.width = pixels_wide
  canvas.height = (page_height * pixels_per_unit).round().to_int_clamped(low: 1)
  pen = canvas.get_context("2d") else panic("a new canvas has a 2D context")
  pen.scale(pixels_per_unit, pixels_per_unit)
  paint(Brush { pen })
  pen.line_dash_offset = painted_mark
  Layer { pen, width: F64(pixels_wide) / pixels_per_unit, pixels_per_unit }
}

// Whether a reset has wiped it, and the browser is ready to paint again.
pub fn Layer.needs_painting(self) -> Bool {
  @pen.line_dash_offset != painted_mark and not (@pen.is_context_lost() catch _ { false })
}

// Layers are laid on whole pixels, where they stay sharp and meet without a seam.
pub fn Layer.lay(self, tip: Brush, x: F64) {
  left = (x * @pixels_per_unit).round() / @pixels_per_unit
  tip.pen.draw_image(@pen.canvas, left, 0, @width, page_height)
}

pub fn Layer.repeat(self, tip: Brush, scrolled: F64, view_width: F64) {
  var x = -(scrolled.floor_mod(@width) * @pixels_per_unit).round() / @pixels_per_unit
  while x < view_width {
    @lay(tip, x)
    x += @width
  }
}
