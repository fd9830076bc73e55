// Whatever doesn't move is painted once, on a sheet, which is then copied to each frame.
import browser
import ../rules/street { Spot, row_count, tile_size }
import ./brush { Brush, Point }

// Paintings have their own units, in which a tile is 50 wide on every screen.
pub const cell_size = 50.0
pub const page_height: F64 = cell_size * F64(row_count)

pub fn on_page(distance: Int) -> F64 { F64(distance) * cell_size / F64(tile_size) }

pub fn point_of(spot: Spot) -> Point { (on_page(spot.x), on_page(spot.y)) }

pub type Sheet { canvas: HTMLCanvasElement, width: F64, pixels_per_unit: F64 }

pub fn Sheet.new(width: F64, pixels_per_unit: F64, paint: fn(Brush)) -> Sheet {
  pixels_wide = (width * pixels_per_unit).to_int_clamped(low: 1)
  canvas = document.create_element("canvas")
  canvas.width = pixels_wide
  canvas.height = (page_height * pixels_per_unit).round().to_int_clamped(low: 1)
  pen = canvas.get_context("2d") else panic("a new canvas has a 2D context")
  pen.scale(pixels_per_unit, pixels_per_unit)
  paint(Brush { pen })
  Sheet { canvas, width: F64(pixels_wide) / pixels_per_unit, pixels_per_unit }
}

// Sheets are laid on whole pixels, where they stay sharp and meet without a seam.
pub fn Sheet.lay(self, tip: Brush, x: F64) {
  left = (x * @pixels_per_unit).round() / @pixels_per_unit
  tip.pen.draw_image(@canvas, left, 0, @width, page_height)
}

pub fn Sheet.repeat(self, tip: Brush, scrolled: F64, view_width: F64) {
  var x = -(scrolled.floor_mod(@width) * @pixels_per_unit).round() / @pixels_per_unit
  while x < view_width {
    @lay(tip, x)
    x += @width
  }
}
