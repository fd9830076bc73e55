// Reads the scenery off the canvas.
import test_tabs { TestColor, css, wait }
import ./player { start_street }
import ./reader { Canvas, Place, color_at }

with test_tabs

fn stage_of(street: Int) -> Canvas {
  tab = start_street(street, 1600, 700)
  wait(200ms)
  Canvas(tab, css(".stage"), 800.0)
}

fn color_in(stage: Canvas, column: Int, row: Int, x: F64, y: F64) -> TestColor {
  color_at(stage, Place { x: F64(column) * 50.0, y: F64(row) * 50.0, size: 1 }, x, y)
}

fn hue_of(color: TestColor) -> Str {
  if color.r > color.g + 25 and color.r > color.b + 25 { return "red" }
  if color.g > color.r + 20 and color.g > color.b { return "green" }
  if color.b > color.g + 25 and color.r > color.g { "plum" } else { "grey" }
}

test "each family of rhymes has its own walls" {
  set_time_limit(120s)
  street = each(0..levels.size)
  stage = stage_of(street)
  for y in [10.0, 20.0, 30.0] {
    expect hue_of(color_in(stage, 2, 15, 25, y)) == ["red", "green", "plum"][street / 3]
  }
}

test "no window is where the thin walls of Dead Letter Close meet, and a thick wall has them" {
  (street, column, row) = each((7, 23, 0), (7, 23, 6), (7, 23, 14), (7, 39, 14), (5, 1, 8))
  stage = stage_of(street)

  // A window has a dark bar down its middle.
  has_bar = [26.0, 30.0, 34.0].all(y => color_in(stage, column, row, 25, y).g < 80)
  expect has_bar == (street == 5)
}
