// Reads the scenery off the canvas.
import test_tabs { TestColor, wait }
import ./player { start_street }
import ./reader { Canvas, Place, color_at }
import ./rules/at_levels { hatters_cross }
import ./rules/level { Level }
import ./rules/oast_levels { dead_letter_close }

with test_tabs

fn stage_of(level: Level) -> Canvas {
  tab = start_street(level, 1600, 700)
  wait(200ms)
  Canvas.of_stage(tab)
}

fn color_in(stage: Canvas, column: Int, row: Int, x: F64, y: F64) -> TestColor {
  color_at(stage, Place { x: F64(column) * 50.0, y: F64(row) * 50.0, size: 1 }, x, y)
}

fn hue_of(color: TestColor) -> Str {
  if color.r > color.g + 25 and color.r > color.b + 25 { return "red" }
  if color.g > color.r + 20 and color.g > color.b { return "green" }
  if color.b > color.g + 25 and color.r > color.g { "plum" } else { "grey" }
}

test "each family of rhymes has its own walls" {
  set_time_limit(120s)
  index = each(0..levels.size)
  stage = stage_of(levels[index])
  for y in [10.0, 20.0, 30.0] {
    expect hue_of(color_in(stage, 2, 15, 25, y)) == ["red", "green", "plum"][index / 3]
  }
}

test "no window is where the thin walls of Dead Letter Close meet, and a thick wall has them" {
  (is_thick, column, row) =
    each((false, 23, 0), (false, 23, 6), (false, 23, 14), (false, 39, 14), (true, 1, 8))
  stage = stage_of(if is_thick { hatters_cross } else { dead_letter_close })

  // A window has a dark bar down its middle.
  has_bar = [26.0, 30.0, 34.0].all(y => color_in(stage, column, row, 25, y).g < 80)
  expect has_bar == is_thick
}
