// Reads the scenery, the barbers and the secret off the canvas. The signs are in signs.tests.
import test_tabs { TestColor, wait }
import ./player {
  each_level, has_ink_at, open_map, start_game, start_street, street_button, wait_for,
}
import ./reader { Canvas, Place, color_at, place_of }
import ./rules/at_levels { hatters_cross }
import ./rules/level { Level }
import ./rules/oast_levels { dead_letter_close, paper_screen_court }
import ./rules/town { levels }

with test_tabs

fn stage_of(level: Level) -> Canvas {
  tab = start_street(level, 1600, 700)
  wait(200ms)
  Canvas.of_stage(tab)
}

fn color_in(stage: Canvas, column: Int, row: Int, x: F64, y: F64) -> TestColor {
  color_at(stage, Place { x: F64(column) * 50.0, y: F64(row) * 50.0, size: 1 }, x, y)
}

fn hue_of(color: TestColor) -> Str {
  if color.r > color.g + 25 and color.r > color.b + 25 { return "red" }
  if color.g > color.r + 20 and color.g > color.b { return "green" }
  if color.b > color.g + 25 and color.r > color.g { "plum" } else { "grey" }
}

test "each family of rhymes has its own walls" {
  set_time_limit(120s)
  index = each(0..levels.size)
  stage = stage_of(levels[index])
  for y in [10.0, 20.0, 30.0] {
    expect hue_of(color_in(stage, 2, 15, 25, y)) == ["red", "green", "plum"][index / 3]
  }
}

test "no window is where the thin walls of Dead Letter Close meet, and a thick wall has them" {
  (is_thick, column, row) =
    each((false, 23, 0), (false, 23, 6), (false, 23, 14), (false, 39, 14), (true, 1, 8))
  stage = stage_of(if is_thick { hatters_cross } else { dead_letter_close })

  // A window has a dark bar down its middle.
  has_bar = [26.0, 30.0, 34.0].all(y => color_in(stage, column, row, 25, y).g < 80)
  expect has_bar == is_thick
}

test "a street's barbers are painted in robes that can be told apart" {
  set_time_limit(120s)
  level = each_level()
  map = open_map(start_street(level, 1280, 800))
  robes = level.street.chairs.map(it => color_at(map, place_of(it.spot), 62, -24))
  for robe in robes {
    expect robes.count(
      it => (it.r - robe.r).abs() + (it.g - robe.g).abs() + (it.b - robe.b).abs() < 50
    ) == 1
  }
}

test "the secret is painted as what the barber heard" {
  tab = start_game()
  tab.click("Streets")
  tab.click(street_button(paper_screen_court))
  tab.key_down("right")
  wait_for(tab, "You are a ghost.")
  tab.key_up("right")
  wait(3s)

  // There's the ghost's eye, and no ink where a goat's body would be.
  expect has_ink_at(tab, 326.9, 657.8) and not has_ink_at(tab, 320.0, 673.0)
}
