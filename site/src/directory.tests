// The directory, and picking a street from it.
import test_tabs { css, wait }
import ./player {
  colors_across, is_goat_at_start, marked_streets, open_game, run_to_first_chair, run_to_parade,
  start_game, street_button,
}
import ./rules/oat_levels { lather_lane, two_basin_row }

with test_tabs

test "Space leaps as soon as a street has been picked" {
  tab = if each(true, false) { open_game() } else { start_game() }
  tab.click("Streets")
  tab.click(street_button(lather_lane))
  wait(500ms)
  expect is_goat_at_start(tab)
  tab.key_down("space")
  wait(300ms)
  expect not is_goat_at_start(tab)
}

test "the directory says what its question marks mean" {
  tab = open_game()
  tab.click("Streets")
  expect tab.has_text(css("dialog"), "parade still to find")
}

// A boat in Lather Lane's first basin is this many rows down.
const over_basin = 6.8

test "picking your own street goes back to the same boat, and picking another leaves it" {
  set_time_limit(120s)
  tab = start_game()
  tab.set_reduced_motion(true)
  run_to_first_chair(tab)
  wait(1800ms)
  tab.key_up("right")
  wait(4s)
  before = colors_across(tab, over_basin)

  tab.press("escape")
  expect marked_streets(tab) == ["Lather Lane"]
  tab.click(street_button(lather_lane))
  expect tab.count(css("dialog")) == 0 and tab.is_focused(css(".stage"))
  wait(200ms)
  expect tab.is_visible("You are a boat.") and colors_across(tab, over_basin) == before
  tab.key_down("right")
  wait(300ms)
  tab.key_up("right")
  expect colors_across(tab, over_basin) != before

  tab.press("escape")
  tab.click(street_button(two_basin_row))
  tab.press("escape")
  expect marked_streets(tab) == ["Two Basin Row"]
  tab.click(street_button(lather_lane))
  wait(500ms)
  expect tab.is_visible("You are a goat.") and is_goat_at_start(tab)
}

test "from the title or a parade no street is marked, and the same one begins afresh" {
  set_time_limit(120s)
  is_at_parade = each(true, false)
  tab = if is_at_parade { start_game() } else { open_game() }
  if is_at_parade { run_to_parade(tab) }
  tab.click("Streets")
  expect marked_streets(tab) == []
  tab.click(street_button(lather_lane))
  wait(500ms)
  expect tab.is_visible("You are a goat.") and is_goat_at_start(tab)
}
