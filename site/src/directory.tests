import test_tabs { css, wait }
import ./player {
  colors_across, is_goat_at_start, marked_streets, open_game, run_to_first_chair, run_to_parade,
  start_game, street_button,
}
import ./rules/oat_levels { lather_lane, two_basin_row, whistlers_yard }

with test_tabs

test "a parade is stamped in the directory, and is still there after a reload" {
  set_time_limit(120s)
  tab = start_game()
  run_to_parade(tab)
  tab.reload()
  expect tab.is_visible("On to Two Basin Row")
  tab.click("Streets")
  expect tab.texts(css(".tally"))
    == ["Truth restored in 0 of 9 streets. The mayor has led 1 of 10 things."]
  expect tab.name_of(street_button(lather_lane, part: "canvas")) == "note"
  expect tab.texts(street_button(lather_lane, part: "span.stamp")) == ["?"]
  tab.click(street_button(whistlers_yard))
  expect tab.texts(css("h1")) == ["3. Whistlers' Yard"] and tab.count(css("dialog")) == 0
}

test "a save that can't be read is a fresh start" {
  tab = open_game()
  tab.store(:local, "album", "nonsense")
  tab.reload()
  expect tab.is_visible("Slip out")
}

test "Space leaps as soon as a street has been picked" {
  tab = if each(true, false) { open_game() } else { start_game() }
  tab.click("Streets")
  tab.click(street_button(lather_lane))
  wait(500ms)
  expect is_goat_at_start(tab)
  tab.key_down("space")
  wait(300ms)
  expect not is_goat_at_start(tab)
}

test "the parade goes ahead even if it can't be saved" {
  set_time_limit(120s)
  tab = start_game()
  tab.set_storage_full(true)
  run_to_parade(tab)
  expect tab.is_visible("Not quite the truth")
}

test "the directory says what its question marks mean" {
  tab = open_game()
  tab.click("Streets")
  expect tab.has_text(css("dialog"), "parade still to find")
}

// A boat in Lather Lane's first basin is this many rows down.
const over_basin = 6.8

test "picking your own street goes back to the same boat, and picking another leaves it" {
  set_time_limit(120s)
  tab = start_game()
  tab.set_reduced_motion(true)
  run_to_first_chair(tab)
  wait(1800ms)
  tab.key_up("right")
  wait(4s)
  before = colors_across(tab, over_basin)

  tab.press("escape")
  expect marked_streets(tab) == ["Lather Lane"]
  tab.click(street_button(lather_lane))
  expect tab.count(css("dialog")) == 0 and tab.is_focused(css(".stage"))
  wait(200ms)
  expect tab.is_visible("You are a boat.") and colors_across(tab, over_basin) == before
  tab.key_down("right")
  wait(300ms)
  tab.key_up("right")
  expect colors_across(tab, over_basin) != before

  tab.press("escape")
  tab.click(street_button(two_basin_row))
  tab.press("escape")
  expect marked_streets(tab) == ["Two Basin Row"]
  tab.click(street_button(lather_lane))
  wait(500ms)
  expect tab.is_visible("You are a goat.") and is_goat_at_start(tab)
}

test "from the title or a parade no street is marked, and the same one begins afresh" {
  set_time_limit(120s)
  is_at_parade = each(true, false)
  tab = if is_at_parade { start_game() } else { open_game() }
  if is_at_parade { run_to_parade(tab) }
  tab.click("Streets")
  expect marked_streets(tab) == []
  tab.click(street_button(lather_lane))
  wait(500ms)
  expect tab.is_visible("You are a goat.") and is_goat_at_start(tab)
}
