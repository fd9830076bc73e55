// A journey waits while a sheet is open, and then goes on as it was.
import test_tabs { css, wait }
import ./player {
  is_goat_at_start, mark_on_map, marked_streets, open_map, start_game, start_street, street_button,
}
import ./rules/oat_levels { lather_lane, two_basin_row }

with test_tabs

test "the street waits while the directory is open, and no key is left held" {
  tab = start_game()
  tab.key_down("right")
  tab.press("escape")
  wait(1s)
  tab.key_up("right")
  tab.click("Close")
  wait(1s)
  expect is_goat_at_start(tab)
}

test "a fall waits for the directory to close" {
  tab = start_game()
  tab.press("r")
  tab.press("escape")
  wait(2s)
  tab.press("escape")
  expect tab.count(css("dialog")) == 0 and tab.is_visible("Dropped! Back to the start.")
  wait(1s)
  expect not tab.is_visible("Dropped! Back to the start.")
}

test "Close and your own street both go back to a fall, to looking ahead or to being shown" {
  tab = start_game()
  tab.click(each("Last chair", "Look ahead", "Show me"))
  before = tab.texts(css(".caption"))
  tab.click("Streets")
  expect marked_streets(tab) == ["Lather Lane"]
  tab.press_in(if each(true, false) { street_button(lather_lane) } else { "Close" }, "enter")
  expect tab.count(css("dialog")) == 0 and tab.is_focused(css(".stage"))
  expect tab.texts(css(".caption")) == before
}

test "a leap waits in mid-air for the gossip, and goes on however the sheet is closed" {
  tab = start_street(lather_lane, 390, 600)
  wait(200ms)
  tab.key_down("up")
  wait(200ms)
  tab.press("g")
  tab.key_up("up")
  wait(2s)
  match each("Close", "escape", "g") {
    "Close" => tab.click("Close")
    key => tab.press(key)
  }

  wait(100ms)
  expect tab.count(css("dialog")) == 0 and not is_goat_at_start(tab)
  wait(1s)
  expect is_goat_at_start(tab)
}

test "a leap in Two Basin Row is in the same place after a wait on the gossip, and then goes on" {
  tab = start_street(two_basin_row, 1280, 800)
  wait(200ms)
  _ = open_map(tab)
  on_the_ground = mark_on_map(tab)
  tab.press("g")
  tab.key_down("up")
  wait(200ms)
  _ = open_map(tab)
  in_the_air = mark_on_map(tab)
  wait(2s)
  tab.press("g")
  _ = open_map(tab)
  expect mark_on_map(tab) == in_the_air and in_the_air != on_the_ground
  tab.press("g")
  wait(1s)
  _ = open_map(tab)
  expect mark_on_map(tab) == on_the_ground
}
