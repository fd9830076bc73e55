// Checks that each press does what the player meant, and nothing more.
import test_tabs { BrowserTab, css, wait }
import ./player { is_goat_at_start, start_game }

with test_tabs

test "holding Escape a little too long leaves the game paused" {
  tab = start_game()
  tab.key_down("escape")
  tab.key_repeat("escape")
  expect tab.count(css("dialog")) == 1
}

// These are read from the page, so that a new tool is tried too.
fn each_tool(tab: BrowserTab) -> Text {
  tab.name_of(css(".bar button:nth-of-type({each(1..=tab.count(css(".bar button")))})"))
}

fn expect_repeats_to_do_nothing(tab: BrowserTab, key: Str) {
  before = tab.screen()
  tab.key_repeat(key)
  expect tab.screen() == before
  tab.key_up(key)
  expect tab.screen() == before
}

test "a key that repeats does no more than it did when it went down" {
  key = each("left", "right", "up", "space", "enter", "escape", "l", "m", "r")
  tab = start_game()
  tab.key_down(key)
  expect_repeats_to_do_nothing(tab, key)
}

test "a key that was already down doesn't undo a tool" {
  key = each("right", "space", "enter")
  tab = start_game()
  tab.key_down(key)
  tab.click(each_tool(tab))
  expect_repeats_to_do_nothing(tab, key)
}

test "Space leaps after the list of streets has been opened with the mouse, and closed" {
  tab = start_game()
  tab.click("Streets")
  tab.click("Close")
  tab.key_down("space")
  wait(300ms)
  expect not is_goat_at_start(tab)
}
