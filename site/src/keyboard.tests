// Checks that each press does what the player meant, and nothing more.
import test_tabs { css }
import ./player { start_game }

with test_tabs

test "holding Escape a little too long leaves the game paused" {
  tab = start_game()
  tab.key_down("escape")
  tab.key_repeat("escape")
  expect tab.count(css("dialog")) == 1
}
