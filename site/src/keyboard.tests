// Checks that each press of a key does what the player meant, and nothing more.
import test_tabs { BrowserTab, css, wait }
import ./player { caption, is_goat_at_start, is_goat_at_wall, open_game, run_to_parade, start_game }
import ./rules/oat_levels { lather_lane }

with test_tabs

test "holding Escape a little too long leaves the game paused" {
  tab = start_game()
  tab.key_down("escape")
  tab.key_repeat("escape")
  expect tab.count(css("dialog")) == 1
}

// These are read from the page, so that a new tool is tried too.
fn each_tool(tab: BrowserTab) -> Text {
  tab.name_of(css(".bar button:nth-of-type({each(1..=tab.count(css(".bar button")))})"))
}

fn expect_repeats_to_do_nothing(tab: BrowserTab, key: Str) {
  before = tab.screen()
  tab.key_repeat(key)
  expect tab.screen() == before
  tab.key_up(key)
  expect tab.screen() == before
}

test "a key that repeats does no more than it did when it went down" {
  key = each("left", "right", "up", "space", "enter", "escape", "l", "m", "r", "u", "g")
  tab = start_game()
  tab.key_down(key)
  expect_repeats_to_do_nothing(tab, key)
}

test "a key that was already down doesn't undo a tool" {
  key = each("right", "space", "enter")
  tab = start_game()
  tab.key_down(key)
  tab.click(each_tool(tab))
  expect_repeats_to_do_nothing(tab, key)
}

test "Space leaps after the directory has been opened with the mouse, and closed" {
  tab = start_game()
  tab.click("Streets")
  tab.click("Close")
  tab.key_down("space")
  wait(300ms)
  expect not is_goat_at_start(tab)
}

type Handling = click | slide_off | right_click | enter

// Space presses whichever button has the focus, so one that kept it would take the next leap.
test "the street has the focus again, however a tool was handled" {
  tab = start_game()
  tool = each_tool(tab)
  match each(Handling.all) {
    :click => tab.click(tool)
    :slide_off => {
      tab.hover(tool)
      tab.pointer_down()
      tab.point_at(css(".stage"), 100.0, 100.0)
      tab.pointer_up()
    }
    :right_click => tab.right_click(tool)
    :enter => tab.press_in(tool, "enter")
  }

  if tab.count(css("dialog")) == 1 { tab.press("escape") }
  expect tab.is_focused(css(".stage"))
}

test "a tap that's over before the next frame is still a leap" {
  tab = start_game()
  tab.press("up")
  wait(200ms)
  expect not is_goat_at_start(tab)
}

test "every press of a leap key is a leap, wherever it falls among the frames and ticks" {
  frames_per_second = each(10, 250)
  was_just_let_go = each(true, false)
  frames_held = each(1, 0)
  tab = start_game()
  if was_just_let_go {
    tab.key_down("up")
    wait(1s)
    tab.key_up("up")
  }

  expect is_goat_at_start(tab)
  tab.set_frame_rate(frames_per_second)
  tab.key_down("up")
  wait(1s * frames_held / frames_per_second)
  tab.key_up("up")
  tab.set_frame_rate(10)
  wait(200ms)
  expect not is_goat_at_start(tab)
}

test "G does nothing on the title, or in the directory" {
  tab = open_game()
  tab.press("g")
  expect tab.count(css("dialog")) == 0
  tab.click("Slip out")
  tab.press("escape")
  tab.press("g")
  expect tab.count(css("dialog")) == 1 and tab.is_visible("The barbers' quarter")
}

test "the goat is painted at the start, and runs to the wall while a key is held" {
  tab = start_game()
  expect is_goat_at_start(tab) and not is_goat_at_wall(tab)
  tab.key_down("right")
  wait(2s)
  expect is_goat_at_wall(tab) and not is_goat_at_start(tab)
}

test "a key that's let go in another window doesn't stay held" {
  tab = start_game()
  tab.key_down("right")
  tab.hide()
  tab.show()
  wait(1s)
  expect is_goat_at_start(tab)
}

test "after a tool is clicked, Space leaps and doesn't use the tool again" {
  tab = start_game()
  tab.click("Start over")
  wait(200ms)
  tab.key_down("space")
  wait(300ms)
  expect not is_goat_at_start(tab)
}

fn expect_keys_to_do_nothing(tab: BrowserTab, keys: [Str]) {
  before = tab.screen()
  for key in keys {
    tab.press(key)
    expect tab.screen() == before
  }
}

test "a letter does nothing with Ctrl, Alt or Meta, but works with Shift" {
  set_time_limit(120s)
  tab = start_game()
  for modifier in ["ctrl", "alt", "meta"] {
    expect_keys_to_do_nothing(tab, ["{modifier}+g", "{modifier}+l", "{modifier}+m"])
  }

  tab.press("shift+g")
  expect_keys_to_do_nothing(tab, ["ctrl+g", "ctrl+m", "l", "r"])
  expect tab.stored(:local, "sound") is none
  tab.press("shift+m")
  expect tab.stored(:local, "sound") == "false" and tab.is_visible("The gossip")
  tab.press("shift+g")
  expect tab.count(css("dialog")) == 0 and tab.is_visible("Unmute")
  expect caption(tab) == ["You are a goat.", lather_lane.motto]
}

test "M mutes on the title, and the street's keys do nothing there or at a parade" {
  set_time_limit(120s)
  tab = open_game()
  tab.press("m")
  expect_keys_to_do_nothing(tab, ["escape", "l", "r", "u"])
  tab.click("Slip out")
  wait(500ms)
  expect tab.is_visible("Unmute")
  run_to_parade(tab)
  expect_keys_to_do_nothing(tab, ["escape", "l", "r"])
  expect tab.count(css("dialog")) == 0 and tab.is_visible("Not quite the truth")
}

test "D runs, W leaps, and A and D together leave the goat where it is" {
  tab = start_game()
  tab.key_down("d")
  wait(2s)
  tab.key_up("d")
  expect is_goat_at_wall(tab)

  tab.click("Start over")
  wait(500ms)
  expect is_goat_at_start(tab)
  tab.key_down("w")
  wait(300ms)
  expect not is_goat_at_start(tab)
  tab.key_up("w")
  wait(1s)
  tab.key_down("a")
  tab.key_down("d")
  wait(1s)
  expect is_goat_at_start(tab)
}
