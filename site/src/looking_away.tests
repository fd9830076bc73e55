// Looking ahead and "Show me", and coming back from either.
import test_tabs { wait }
import ./player { is_goat_at_start, is_goat_at_wall, run_to_first_chair, start_game, wait_for }

with test_tabs

test "looking ahead moves the view and not the goat" {
  tab = start_game()
  tab.press("l")
  tab.key_down("right")
  wait(1s)
  tab.key_up("right")
  expect tab.is_visible("Looking ahead.") and not is_goat_at_start(tab)
  tab.click("Look ahead")
  wait(2s)
  expect tab.is_visible("You are a goat.") and is_goat_at_start(tab)
}

test "a demonstration earns no parade, and gives the player's own journey back" {
  set_time_limit(120s)
  tab = start_game()
  run_to_first_chair(tab)
  tab.key_up("right")
  tab.click("Show me")
  wait_for(tab, "Tall Osric whispers: “the mayor has a coat.”")
  if each(true, false) {
    tab.press("left")
  } else {
    wait_for(tab, "Honest Pim whispers: “the mayor has a goat.”")
    wait(4s)
  }

  expect tab.is_visible("You are a boat.")
  expect tab.stored(:local, "album") is none
}

test "the goat is where it was left, after any mix of looking ahead and being shown" {
  tools = each(
    "Look ahead,Look ahead",
    "Show me,Show me",
    "Look ahead,Show me,Show me",
    "Show me,Look ahead,Look ahead",
  )

  tab = start_game()
  tab.key_down("right")
  wait(2s)
  tab.key_up("right")
  for tool in tools.split(',') {
    tab.click(tool)
    wait(1s)
  }

  expect tab.is_visible("You are a goat.") and is_goat_at_wall(tab)
}

test "the ↑ that goes on from looking ahead isn't a leap" {
  tab = start_game()
  tab.press("l")
  tab.key_down("up")
  wait(300ms)
  expect tab.is_visible("You are a goat.") and is_goat_at_start(tab)
}

test "no way of coming back makes the goat leap, and the next press does" {
  tool = each("Look ahead", "Show me")
  key = each("up", "space")
  is_held = each(true, false)
  tab = start_game()
  tab.click(tool)
  wait(200ms)
  tab.key_down(key)
  if is_held { tab.key_repeat(key) } else { tab.key_up(key) }
  wait(200ms)
  expect tab.is_visible("You are a goat.") and is_goat_at_start(tab)
  if is_held { tab.key_up(key) }
  tab.key_down(key)
  wait(200ms)
  expect not is_goat_at_start(tab)
}

// Otherwise a hat that stopped over a gap to look would drop into it.
test "a leap that was held on looking away is still held on coming back with its key" {
  tab = start_game()
  tab.key_down("up")
  wait(100ms)
  tab.click(each("Look ahead", "Show me"))
  tab.key_up("up")
  wait(200ms)
  tab.key_down("up")
  wait(500ms)

  // A leap that had been cut short would have landed by now.
  expect tab.is_visible("You are a goat.") and not is_goat_at_start(tab)
  wait(300ms)
  expect is_goat_at_start(tab)
}
