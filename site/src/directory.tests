import test_tabs { css, wait }
import ./player { is_goat_at_start, open_game, run_to_parade, start_game }

with test_tabs

test "a parade is stamped in the directory, and is still there after a reload" {
  set_time_limit(120s)
  tab = start_game()
  run_to_parade(tab)
  tab.reload()
  expect tab.is_visible("On to Two Basin Row")
  tab.click("Streets")
  expect tab.texts(css(".tally"))
    == ["Truth restored in 0 of 9 streets. The mayor has led 1 of 10 things."]
  expect tab.name_of(css(".street:first-child canvas")) == "note"
  expect tab.texts(css(".street:first-child span.stamp")) == ["?"]
  tab.click(css(".street:nth-child(3)"))
  expect tab.texts(css("h1")) == ["3. Whistlers' Yard"] and tab.count(css("dialog")) == 0
}

test "the street waits while the directory is open, and no key is left held" {
  tab = start_game()
  tab.key_down("right")
  tab.press("escape")
  wait(1s)
  tab.key_up("right")
  tab.click("Close")
  wait(1s)
  expect is_goat_at_start(tab)
}

test "a save that can't be read is a fresh start" {
  tab = open_game()
  tab.store(:local, "album", "nonsense")
  tab.reload()
  expect tab.is_visible("Slip out")
}

test "Space leaps as soon as a street has been picked" {
  tab = if each(true, false) { open_game() } else { start_game() }
  tab.click("Streets")
  tab.click(css(".street:first-child"))
  wait(500ms)
  expect is_goat_at_start(tab)
  tab.key_down("space")
  wait(300ms)
  expect not is_goat_at_start(tab)
}

test "a fall waits for the directory to close" {
  tab = start_game()
  tab.press("r")
  tab.press("escape")
  wait(2s)
  tab.press("escape")
  expect tab.count(css("dialog")) == 0 and tab.is_visible("Dropped! Back to the start.")
  wait(1s)
  expect not tab.is_visible("Dropped! Back to the start.")
}

test "the parade goes ahead even if it can't be saved" {
  set_time_limit(120s)
  tab = start_game()
  tab.set_storage_full(true)
  run_to_parade(tab)
  expect tab.is_visible("Not quite the truth")
}

test "the directory says what its question marks mean" {
  tab = open_game()
  tab.click("Streets")
  expect tab.has_text(css("dialog"), "parade still to find")
}
