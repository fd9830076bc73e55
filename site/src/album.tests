// Saving parades, and showing them again.
import test_tabs { css, open_blank_tab, wait }
import ./player { open_game, run_to_parade, start_game, street_button }
import ./rules/oat_levels { lather_lane, whistlers_yard }

with test_tabs

test "a parade is stamped in the directory, and is still there after a reload" {
  set_time_limit(120s)
  tab = start_game()
  run_to_parade(tab)
  tab.reload()
  expect tab.is_visible("On to Two Basin Row")
  tab.click("Streets")
  expect tab.texts(css(".tally"))
    == ["Truth restored in 0 of 9 streets. The mayor has led 1 of 10 things."]
  expect tab.name_of(street_button(lather_lane, part: "canvas")) == "note"
  expect tab.texts(street_button(lather_lane, part: "span.stamp")) == ["?"]
  tab.click(street_button(whistlers_yard))
  expect tab.texts(css("h1")) == ["3. Whistlers' Yard"] and tab.count(css("dialog")) == 0
}

test "a save that can't be read is a fresh start" {
  tab = open_game()
  tab.store(:local, "album", "nonsense")
  tab.reload()
  expect tab.is_visible("Slip out")
}

test "the parade goes ahead even if it can't be saved" {
  set_time_limit(120s)
  tab = start_game()
  tab.set_storage_full(true)
  run_to_parade(tab)
  expect tab.is_visible("Not quite the truth")
}

test "an album that can't be read is set aside when the next parade is saved" {
  set_time_limit(120s)
  tab = open_blank_tab()
  tab.store(:local, "album", "nonsense")
  tab.visit("/")
  tab.set_frame_rate(10)
  tab.click("Slip out")
  wait(500ms)
  run_to_parade(tab)
  expect tab.stored(:local, "album") == `{"parades":[{"street":"Lather Lane","word":"note"}]}`
  expect tab.stored(:local, "album.unread") == "nonsense"
}
