import json
import test_tabs { BrowserTab, becomes_true, css, wait }
import ./player {
  has_ink_at, is_goat_at_start, is_goat_at_wall, run_to_first_chair, run_to_parade, start_game,
  street_button, wait_for,
}
import ./rules/album { Parade }
import ./rules/oast_levels { paper_screen_court }
import ./rules/town { levels }

with test_tabs

// Looks for the goat's tail, which confetti may hide for a moment.
fn is_goat_on_parade(tab: BrowserTab) -> Bool {
  becomes_true(500ms, () => has_ink_at(tab, 490.0, 402.0))
}

test "the goat is painted at the start, and runs to the wall while a key is held" {
  tab = start_game()
  expect is_goat_at_start(tab) and not is_goat_at_wall(tab)
  tab.key_down("right")
  wait(2s)
  expect is_goat_at_wall(tab) and not is_goat_at_start(tab)
}

test "the sign over the first barber is lit for a goat" {
  tab = start_game()

  // The sign's paper is nearly white, and its highlight is yellow.
  scale = tab.bounding_box(css(".stage")).height / 800.0
  color = tab.color_at(css(".stage"), 1192.0 * scale, 201.0 * scale)
  expect color.r > 230 and color.b < 190

  // This is the stem of the b in "boat".
  expect has_ink_at(tab, 1213.2, 197.0)
}

test "the mayor leads whatever reaches him, and the next street starts with a goat" {
  set_time_limit(120s)
  tab = start_game()
  run_to_parade(tab)
  expect tab.name_of(css(".stage")) == "The mayor leads a note through the parade"
  expect not is_goat_on_parade(tab)
  expect tab.texts(css("h1")) == ["Not quite the truth"]
  expect tab.texts(css(".chain")) == ["goat → boat → coat → note"]
  tab.click("Next street")
  expect tab.is_visible("2. Two Basin Row") and tab.is_visible("You are a goat.")
}

test "R returns to the last chair as the same word, and Start over brings back the goat" {
  tab = start_game()
  run_to_first_chair(tab)
  expect tab.texts(css(".gossip")) == ["Old Wen whispers: “the mayor has a boat.”"]
  wait(2s)
  tab.key_up("right")
  tab.press("r")
  expect tab.texts(css(".gossip")) == ["Dropped! Back to Old Wen's chair."]
  wait_for(tab, "Old Wen whispers: “the mayor has a boat.”")
  tab.click("Start over")
  wait(500ms)
  expect tab.is_visible("You are a goat.") and is_goat_at_start(tab)
}

test "after a tool is clicked, Space leaps and doesn't use the tool again" {
  tab = start_game()
  tab.click("Start over")
  wait(200ms)
  tab.key_down("space")
  wait(300ms)
  expect not is_goat_at_start(tab)
}

test "looking ahead moves the view and not the goat" {
  tab = start_game()
  tab.press("l")
  tab.key_down("right")
  wait(1s)
  tab.key_up("right")
  expect tab.is_visible("Looking ahead.") and not is_goat_at_start(tab)
  tab.click("Look ahead")
  wait(2s)
  expect tab.is_visible("You are a goat.") and is_goat_at_start(tab)
}

test "a demonstration earns no parade, and gives the player's own journey back" {
  set_time_limit(120s)
  tab = start_game()
  run_to_first_chair(tab)
  tab.key_up("right")
  tab.click("Show me")
  wait_for(tab, "Tall Osric whispers: “the mayor has a coat.”")
  if each(true, false) {
    tab.press("left")
  } else {
    wait_for(tab, "Honest Pim whispers: “the mayor has a goat.”")
    wait(4s)
  }

  expect tab.is_visible("You are a boat.")
  expect tab.stored(:local, "album") is none
}

test "the goat is where it was left, after any mix of looking ahead and being shown" {
  tools = each(
    "Look ahead,Look ahead",
    "Show me,Show me",
    "Look ahead,Show me,Show me",
    "Show me,Look ahead,Look ahead",
  )

  tab = start_game()
  tab.key_down("right")
  wait(2s)
  tab.key_up("right")
  for tool in tools.split(',') {
    tab.click(tool)
    wait(1s)
  }

  expect tab.is_visible("You are a goat.") and is_goat_at_wall(tab)
}

test "muting lasts until the next visit" {
  tab = start_game()
  expect tab.is_visible("Mute")
  tab.press("m")
  tab.reload()
  tab.click("Slip out")
  expect tab.is_visible("Unmute")
}

test "the goat earns the seal, and the last one to be found says so" {
  set_time_limit(120s)
  (others_done, heading) = each((7, "Truth restored"), (8, "Truth restored in every street"))
  tab = start_game()
  parades = levels[1..1 + others_done].map(it => Parade { street: it.name, word: :goat })
  tab.store(:local, "album", json.encode(Album { parades }))
  run_to_first_chair(tab)
  wait_for(tab, "You are a note.")

  // Easing off over the last shelf drops the note into Honest Pim's chair.
  wait(3800ms)
  tab.key_up("right")
  wait_for(tab, "You are a goat.")
  tab.key_down("right")
  wait_for(tab, heading)
  expect tab.texts(css(".chain")) == ["goat → boat → coat → note → goat"]
  expect tab.name_of(css(".stage")) == "The mayor leads a goat through the parade"
  expect is_goat_on_parade(tab)
}

test "a key that's let go in another window doesn't stay held" {
  tab = start_game()
  tab.key_down("right")
  tab.hide()
  tab.show()
  wait(1s)
  expect is_goat_at_start(tab)
}

test "clicking about at random breaks nothing" {
  set_time_limit(120s)
  start_game().run_random_steps(30)
}

test "the secret is painted as what the barber heard" {
  tab = start_game()
  tab.click("Streets")
  tab.click(street_button(paper_screen_court))
  tab.key_down("right")
  wait_for(tab, "You are a ghost.")
  tab.key_up("right")
  wait(3s)

  // There's the ghost's eye, and no ink where a goat's body would be.
  expect has_ink_at(tab, 326.9, 657.8) and not has_ink_at(tab, 320.0, 673.0)
}
