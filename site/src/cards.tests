// The cards of the title and of a parade: that they fit, and what they say and offer.
import json
import test_tabs { BrowserTab, becomes_true, css, wait }
import ./player {
  caption, chain, has_ink_at, open_game, play_to, play_true_route, run_to_first_chair,
  run_to_parade, start_and_play_to, start_game, start_on_phone, start_street, wait_for,
}
import ./routes { Leg }
import ./rules/album { Album, Parade }
import ./rules/level { Level }
import ./rules/oast_levels { mayors_mile }
import ./rules/oat_levels { lather_lane }

with test_tabs

// The parade marches on a road that's 530 of the painting's 800 units from its top.
fn is_parade_in_view(tab: BrowserTab) -> Bool {
  stage = tab.bounding_box(css(".stage"))
  road = stage.y + stage.height * 530.0 / 800.0
  stage.y >= 0.0 and road.floor() <= tab.bounding_box(css(".parade-card")).y
}

test "the card doesn't hide the parade on a small phone" {
  set_time_limit(120s)
  tab = start_on_phone(320, 568)
  run_to_parade(tab)
  expect is_parade_in_view(tab)
}

fn expect_card_to_fit_every_window(tab: BrowserTab) {
  for width in [320, 360, 390, 568, 844, 1280] {
    for height in [320, 390, 560, 570, 664, 800] {
      tab.resize(width, height)
      card = tab.bounding_box(css(".parade-card"))
      expect is_parade_in_view(tab) and tab.bounding_box(css(".stage")).height >= 150.0
      expect card.x >= 0.0 and card.x + card.width <= F64(width)
      expect card.y + card.height <= F64(height)
    }
  }
}

test "the title's card and its parade both show, in any window" {
  set_time_limit(120s)
  expect_card_to_fit_every_window(open_game())
}

test "so do the parade and the card of the street with the most words" {
  set_time_limit(5m)
  tab = start_street(mayors_mile, 520, 440)
  play_true_route(tab, mayors_mile)
  wait_for(tab, "Truth restored")
  expect_card_to_fit_every_window(tab)
}

// Looks for the goat's tail, which confetti may hide for a moment.
fn is_goat_on_parade(tab: BrowserTab) -> Bool {
  becomes_true(500ms, () => has_ink_at(tab, 490.0, 402.0))
}

test "the mayor leads whatever reaches him, and the next street starts with a goat" {
  set_time_limit(120s)
  tab = start_game()
  run_to_parade(tab)
  expect tab.name_of(css(".stage")) == "The mayor leads a note through the parade"
  expect not is_goat_on_parade(tab)
  expect tab.texts(css("h1")) == ["Not quite the truth"]
  expect tab.texts(css(".words")) == ["goat → boat → coat → note"]
  tab.click("Next street")
  expect tab.is_visible("2. Two Basin Row") and tab.is_visible("You are a goat.")
}

fn store_goats(tab: BrowserTab, done: [Level]) {
  parades = done.map(it => Parade { street: it.name, word: :goat })
  tab.store(:local, "album", json.encode(Album { parades }))
}

test "the goat earns the seal, and the last one to be found says so" {
  set_time_limit(120s)
  (others_done, heading) = each((7, "Truth restored"), (8, "Truth restored in every street"))
  tab = start_game()
  store_goats(tab, levels[1..1 + others_done])
  run_to_first_chair(tab)
  wait_for(tab, "You are a note.")

  // Easing off over the last shelf drops the note into Honest Pim's chair.
  wait(3800ms)
  tab.key_up("right")
  wait_for(tab, "You are a goat.")
  tab.key_down("right")
  wait_for(tab, heading)
  expect tab.texts(css(".words")) == ["goat → boat → coat → note → goat"]
  expect tab.name_of(css(".stage")) == "The mayor leads a goat through the parade"
  expect is_goat_on_parade(tab)
}

fn buttons_on_card(tab: BrowserTab) -> List<Text> { tab.texts(css(".parade-card button")) }

test "a word that's heard right has a line in the chain, but isn't on the card twice" {
  set_time_limit(5m)
  tab = start_and_play_to(:goat_through_hatters_cross)
  wait_for(tab, "Truth restored")
  expect tab.texts(css(".words")) == ["goat → coat → cat → hat → bat → boat → goat"]
  expect buttons_on_card(tab) == ["Play again", "Gossip", "Streets", "Next street"]
  lines = chain(tab)
  expect lines.size == 8 and lines[4] == "Tabby Tse: hat, heard right"
}

test "the last street's card leads back to the first that has had no parade" {
  set_time_limit(5m)
  tab = start_and_play_to(:goat_through_mayors_mile)
  wait_for(tab, "Truth restored")
  expect buttons_on_card(tab) == ["Play again", "Gossip", "Streets", "Back to Lather Lane"]
  expect tab.is_focused("Back to Lather Lane")
  tab.press("enter")
  expect tab.texts(css("h1")) == ["1. Lather Lane"]
  expect caption(tab) == ["You are a goat.", lather_lane.motto]
}

test "once every other street has had the goat, the last one's card leads nowhere else" {
  set_time_limit(5m)
  (leg, heading, replay, offer_on_title) = each(
    (
      Leg.toast_through_mayors_mile,
      "Not quite the truth",
      "Try for the goat",
      "On to The Mayor's Mile",
    ),
    (Leg.goat_through_mayors_mile, "Truth restored in every street", "Play again", "Slip out"),
  )

  tab = start_street(mayors_mile, 390, 600)
  store_goats(tab, levels[..levels.size - 1])
  play_to(tab, leg)
  wait_for(tab, heading)
  expect buttons_on_card(tab) == [replay, "Gossip", "Streets"]
  tab.reload()
  expect buttons_on_card(tab) == [offer_on_title, "Streets"]
}
