import test_tabs { BrowserTab, css }
import ./player {
  open_game, play_true_route, run_to_parade, start_on_phone, start_street, wait_for,
}
import ./rules/oast_levels { mayors_mile }

with test_tabs

// The parade marches on a road that's 530 of the painting's 800 units from its top.
fn is_parade_in_view(tab: BrowserTab) -> Bool {
  stage = tab.bounding_box(css(".stage"))
  road = stage.y + stage.height * 530.0 / 800.0
  stage.y >= 0.0 and road.floor() <= tab.bounding_box(css(".notice")).y
}

test "the card doesn't hide the parade on a small phone" {
  set_time_limit(120s)
  tab = start_on_phone(320, 568)
  run_to_parade(tab)
  expect is_parade_in_view(tab)
}

fn expect_card_to_fit_every_window(tab: BrowserTab) {
  for width in [320, 360, 390, 568, 844, 1280] {
    for height in [320, 390, 560, 570, 664, 800] {
      tab.resize(width, height)
      card = tab.bounding_box(css(".notice"))
      expect is_parade_in_view(tab) and tab.bounding_box(css(".stage")).height >= 150.0
      expect card.x >= 0.0 and card.x + card.width <= F64(width)
      expect card.y + card.height <= F64(height)
    }
  }
}

test "the title's card and its parade both show, in any window" {
  set_time_limit(120s)
  expect_card_to_fit_every_window(open_game())
}

test "so do the parade and the card of the street with the most words" {
  set_time_limit(5m)
  tab = start_street(mayors_mile, 520, 440)
  play_true_route(tab, mayors_mile)
  wait_for(tab, "Truth restored")
  expect_card_to_fit_every_window(tab)
}
