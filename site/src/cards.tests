import test_tabs { BrowserTab, css }
import ./player { run_to_parade, start_on_phone }

with test_tabs

// The parade marches on a road that's 530 of the painting's 800 units from its top.
fn is_parade_in_view(tab: BrowserTab) -> Bool {
  stage = tab.bounding_box(css(".stage"))
  road = stage.y + stage.height * 530.0 / 800.0
  stage.y >= 0.0 and road.floor() <= tab.bounding_box(css(".notice")).y
}

test "the card doesn't hide the parade on a small phone" {
  set_time_limit(120s)
  tab = start_on_phone(320, 568)
  run_to_parade(tab)
  expect is_parade_in_view(tab)
}
