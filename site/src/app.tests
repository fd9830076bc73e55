import test_tabs { BrowserTab, css, open_tab, wait }

with test_tabs

// Whether the stage has black ink at a place, which is given in the painting's units.
fn has_ink_at(tab: BrowserTab, x: F64, y: F64) -> Bool {
  scale = tab.bounding_box(css(".stage")).height / 800.0
  color = tab.color_at(css(".stage"), x * scale, y * scale)
  color.a == 255 and color.r + color.g + color.b < 90
}

test "the goat is painted at the start, and runs to the wall while a key is held" {
  tab = open_tab("/")
  tab.set_frame_rate(10)
  wait(500ms)
  expect has_ink_at(tab, 120.0, 673.0) and not has_ink_at(tab, 480.0, 673.0)
  tab.key_down("right")
  wait(2s)
  expect has_ink_at(tab, 480.0, 673.0) and not has_ink_at(tab, 120.0, 673.0)
}

test "the sign over the first barber is lit for a goat" {
  tab = open_tab("/")
  tab.set_frame_rate(10)
  wait(500ms)

  // The sign's paper is nearly white, and its highlight is yellow.
  scale = tab.bounding_box(css(".stage")).height / 800.0
  color = tab.color_at(css(".stage"), 1192.0 * scale, 201.0 * scale)
  expect color.r > 230 and color.b < 190
}
