// The bar's eight tools: that they fit, and can be told apart.
import test_tabs { css, role, wait }
import ./player { start_game, start_street, usual_windows }
import ./rules/oast_levels { paper_screen_court }
import ./rules/oat_levels { lather_lane }

with test_tabs

test "in any window the longest street name is whole, and the eight tools fit beside or under it" {
  set_time_limit(120s)
  tab = start_street(paper_screen_court, 390, 600, has_touch: each(true, false))
  for (width, height) in usual_windows
      + [(521, 900), (1060, 800), (1210, 800), (1410, 800), (1280, 400)] {
    tab.resize(width, height)
    (bar, tools) = (tab.bounding_box(css(".bar")), tab.bounding_boxes(css(".bar button")))
    expect tools.size == 8 and not tab.overflows_horizontally(css(".bar h1"))
    for tool in tools {
      expect tool.width >= 30.0 and tool.x >= bar.x and tool.x + tool.width <= bar.x + bar.width
    }
  }
}

// That these two look unlike was judged by eye, so look again if either has to change.
test "on the smallest phone, Take back is a curling arrow and Start over is a flag" {
  set_time_limit(120s)
  (width, height) = each((320, 568), (568, 320))
  tab = start_street(lather_lane, width, height, has_touch: true)
  for (tool, first_stroke) in [("Take back", "M9 14 4 9l5-5"), ("Start over", "M4 22V4")] {
    icon = css(".bar [aria-label='{tool}'] path")
    expect tab.attribute(icon, "d") is some(strokes) and strokes.starts_with(first_stroke)
    expect tab.bounding_box(icon).width >= 10.0
  }
}

test "nothing is told only to a mouse that hovers" {
  tab = start_game()
  tab.resize(800, 600)
  for place in reverse 1..=tab.count(css(".bar button")) {
    tab.press("shift+tab")
    wait(1s)
    expect tab.has_text(role(:tooltip), tab.name_of(css(".bar button:nth-of-type({place})")))
  }

  tab.click("Streets")
  expect tab.count(css("[title]")) == 0
}
