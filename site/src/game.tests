// Going back, played on the page.
import test_tabs { BrowserTab, TestColor, css, wait }
import ./player { is_goat_at_start, notice, play_route, start_street, wait_for }
import ./rules/route { Route }
import ./rules/town { levels }

with test_tabs

const to_osric = "R35 r5 R10 r15 R110 l1 r145 l2"
const to_milo = "R15 r65 l1 r145 l2 r35 R70 r5 R65 r5 L5"
const to_felix = "r150 l1 r25 R20 r55 N5 L10 l10 R5 L55 l3"

// Each route is from the explorer, and ends as its last whisper begins. No key is left held.
fn follow(tab: BrowserTab, street: Int, route: Str, after: [Int] = []) {
  play_route(tab, Route.parse("{route} n1"), levels[street].street, after: after)
}

fn start_whisper(street: Int, route: Str) -> BrowserTab {
  tab = start_street(street, 390, 600)
  follow(tab, street, route)
  tab
}

fn caption(tab: BrowserTab) -> List<Text> { tab.texts(css(".advice strong, .gossip, .lost")) }

// A line across the stage, through whatever stands in this row, once the view has come to rest.
fn view_along(tab: BrowserTab, row: Int) -> List<TestColor> {
  wait(4s)
  stage = tab.bounding_box(css(".stage"))
  y = stage.height * (F64(row) + 0.6) / 16.0
  List.filled_by(60, step => tab.color_at(css(".stage"), stage.width * F64(step) / 60.0, y))
}

const hat_from_milo: List<Text> = [
  "You are a hat.",
  "Mad Milo whispers: “the mayor has a hat.”",
  notice,
]

test "in Belfry Arcade, one U keeps the notice and a second clears it, until Milo whispers again" {
  set_time_limit(5m)
  tab = start_whisper(4, "{to_milo} N5 L35 l3")
  wait(1500ms)
  tab.press("u")
  expect caption(tab) == hat_from_milo
  in_milos_chair = view_along(tab, 6)

  tab.press("u")
  expect caption(tab) == ["You are a bat.", "Sexton Gao whispers: “the mayor has a bat.”"]
  follow(tab, 4, "r35 R70 r5 R65 r5 L5", after: [0, 1])
  wait(1200ms)
  expect caption(tab) == hat_from_milo[..2]
  wait(200ms)
  expect caption(tab) == hat_from_milo and view_along(tab, 6) == in_milos_chair
}

test "Felix's whisper is taken back before it loses the goat, and Chu still won't listen twice" {
  set_time_limit(5m)
  tab = start_whisper(5, to_felix)
  hat_from_chu: List<Text> = ["You are a hat.", "Crossroads Chu whispers: “the mayor has a hat.”"]
  always(
    () => not tab.is_visible(notice),
    () => {
      wait(1s)
      expect tab.is_visible("Felix Fong whispers: “the mayor has a cat.”")
      tab.press("u")
      wait(2s)
      expect caption(tab) == hat_from_chu
      tab.press("r")
      wait(2s)
      expect caption(tab) == hat_from_chu
      follow(tab, 5, "L14 l10 L50 l4 N5 L50 l5 R5 L10 l3", after: [0, 1, 2])
      wait_for(tab, "Crossroads Chu whispers: “the mayor has a bat.”")
    },
  )
}

test "U does nothing before the first chair" {
  tab = start_street(0, 390, 600)
  tab.key_down("right")
  wait(300ms)
  tab.key_up("right")
  before = view_along(tab, 13)
  tab.press("u")
  expect view_along(tab, 13) == before and not is_goat_at_start(tab)
}

test "a U that's held takes back one sitting, and one in mid-fall can be run from at once" {
  set_time_limit(5m)
  tab = start_whisper(0, to_osric)
  wait(1500ms)
  tab.key_down("u")
  for _ in 0..20 {
    wait(100ms)
    tab.key_repeat("u")
  }

  tab.key_up("u")
  expect caption(tab) == ["You are a boat.", "Old Wen whispers: “the mayor has a boat.”"]
  tab.press("r")
  wait(300ms)
  expect tab.is_visible("Dropped! Back to Old Wen's chair.")
  tab.press("u")
  wait(100ms)
  expect caption(tab) == ["You are a goat.", levels[0].motto] and is_goat_at_start(tab)
  tab.key_down("right")
  wait(300ms)
  expect not is_goat_at_start(tab)
}

test "Take back only ends Show me or looking ahead, and U does nothing in the list of streets" {
  set_time_limit(5m)
  tab = start_whisper(4, to_milo)
  wait_for(tab, notice)
  for tool in ["Show me", "Look ahead"] {
    for is_by_key in [true, false] {
      tab.click(tool)
      wait(200ms)
      if is_by_key { tab.press("u") } else { tab.click("Take back") }
      expect caption(tab) == hat_from_milo
    }
  }

  tab.press("escape")
  tab.press("u")
  tab.press("escape")
  expect caption(tab) == hat_from_milo
  tab.click("Take back")
  expect tab.is_visible("You are a bat.")
}
