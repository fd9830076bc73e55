// Tapping buttons while other fingers are down.
import test_tabs { BrowserTab, css, wait }
import ./player { chain, follow, start_on_phone, start_street }

with test_tabs

const thumb = 1
const forefinger = 2

fn land(tab: BrowserTab, target: Str, finger: Int) {
  box = tab.bounding_box(target)
  tab.finger_down(target, box.width / 2.0, box.height / 2.0, finger: finger)
}

fn tap(tab: BrowserTab, target: Str) {
  land(tab, target, forefinger)
  tab.finger_up(finger: forefinger)
}

// A coat in Tall Osric's chair, with three lines in its chain.
fn start_after_osric() -> BrowserTab {
  tab = start_street(0, 844, 390, has_touch: true)
  follow(tab, 0, "R35 r5 R10 r15 R110 l1 r145 l2")
  wait(1500ms)
  tab
}

test "with a thumb on an arrow, the gossip opens and closes, and Mute leaves the arrow held" {
  set_time_limit(120s)
  tab = start_on_phone(844, 390)
  land(tab, "Right", thumb)
  tap(tab, "Gossip")
  expect tab.is_visible("The gossip")
  tap(tab, "Close")
  expect tab.count(css("dialog")) == 0 and tab.count(css(".held")) == 0
  before = tab.screen()
  tab.finger_up(finger: thumb)
  wait(500ms)
  expect tab.screen() == before and tab.count(css(".held")) == 0

  land(tab, "Right", thumb)
  tap(tab, "Mute")
  expect tab.is_visible("Unmute") and tab.name_of(css(".held")) == "Right"
}

test "a tap on Take back takes back one whisper, and sliding off Start over does nothing" {
  set_time_limit(5m)
  tab = start_after_osric()
  if each(true, false) { land(tab, "Left", thumb) }
  tap(tab, "Take back")
  land(tab, "Start over", forefinger)
  tab.finger_move("Start over", 20.0, 120.0, finger: forefinger)
  tab.finger_up(finger: forefinger)
  expect tab.is_visible("You are a boat.")
  expect chain(tab) == ["The start: goat", "Old Wen: goat → boat"]
}
