// Tapping buttons while other fingers are down.
import random
import test_tabs { BrowserTab, css, wait }
import ./player {
  chain, open_on_phone, play_to, start_on_phone, start_street, street_button, wait_for,
}
import ./rules/oast_levels { paper_screen_court }
import ./rules/oat_levels { lather_lane, two_basin_row }

with test_tabs

const thumb = 1
const forefinger = 2

fn land(tab: BrowserTab, target: Str, finger: Int) {
  box = tab.bounding_box(target)
  tab.finger_down(target, box.width / 2.0, box.height / 2.0, finger: finger)
}

fn tap(tab: BrowserTab, target: Str) {
  land(tab, target, forefinger)
  tab.finger_up(finger: forefinger)
}

// A coat in Tall Osric's chair, with three lines in its chain.
fn start_after_osric() -> BrowserTab {
  tab = start_street(lather_lane, 844, 390, has_touch: true)
  play_to(tab, :coat_at_osric)
  wait(1500ms)
  tab
}

test "with a thumb on an arrow, the gossip opens and closes, and Mute leaves the arrow held" {
  set_time_limit(120s)
  tab = start_on_phone(844, 390)
  land(tab, "Right", thumb)
  tap(tab, "Gossip")
  expect tab.is_visible("The gossip")
  tap(tab, "Close")
  expect tab.count(css("dialog")) == 0 and tab.count(css(".held")) == 0
  before = tab.screen()
  tab.finger_up(finger: thumb)
  wait(500ms)
  expect tab.screen() == before and tab.count(css(".held")) == 0

  land(tab, "Right", thumb)
  tap(tab, "Mute")
  expect tab.is_visible("Unmute") and tab.name_of(css(".held")) == "Right"
}

test "a tap on Take back takes back one whisper, and sliding off Start over does nothing" {
  set_time_limit(5m)
  tab = start_after_osric()
  if each(true, false) { land(tab, "Left", thumb) }
  tap(tab, "Take back")
  land(tab, "Start over", forefinger)
  tab.finger_move("Start over", 20.0, 120.0, finger: forefinger)
  tab.finger_up(finger: forefinger)
  expect tab.is_visible("You are a boat.")
  expect chain(tab) == ["The start: goat", "Old Wen: goat → boat"]
}

// Taps each of these in turn, and after each reads the headings and who you are.
fn tour(tab: BrowserTab, steps: [(Str, Str)]) {
  for (button, outcome) in steps {
    tap(tab, button)
    expect tab.texts(css("h1, h2, .advice strong")).join(" ") == outcome
  }
}

fn arrive_as_ghost(tab: BrowserTab) {
  play_to(tab, :ghost_through_paper_screen_court)
  tab.key_up("left")
  wait_for(tab, "Next street")
}

// The counts make this fail for a new button, until it has been added to the tour.
test "every button of the title, the bar, both sheets and the card takes a tap with a thumb down" {
  set_time_limit(5m)
  tab = open_on_phone(320, 568)
  tab.set_reduced_motion(true)
  tab.finger_down(css(".stage"), 20.0, 20.0, finger: thumb)
  expect tab.count(css("button")) == 2
  tour(tab, [("Streets", "The Mayor Has a Goat The barbers' quarter")])
  expect tab.count(css("dialog button:not(.street)")) == 1
  tour(tab, [("Close", "The Mayor Has a Goat"), ("Slip out", "1. Lather Lane You are a goat.")])

  // This thumb stays down to the end, though its arrow goes when the parade begins.
  tab.finger_up(finger: thumb)
  land(tab, "Right", thumb)
  expect tab.count(css("button:not(.pad button)")) == 8
  tour(tab, [
    ("Look ahead", "1. Lather Lane Looking ahead."),
    ("Show me", "1. Lather Lane Here's one true way."),
    ("Take back", "1. Lather Lane You are a goat."),
    ("Last chair", "1. Lather Lane You are a goat."),
  ])

  expect tab.is_visible("Dropped! Back to the start.")
  tour(tab, [("Start over", "1. Lather Lane You are a goat.")])
  expect not tab.is_visible("Dropped! Back to the start.")
  tap(tab, "Mute")
  expect tab.is_visible("Unmute")
  tour(tab, [("Streets", "1. Lather Lane You are a goat. The barbers' quarter")])
  tab.focus(street_button(paper_screen_court))
  tour(tab, [(street_button(paper_screen_court), "7. Paper Screen Court You are a goat.")])

  arrive_as_ghost(tab)
  expect tab.count(css("button")) == 4
  tour(tab, [
    ("Streets", "Not quite the truth The barbers' quarter"),
    ("Close", "Not quite the truth"),
    ("Gossip", "Not quite the truth The gossip"),
    ("Close", "Not quite the truth"),
    ("Try for the goat", "7. Paper Screen Court You are a goat."),
    ("Gossip", "7. Paper Screen Court You are a goat. The gossip"),
  ])

  expect tab.count(css("dialog button")) == 2
  tour(tab, [("The start: goat", "7. Paper Screen Court You are a goat.")])
  arrive_as_ghost(tab)
  tour(tab, [("Next street", "8. Dead Letter Close You are a goat.")])
}

type Finger = up | on_mute | slid_off_mute | on_arrow | on_street

test "Mute acts once for each finger that taps it, however four fingers come and go" {
  set_time_limit(5m)
  tab = start_on_phone(568, 320)
  var dice = random.new(1), fingers = [Finger.up; 4], is_muted = false
  for _ in 0..120 {
    at = dice.below(4)
    mute = if is_muted { "Unmute" } else { "Mute" }
    if fingers[at] == :up {
      fingers[at] = [Finger.on_mute, :on_mute, :on_arrow, :on_street][dice.below(4)]
      match fingers[at] {
        :on_mute => land(tab, mute, at + 1)
        :on_arrow => land(tab, "Left", at + 1)
        else => land(tab, css(".stage"), at + 1)
      }
    } else if fingers[at] == :on_mute
        and fingers.count(it => it == :on_mute) == 1
        and dice.below(3) == 0 {
      fingers[at] = :slid_off_mute
      tab.finger_move(mute, 20.0, 120.0, finger: at + 1)
      if dice.below(2) == 0 { tab.finger_move(mute, 20.0, 20.0, finger: at + 1) }
    } else {
      if fingers[at] == :on_mute { is_muted = not is_muted }
      fingers[at] = :up
      tab.finger_up(finger: at + 1)
    }

    expect tab.is_visible("Unmute") == is_muted
    expect (tab.count(css(".held")) == 1) == fingers.has(:on_arrow)
  }
}

test "a finger that scrolls, or slides a little way off, presses nothing" {
  set_time_limit(120s)
  has_thumb = each(true, false)
  tab = start_on_phone(844, 390)
  if has_thumb { land(tab, "Right", thumb) }
  tab.finger_down("Mute", 3.0, 20.0, finger: forefinger)
  tab.finger_move("Mute", -7.0, 20.0, finger: forefinger)
  tab.finger_up(finger: forefinger)
  expect tab.is_visible("Mute") and tab.count(css("dialog")) == 0

  // The finger never leaves this button, which is tall.
  tap(tab, "Streets")
  second = street_button(two_basin_row)
  tab.finger_down(second, 30.0, 80.0, finger: forefinger)
  tab.finger_move(second, 30.0, 20.0, finger: forefinger)
  tab.finger_up(finger: forefinger)
  expect tab.is_visible("The barbers' quarter")
}

test "a finger that stays still in a pinch presses nothing" {
  tab = start_on_phone(844, 390)
  tab.tap("Streets")
  land(tab, street_button(two_basin_row), thumb)
  land(tab, street_button(lather_lane), forefinger)
  tab.finger_move(street_button(lather_lane), 5.0, 5.0, finger: forefinger)
  tab.finger_up(finger: thumb)
  tab.finger_up(finger: forefinger)
  expect tab.is_visible("The barbers' quarter")
}

test "a finger that has begun to scroll doesn't keep another from a button or an arrow" {
  tab = start_on_phone(844, 390)
  tab.finger_down(css(".stage"), 400.0, 50.0, finger: thumb)
  tab.finger_move(css(".stage"), 400.0, 150.0, finger: thumb)
  tap(tab, "Mute")
  expect tab.is_visible("Unmute")
  land(tab, "Right", forefinger)
  expect tab.count(css(".held")) == 1
  tab.finger_up(finger: forefinger)
  expect tab.count(css(".held")) == 0
}

test "lifting a thumb from an arrow presses nothing that has opened under it" {
  set_time_limit(120s)
  (arrow, key) = (each("Left", "Right", "Leap"), each("g", "escape"))
  tab = start_on_phone(844, 390)
  land(tab, arrow, thumb)
  tab.press(key)
  before = tab.screen()
  tab.finger_up(finger: thumb)
  expect tab.count(css("dialog")) == 1 and tab.screen() == before
}

test "a finger that was on a tool when a sheet covered it presses nothing" {
  tab = start_on_phone(844, 390)
  land(tab, "Mute", thumb)
  tap(tab, "Gossip")
  tab.finger_up(finger: thumb)
  tap(tab, "Close")
  expect tab.is_visible("Mute")
}
