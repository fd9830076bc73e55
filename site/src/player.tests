// Helpers that play the page as a person would.
import test_tabs { BrowserTab, TestColor, becomes_true, css, open_blank_tab, open_tab, wait }
import ./reader { Canvas, is_inside }
import ./routes { Leg }
import ./rules/journey { Journey }
import ./rules/level { Level }
import ./rules/motion { Keys }
import ./rules/route { Route }
import ./rules/street { Street }
import ./rules/town { levels }

pub const notice =
  "The goat is out of reach from here. Go on for another parade, or take back a whisper."

pub fn open_game() -> BrowserTab {
  tab = open_tab("/")
  tab.set_frame_rate(10)
  tab
}

pub fn start_game() -> BrowserTab {
  tab = open_game()
  tab.click("Slip out")
  wait(500ms)
  tab
}

pub fn open_on_phone(width: Int, height: Int) -> BrowserTab {
  tab = open_blank_tab()
  tab.add_touch_screen()
  tab.resize(width, height)
  tab.visit("/")
  tab.set_frame_rate(10)
  tab
}

pub fn start_on_phone(width: Int, height: Int) -> BrowserTab {
  tab = open_on_phone(width, height)
  tab.tap("Slip out")
  wait(500ms)
  tab
}

// Whether the stage has black ink at a place, which is given in the painting's units.
pub fn has_ink_at(tab: BrowserTab, x: F64, y: F64) -> Bool {
  scale = tab.bounding_box(css(".stage")).height / 800.0
  color = tab.color_at(css(".stage"), x * scale, y * scale)
  color.a == 255 and color.r + color.g + color.b < 90
}

pub fn is_goat_at_start(tab: BrowserTab) -> Bool { has_ink_at(tab, 120.0, 673.0) }

// The wall is the first thing that stops a goat in Lather Lane.
pub fn is_goat_at_wall(tab: BrowserTab) -> Bool { has_ink_at(tab, 480.0, 673.0) }

// A line across the stage, this many rows of tiles from its top.
pub fn colors_across(tab: BrowserTab, rows_down: F64) -> List<TestColor> {
  stage = tab.bounding_box(css(".stage"))
  y = stage.height * rows_down / 16.0
  List.filled_by(80, step => tab.color_at(css(".stage"), stage.width * F64(step) / 80.0, y))
}

pub fn wait_for(tab: BrowserTab, text: Str) { expect becomes_true(20s, () => tab.is_visible(text)) }

// Takes the goat over the shelf, the wall and the awning of Lather Lane, and leaves → held.
pub fn run_to_first_chair(tab: BrowserTab) {
  tab.key_down("right")
  for (run, leap) in [(100ms, 600ms), (100ms, 600ms), (100ms, 600ms)] {
    wait(run)
    tab.key_down("up")
    wait(leap)
    tab.key_up("up")
  }

  wait_for(tab, "You are a boat.")
}

// Holds → for the whole of Lather Lane.
pub fn run_to_parade(tab: BrowserTab) {
  run_to_first_chair(tab)
  wait_for(tab, "You are a coat.")
  wait_for(tab, "You are a note.")
  wait_for(tab, "Next street")
  tab.key_up("right")
}

// A street's button in the directory, or something inside it.
pub fn street_button(level: Level, part: Str = "") -> Text {
  index = levels.find_where(it => it.name == level.name) else panic("it's in the town")
  css(".street:nth-child({index + 1}) {part}".trim())
}

pub fn chair_of(barber: Str, lane: Street) -> Int {
  lane.chairs.find_where(it => it.barber.name == barber) else panic("he's in this street")
}

pub fn each_level() -> Level { levels[each(0..levels.size)] }

// Opens a street with its decorations standing still, and stops before its first tick.
pub fn start_street(level: Level, width: Int, height: Int, has_touch: Bool = false) -> BrowserTab {
  tab = if has_touch { open_on_phone(width, height) } else { open_game() }
  tab.set_reduced_motion(true)
  tab.resize(width, height)
  tab.click("Streets")
  wait(1s)
  tab.click(street_button(level))
  tab
}

// Plays to the end of a leg, from the start or from the chair that an earlier leg ends in. That
// leaves no key held, unless it ends with the mayor.
pub fn play_to(tab: BrowserTab, leg: Leg, from: Leg? = none, by_touch: Bool = false) {
  lane = leg.level().street
  trip = from?.journey() else Journey(lane)
  play_route(tab, Route.parse("{leg.keys_from(from)} n1"), trip, lane, by_touch)
}

pub fn start_and_play_to(leg: Leg) -> BrowserTab {
  tab = start_street(leg.level(), 390, 600)
  play_to(tab, leg)
  tab
}

pub fn play_true_route(tab: BrowserTab, level: Level) {
  play_route(tab, level.true_route, Journey(level.street), level.street, false)
}

// Changes keys or fingers between just the right two ticks. `trip` is the page's journey so far.
fn play_route(
  tab: BrowserTab,
  take recording: Route,
  take trip: Journey,
  lane: Street,
  by_touch: Bool,
) {
  var held = Keys {}, ticks = 0, elapsed_ms = 0
  while trip.phase != :loose { _ = trip.step(lane, Keys {}) }
  while trip.phase != :arrived and not recording.is_over() {
    if recording.keys() != held {
      elapsed_ms += pass_frames(tab, ms_after_tick(ticks) - elapsed_ms)
      change_keys(tab, held, recording.keys(), by_touch)
      held = recording.keys()
    }

    _ = recording.play(edit trip, lane)
    ticks += 1
  }
}

// A multiple of ten milliseconds that's well clear of this tick and the next.
fn ms_after_tick(tick: Int) -> Int { (tick * 1000 / 60 + 13) / 10 * 10 }

// Passes exactly this time in as few frames as it can, since each is slow to paint.
fn pass_frames(tab: BrowserTab, ms: Int) -> Int {
  var left = ms
  for frame_ms in [10, 20, 50, 100].reversed() {
    if left < frame_ms { continue }
    tab.set_frame_rate(1000 / frame_ms)
    wait(Duration.from_ms(left - left % frame_ms))
    left %= frame_ms
  }

  tab.set_frame_rate(10)
  ms
}

fn change_keys(tab: BrowserTab, from: Keys, to: Keys, by_touch: Bool) {
  for (key, button, finger, was_down, is_down) in [
    ("left", "Left", 1, from.lean == :left, to.lean == :left),
    ("right", "Right", 2, from.lean == :right, to.lean == :right),
    ("up", "Leap", 3, from.is_leaping, to.is_leaping),
  ] {
    if is_down == was_down { continue }
    match (by_touch, is_down) {
      (false, true) => tab.key_down(key)
      (false, false) => tab.key_up(key)
      (true, true) => tab.finger_down(button, 20.0, 20.0, finger: finger)
      (true, false) => tab.finger_up(finger: finger)
    }
  }
}

pub fn caption(tab: BrowserTab) -> List<Text> { tab.texts(css(".advice strong, .news, .notice")) }

pub fn chain_on_sheet(tab: BrowserTab) -> List<Text> { tab.texts(css(".chain button")) }

// Opens the gossip, reads its chain and closes it again.
pub fn chain(tab: BrowserTab) -> List<Text> {
  tab.press("g")
  lines = chain_on_sheet(tab)
  tab.click("Close")
  lines
}

// The caption and the chain once `hat_at_milo` has lost the goat.
pub const caption_at_milo: List<Text> = [
  "You are a hat.",
  "Mad Milo whispers: “the mayor has a hat.”",
  notice,
]

pub const chain_at_milo: List<Text> = [
  "The start: goat",
  "Captain Suds: goat → boat",
  "Sexton Gao: boat → bat",
  "Mad Milo: bat → hat Goat lost here",
]

pub fn open_map(tab: BrowserTab) -> Canvas {
  tab.press("g")
  wait(200ms)
  Canvas(tab, css(".strip > canvas"), 800.0)
}

// The map marks where you are, as a share of the street's length and height.
pub fn mark_on_map(tab: BrowserTab) -> Text {
  tab.attribute(css(".me"), "style") else panic("you're on the map")
}

pub fn is_mark_in_view(tab: BrowserTab) -> Bool {
  is_inside(tab.bounding_box(css(".me")), tab.bounding_box(css(".map")))
}

pub const usual_windows: List<(Int, Int)> = [
  (320, 568), (360, 640), (390, 800), (768, 1024), (568, 320), (667, 375), (844, 390), (1024, 768),
  (1280, 800),
]

pub fn marked_streets(tab: BrowserTab) -> List<Text> {
  levels.filter(it => tab.has_text(street_button(it), "You are here")).map(it => it.name)
}
