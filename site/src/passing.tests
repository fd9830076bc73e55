// Going past a barber whose sign doesn't list your word, played on the page.
import test_tabs { BrowserTab, css, wait }
import ./player {
  caption, caption_at_milo, chain, chain_at_milo, chair_of, mark_on_map, play_to, start_and_play_to,
  start_street, wait_for,
}
import ./routes { Leg }
import ./rules/journey { Journey, is_caught_by }
import ./rules/oat_levels { two_basin_row }
import ./rules/route { Route }

with test_tabs

// Plays a route that has to go into this barber's chair after its last whisper.
fn start_past(barber: Str, leg: Leg) -> BrowserTab {
  lane = leg.level().street
  chair = lane.chairs[chair_of(barber, lane)]
  var trip = Journey(lane), recording = Route.parse(leg.keys_from(none)), was_in_chair = false
  while not recording.is_over() and trip.phase != :arrived {
    _ = recording.play(edit trip, lane)
    was_in_chair = trip.phase == :loose and (was_in_chair or is_caught_by(trip.body, chair.spot))
  }

  expect was_in_chair
  start_and_play_to(leg)
}

// Opens the gossip, reads the map's mark and closes it again.
fn place(tab: BrowserTab) -> Text {
  tab.press("g")
  style = mark_on_map(tab)
  tab.click("Close")
  style
}

test "a ghost that drops through Butter Bao's chair keeps the goat, and R returns it to Mo" {
  set_time_limit(5m)
  tab = start_past("Butter Bao", :ghost_past_bao)
  wait(1500ms)
  expect caption(tab) == ["You are a ghost.", "Midnight Mo whispers: “the mayor has a ghost.”"]
  lines = chain(tab)
  expect lines.size == 10 and lines[9] == "Midnight Mo: toast → ghost"
  expect not lines.any(line => line.contains("Goat lost here"))

  tab.press("r")
  expect caption(tab) == ["You are a ghost.", "Dropped! Back to Midnight Mo's chair."]
  wait(1s)
  play_to(tab, :goat_through_mayors_mile, from: :ghost_at_mo)
  wait_for(tab, "Truth restored")
  expect chain(tab) == lines + ["Last Word Lao: ghost → goat"]
}

const note_from_fu: List<Text> = [
  "You are a note.",
  "Gatekeeper Fu whispers: “the mayor has a note.”",
]

test "a note goes through Dry Dock Dan's chair to the mayor, and its gossip leaves Dan out" {
  set_time_limit(5m)
  tab = start_past("Dry Dock Dan", :note_past_dan)
  wait(1500ms)
  expect caption(tab) == note_from_fu
  tab.key_down("right")
  wait_for(tab, "Not quite the truth")
  tab.key_up("right")
  expect tab.texts(css(".words")) == ["goat → boat → note"]
  expect chain(tab) == ["The start: goat", "Soapy Lun: goat → boat", "Gatekeeper Fu: boat → note"]
}

test "R just past Dry Dock Dan returns a note to Gatekeeper Fu's chair" {
  set_time_limit(5m)
  tab = start_past("Dry Dock Dan", :note_past_dan)
  tab.press("r")
  expect caption(tab) == ["You are a note.", "Dropped! Back to Gatekeeper Fu's chair."]
  wait(1s)

  // Fu's chair is 32.5 tiles along a street of 72.
  expect caption(tab) == note_from_fu and place(tab).contains("left: 45.1")
}

test "a coat can stand in Soapy Lun's chair, which leaves nothing to take back" {
  set_time_limit(5m)
  tab = start_past("Soapy Lun", :coat_past_lun)
  coat_from_joe: List<Text> = ["You are a coat.", "Attic Joe whispers: “the mayor has a coat.”"]
  always(() => caption(tab) == coat_from_joe, () => wait(4s))

  // Lun's chair is 11.5 tiles along.
  expect place(tab).contains("left: 15.9")
  expect chain(tab) == ["The start: goat", "Attic Joe: goat → coat"]
  tab.press("u")
  expect caption(tab) == ["You are a goat.", two_basin_row.motto]
  expect place(tab) == place(start_street(two_basin_row, 390, 600))
  tab.key_down("right")
  wait_for(tab, "Soapy Lun whispers: “the mayor has a boat.”")
}

test "a hat keeps its notice through Rainspout Ren's chair, and one U lets him catch the bat" {
  set_time_limit(5m)
  tab = start_past("Rainspout Ren", :hat_past_ren)
  wait(1500ms)
  expect caption(tab) == caption_at_milo
  expect chain(tab) == chain_at_milo

  tab.press("u")
  expect caption(tab) == ["You are a bat.", "Sexton Gao whispers: “the mayor has a bat.”"]
  play_to(tab, :boat_at_ren, from: :bat_at_gao)
  wait(1500ms)
  expect caption(tab) == ["You are a boat.", "Rainspout Ren whispers: “the mayor has a boat.”"]
}

test "a coat that glides back through Cousin Oleg's chair and falls can still bring the goat" {
  set_time_limit(5m)
  tab = start_past("Cousin Oleg", :coat_past_oleg)
  wait(1500ms)
  expect caption(tab) == ["You are a coat.", "Lofty Lim whispers: “the mayor has a coat.”"]
  lines = chain(tab)
  expect lines.size == 6 and lines[5] == "Lofty Lim: cat → coat"

  tab.key_down("left")
  wait_for(tab, "Dropped! Back to Lofty Lim's chair.")
  tab.key_up("left")
  wait(1s)
  expect caption(tab) == ["You are a coat.", "Lofty Lim whispers: “the mayor has a coat.”"]
  play_to(tab, :goat_through_striped_pole_alley, from: :coat_at_lim)
  wait_for(tab, "Truth restored")
  expect chain(tab) == lines + ["Plain Pieter: coat → goat"]
}
