// Going back by U, "Take back", a line of the chain, R or "Start over".
import json
import test_tabs { BrowserTab, TestColor, css, wait }
import ./player {
  caption, caption_at_milo, chain, chain_at_milo, chain_on_sheet, colors_across, is_goat_at_start,
  notice, play_to, run_to_first_chair, start_and_play_to, start_game, start_street, street_button,
  wait_for,
}
import ./rules/album { Album, Parade }
import ./rules/oat_levels { lather_lane }
import ./rules/words { Word }

with test_tabs

// A line across the stage, through whatever stands in this row, once the view has come to rest.
fn view_along(tab: BrowserTab, row: Int) -> List<TestColor> {
  wait(4s)
  colors_across(tab, F64(row) + 0.6)
}

test "in Whistlers' Yard, one U keeps the notice and a second clears it, until Sid whispers again" {
  set_time_limit(5m)
  lines: List<Text> = [
    "The start: goat",
    "Humming Hal: goat → note",
    "Cellar Sid: note → boat Goat lost here",
    "Grandfather Ko: boat → note",
  ]

  boat_from_sid: List<Text> = [
    "You are a boat.",
    "Cellar Sid whispers: “the mayor has a boat.”",
    notice,
  ]

  tab = start_and_play_to(:note_at_ko_from_sid)
  wait(1500ms)
  expect chain(tab) == lines
  tab.press("u")
  expect caption(tab) == boat_from_sid
  in_sids_chair = view_along(tab, 13)

  tab.press("u")
  expect caption(tab) == ["You are a note.", "Humming Hal whispers: “the mayor has a note.”"]
  expect chain(tab) == lines[..2]
  play_to(tab, :boat_at_sid, from: :note_at_hal)
  wait(1200ms)
  expect caption(tab) == boat_from_sid[..2]
  wait(200ms)
  expect caption(tab) == boat_from_sid and view_along(tab, 13) == in_sids_chair
}

test "Felix's whisper is taken back before it loses the goat, and Chu still won't listen twice" {
  set_time_limit(5m)
  tab = start_and_play_to(:cat_at_felix)
  hat_from_chu: List<Text> = ["You are a hat.", "Crossroads Chu whispers: “the mayor has a hat.”"]
  always(
    () => not tab.is_visible(notice),
    () => {
      wait(1s)
      expect tab.is_visible("Felix Fong whispers: “the mayor has a cat.”")
      expect chain(tab) == [
        "The start: goat",
        "Doorman Dee: goat → coat",
        "Tabby Tse: coat → cat",
        "Crossroads Chu: cat → hat",
      ]

      tab.press("u")
      wait(2s)
      expect caption(tab) == hat_from_chu
      tab.press("r")
      wait(2s)
      expect caption(tab) == hat_from_chu
      play_to(tab, :bat_at_chu, from: :hat_at_chu)
      wait_for(tab, "Crossroads Chu whispers: “the mayor has a bat.”")
    },
  )
}

test "U does nothing before the first chair" {
  tab = start_street(lather_lane, 390, 600)
  tab.key_down("right")
  wait(300ms)
  tab.key_up("right")
  before = view_along(tab, 13)
  tab.press("u")
  expect view_along(tab, 13) == before and not is_goat_at_start(tab)
}

test "a U that's held takes back one sitting, and one in mid-fall can be run from at once" {
  set_time_limit(5m)
  tab = start_and_play_to(:coat_at_osric)
  wait(1500ms)
  tab.key_down("u")
  for _ in 0..20 {
    wait(100ms)
    tab.key_repeat("u")
  }

  tab.key_up("u")
  expect caption(tab) == ["You are a boat.", "Old Wen whispers: “the mayor has a boat.”"]
  tab.press("r")
  wait(300ms)
  expect tab.is_visible("Dropped! Back to Old Wen's chair.")
  tab.press("u")
  wait(100ms)
  expect caption(tab) == ["You are a goat.", lather_lane.motto] and is_goat_at_start(tab)
  expect chain(tab) == ["The start: goat"]
  tab.key_down("right")
  wait(300ms)
  expect not is_goat_at_start(tab)
}

test "Take back only ends Show me or looking ahead, and U does nothing in the directory" {
  set_time_limit(5m)
  tab = start_and_play_to(:hat_at_milo)
  wait_for(tab, notice)
  for tool in ["Show me", "Look ahead"] {
    for is_by_key in [true, false] {
      tab.click(tool)
      wait(200ms)
      if is_by_key { tab.press("u") } else { tab.click("Take back") }
      expect caption(tab) == caption_at_milo and chain(tab) == chain_at_milo
    }
  }

  tab.press("escape")
  tab.press("u")
  tab.press("escape")
  expect caption(tab) == caption_at_milo
  tab.click("Take back")
  expect tab.is_visible("You are a bat.")
}

test "in Whistlers' Yard, each of Tam's two lines goes back to the word that left him then" {
  set_time_limit(5m)
  (line, phrase) = each((2, "a boat"), (4, "a note"))
  tab = start_and_play_to(:boat_at_sid_again)
  wait_for(tab, notice)
  lines: List<Text> = [
    "The start: goat", "Humming Hal: goat → note", "Twice-Told Tam: note → boat",
    "Cellar Sid: boat → coat", "Twice-Told Tam: coat → note",
    "Cellar Sid: note → boat Goat lost here",
  ]

  expect chain(tab) == lines
  tab.click("Gossip")
  tab.click(lines[line])
  from_tam: List<Text> = ["You are {phrase}.", "Twice-Told Tam whispers: “the mayor has {phrase}.”"]
  expect tab.count(css("dialog")) == 0 and tab.is_focused(css(".stage"))
  expect caption(tab) == from_tam and chain(tab) == lines[..line + 1]

  // A note never stands still.
  if phrase == "a note" { return }
  in_tams_chair = view_along(tab, 5)
  tab.key_down("right")
  wait(400ms)
  tab.key_up("right")
  expect view_along(tab, 5) != in_tams_chair
  tab.press("r")
  expect tab.is_visible("Dropped! Back to Twice-Told Tam's chair.")
  wait(1s)
  expect view_along(tab, 5) == in_tams_chair and caption(tab) == from_tam
}

test "going back from a parade keeps it, and the next card leaves out what was taken back" {
  set_time_limit(5m)
  tab = start_and_play_to(:note_through_lather_lane)
  wait_for(tab, "Not quite the truth")
  tab.key_up("right")
  tab.press("u")
  tab.click("Gossip")
  expect chain_on_sheet(tab) == [
    "The start: goat",
    "Old Wen: goat → boat",
    "Tall Osric: boat → coat",
    "Uncle Bo: coat → note",
  ]

  tab.click("Close")
  expect tab.is_visible("Not quite the truth") and tab.is_focused("Gossip")
  tab.press("g")
  tab.click("Uncle Bo: coat → note")
  tab.click("Streets")
  expect tab.has_text(street_button(lather_lane), "You are here")
  expect tab.count(css("canvas.stamp")) == 1 and tab.name_of(css("canvas.stamp")) == "note"
  tab.click("Close")

  play_to(tab, :goat_through_lather_lane, from: :note_at_bo)
  wait_for(tab, "Truth restored")
  expect tab.texts(css(".words")) == ["goat → boat → coat → note → goat"]
  tab.reload()
  both = [Word.note, :goat].map(it => Parade { street: "Lather Lane", word: it })
  expect tab.stored(:local, "album") == json.encode(Album { parades: both })
  tab.click("Streets")
  expect tab.count(street_button(lather_lane, part: "canvas")) == 2
}

test "R returns to the last chair as the same word, and Start over brings back the goat" {
  tab = start_game()
  run_to_first_chair(tab)
  expect tab.texts(css(".news")) == ["Old Wen whispers: “the mayor has a boat.”"]
  wait(2s)
  tab.key_up("right")
  tab.press("r")
  expect tab.texts(css(".news")) == ["Dropped! Back to Old Wen's chair."]
  wait_for(tab, "Old Wen whispers: “the mayor has a boat.”")
  tab.click("Start over")
  wait(500ms)
  expect tab.is_visible("You are a goat.") and is_goat_at_start(tab)
}
