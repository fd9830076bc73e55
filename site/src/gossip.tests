// The gossip's sheet and its chain. Its map is in street_map.tests.
import test_tabs { BrowserTab, css, wait }
import ./player {
  caption, caption_at_milo, chain, chain_at_milo, chain_on_sheet, is_goat_at_start, is_mark_in_view,
  notice, play_to, start_and_play_to, start_street, wait_for,
}
import ./reader { box_of_window, is_inside }
import ./rules/oast_levels { mayors_mile }
import ./rules/oat_levels { lather_lane, whistlers_yard }

with test_tabs

test "the gossip is about your own journey while you're being shown, and takes no U" {
  set_time_limit(5m)
  tab = start_and_play_to(:hat_at_milo)
  wait_for(tab, notice)
  tab.click("Show me")
  wait_for(tab, "Rainspout Ren whispers: “the mayor has a boat.”")
  wait(1500ms)
  tab.press("g")

  // This takes the focus all the way round the sheet, and off its end.
  for _ in 0..8 {
    tab.press("u")
    tab.press("tab")
  }

  expect chain_on_sheet(tab) == chain_at_milo
  tab.press("escape")
  expect tab.count(css("dialog")) == 0 and caption(tab) == caption_at_milo

  tab.press("l")
  expect chain(tab) == chain_at_milo and caption(tab) == caption_at_milo
}

test "a line can be picked by keys alone, and picking the start is Start over" {
  set_time_limit(120s)
  tab = start_and_play_to(:coat_at_osric)
  tab.press("g")
  for _ in 0..3 {
    if not tab.is_focused("The start: goat") { tab.press("tab") }
  }

  tab.press(each("enter", "space"))
  wait(200ms)
  expect caption(tab) == ["You are a goat.", lather_lane.motto] and is_goat_at_start(tab)
  tab.key_down("space")
  wait(300ms)
  expect not is_goat_at_start(tab)
}

// The latest line is in view, and every line is whole and large enough to tap.
fn expect_chain_to_fit(tab: BrowserTab, width: Int, height: Int) {
  (lines, list) = (chain_on_sheet(tab), tab.bounding_box(css(".chain")))
  expect is_inside(list, box_of_window(width, height))
  expect is_inside(tab.bounding_box(lines[lines.size - 1]), list)
  for line in lines {
    tab.focus(line)
    box = tab.bounding_box(line)
    expect box.overlaps(list) and box.height >= 36.0 and not tab.overflows_horizontally(line)
  }
}

test "The Mayor's Mile is gone back in and then finished by touch alone, on the smallest phone" {
  set_time_limit(5m)
  (width, height) = each((320, 568), (568, 320))
  tab = start_street(mayors_mile, width, height, has_touch: true)
  play_to(tab, :ghost_past_bao, by_touch: true)
  tab.tap("Gossip")
  wait(200ms)
  lines = chain_on_sheet(tab)
  expect lines.size == 10 and lines[9] == "Midnight Mo: toast → ghost"
  expect tab.count(css(".chain .seal")) == 0 and is_mark_in_view(tab)
  expect tab.count(css(".strip li:not(.seal) strong")) == 10 and tab.count(css(".strip p")) == 12
  expect_chain_to_fit(tab, width, height)

  tab.tap("Midnight Mo: toast → ghost")
  expect tab.is_visible("You are a ghost.") and not tab.is_visible(notice)
  play_to(tab, :goat_through_mayors_mile, from: :ghost_at_mo, by_touch: true)
  wait_for(tab, "Truth restored")
  tab.cancel_touch()
  tab.tap("Gossip")
  expect chain_on_sheet(tab) == lines + ["Last Word Lao: ghost → goat"]
}

test "Whistlers' Yard is lost and then won back by touch alone, on the smallest phone" {
  set_time_limit(5m)
  (width, height) = each((320, 568), (568, 320))
  tab = start_street(whistlers_yard, width, height, has_touch: true)
  play_to(tab, :note_at_ko_from_tam, by_touch: true)
  wait_for(tab, notice)
  tab.tap("Gossip")
  wait(200ms)
  expect chain_on_sheet(tab)[3..] == ["Grandfather Ko: boat → note Goat lost here"]
  expect tab.count(css(".chain .seal")) == 1
  expect_chain_to_fit(tab, width, height)

  tab.tap("Twice-Told Tam: note → boat")
  expect tab.is_visible("You are a boat.") and not tab.is_visible(notice)
  play_to(tab, :goat_through_whistlers_yard, from: :boat_at_tam, by_touch: true)
  wait_for(tab, "Truth restored")
}
