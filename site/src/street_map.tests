import test_tabs { BoundingBox, BrowserTab, becomes_true, css, role, wait }
import ./player {
  chain_on_sheet, each_level, is_mark_in_view, mark_on_map, notice, open_map, play_to,
  start_and_play_to, start_street, wait_for,
}
import ./reader { Canvas, Place, box_of_window, color_at, is_inside, place_of, read_figure }
import ./rules/at_levels { belfry_arcade }
import ./rules/oast_levels { mayors_mile }
import ./rules/oat_levels { two_basin_row, whistlers_yard }
import ./rules/street { Spot, Street, Tile }

with test_tabs

fn figure_at(map: Canvas, spot: Spot) -> Word? {
  read_figure(map, Place { x: place_of(spot).x, y: place_of(spot).y + 2.0, size: 0.56 })
}

test "the map of Two Basin Row has each name and sign, lit for a goat, and warns of nothing" {
  tab = start_street(two_basin_row, 1280, 800)
  _ = open_map(tab)
  expect chain_on_sheet(tab) == ["The start: goat"]
  expect tab.texts(css(".strip li")) == [
    "Soapy Lun goat → boat (lit)", "Attic Joe goat → coat (lit)",
    "Gatekeeper Fu boat → note coat → boat", "Little Anselm note → coat",
    "Dry Dock Dan boat → goat", "The mayor",
  ]

  expect tab.texts(css(".lit")) == ["goat → boat (lit)", "goat → coat (lit)"]
  expect not tab.has_text(role(:dialog), "lost")
}

test "the map shows your own hat in Milo's chair, and not the boat that you were being shown" {
  set_time_limit(5m)
  tab = start_and_play_to(:hat_at_milo)

  // Milo's line stays lit while he whispers, as it does in the street.
  _ = open_map(tab)
  expect tab.texts(css("li:has(.lit) strong")) == ["Mad Milo"]
  tab.press("g")
  wait_for(tab, notice)
  tab.click("Show me")
  wait_for(tab, "Rainspout Ren whispers: “the mayor has a boat.”")
  wait(1500ms)
  map = open_map(tab)
  expect figure_at(map, belfry_arcade.street.chairs[2].spot) == Word.hat
  expect tab.count(css(".lit")) == 0 and is_mark_in_view(tab)
}

// How many of some points across a tile aren't sky.
fn paint_in(map: Canvas, spot: Spot) -> Int {
  points = [(0.0, -46.0), (0.0, -25.0), (0.0, -15.0), (-12.0, -25.0), (12.0, -25.0)]
  sky = color_at(map, Place { x: 25, y: 25, size: 1 }, 0, 0)
  points.count(((x, y)) => color_at(map, place_of(spot), x, y) != sky)
}

fn last_spot_of(tile: Tile, lane: Street) -> Spot? {
  for column in reverse 0..lane.column_count {
    for row in 0..row_count {
      if lane.tile(column, row) == tile { return Spot.in_cell(column, row) }
    }
  }

  none
}

test "each street's map has every kind of tile, and a whole label by each chair, on any screen" {
  set_time_limit(120s)
  level = each_level()
  lane = level.street
  tab = start_street(level, 568, 320)
  map = open_map(tab)
  expect figure_at(map, lane.start) == Word.goat and is_mark_in_view(tab)
  for tile in Tile.all {
    if last_spot_of(tile, lane) is some(spot) {
      expect (paint_in(map, spot) == 0) == (tile == :air)
    }
  }

  seats = lane.chairs.map(it => (it.barber.name[..], it.spot)) + [("The mayor", lane.mayors_chair)]
  for spot in seats.map(it => it.1) + lane.letterboxes.map(it => it.spot) {
    expect paint_in(map, spot) > 0
  }

  for (width, height) in [(320, 568), (568, 320), (844, 390), (768, 1024), (1920, 1080)] {
    tab.resize(width, height)
    window_box = box_of_window(width, height)
    (frame, painting) = (tab.bounding_box(css(".map")), tab.bounding_box(css(".strip > canvas")))
    (names, boxes) = (tab.texts(css(".strip strong")), tab.bounding_boxes(css(".strip li")))
    expect is_inside(frame, window_box) and is_inside(tab.bounding_box("Close"), window_box)
    expect tab.bounding_boxes(css(".strip p")).all(line => line.height >= 16.0)
    expect names.size == seats.size
    for (name, spot) in seats {
      box = boxes[names.find(name) else panic("everyone has a label")]
      expect box.x < painting.x + place_of(spot).x / map.width * painting.width < box.x + box.width
      expect is_inside(box, BoundingBox { ..frame, x: painting.x, width: painting.width })
      expect boxes.count(other => other.overlaps(box)) == 1 and not box.overlaps(painting)
    }
  }
}

test "the arrow keys scroll the map, but not one that was down already" {
  tab = start_street(mayors_mile, 390, 600)
  tab.key_down("right")
  tab.click("Gossip")
  for _ in 0..10 { tab.key_repeat("right") }
  tab.key_up("right")
  wait(1s)
  expect is_mark_in_view(tab)
  for _ in 0..10 { tab.press("right") }
  expect becomes_true(5s, () => not is_mark_in_view(tab))
}

// The latest line is in view, and every line is whole and large enough to tap.
fn expect_chain_to_fit(tab: BrowserTab, width: Int, height: Int) {
  (lines, list) = (chain_on_sheet(tab), tab.bounding_box(css(".lines")))
  expect is_inside(list, box_of_window(width, height))
  expect is_inside(tab.bounding_box(lines[lines.size - 1]), list)
  for line in lines {
    tab.focus(line)
    box = tab.bounding_box(line)
    expect box.overlaps(list) and box.height >= 36.0 and not tab.overflows_horizontally(line)
  }
}

test "The Mayor's Mile is gone back in and then finished by touch alone, on the smallest phone" {
  set_time_limit(5m)
  (width, height) = each((320, 568), (568, 320))
  tab = start_street(mayors_mile, width, height, has_touch: true)
  play_to(tab, :ghost_past_bao, by_touch: true)
  tab.tap("Gossip")
  wait(200ms)
  lines = chain_on_sheet(tab)
  expect lines.size == 10 and lines[9] == "Midnight Mo: toast → ghost"
  expect tab.count(css(".lines .seal")) == 0 and is_mark_in_view(tab)
  expect tab.count(css(".strip li:not(.seal) strong")) == 10 and tab.count(css(".strip p")) == 12
  expect_chain_to_fit(tab, width, height)

  tab.tap("Midnight Mo: toast → ghost")
  expect tab.is_visible("You are a ghost.") and not tab.is_visible(notice)
  play_to(tab, :goat_through_mayors_mile, from: :ghost_at_mo, by_touch: true)
  wait_for(tab, "Truth restored")
  tab.cancel_touch()
  tab.tap("Gossip")
  expect chain_on_sheet(tab) == lines + ["Last Word Lao: ghost → goat"]
}

test "Whistlers' Yard is lost and then won back by touch alone, on the smallest phone" {
  set_time_limit(5m)
  (width, height) = each((320, 568), (568, 320))
  tab = start_street(whistlers_yard, width, height, has_touch: true)
  play_to(tab, :note_at_ko_from_tam, by_touch: true)
  wait_for(tab, notice)
  tab.tap("Gossip")
  wait(200ms)
  expect chain_on_sheet(tab)[3..] == ["Grandfather Ko: boat → note Goat lost here"]
  expect tab.count(css(".lines .seal")) == 1
  expect_chain_to_fit(tab, width, height)

  tab.tap("Twice-Told Tam: note → boat")
  expect tab.is_visible("You are a boat.") and not tab.is_visible(notice)
  play_to(tab, :goat_through_whistlers_yard, from: :boat_at_tam, by_touch: true)
  wait_for(tab, "Truth restored")
}

test "a street's barbers are painted in robes that can be told apart" {
  set_time_limit(120s)
  level = each_level()
  map = open_map(start_street(level, 1280, 800))
  robes = level.street.chairs.map(it => color_at(map, place_of(it.spot), 62, -24))
  for robe in robes {
    expect robes.count(
      it => (it.r - robe.r).abs() + (it.g - robe.g).abs() + (it.b - robe.b).abs() < 50
    ) == 1
  }
}

test "a leap in Two Basin Row is in the same place after a wait on the gossip, and then goes on" {
  tab = start_street(two_basin_row, 1280, 800)
  wait(200ms)
  _ = open_map(tab)
  on_the_ground = mark_on_map(tab)
  tab.press("g")
  tab.key_down("up")
  wait(200ms)
  _ = open_map(tab)
  in_the_air = mark_on_map(tab)
  wait(2s)
  tab.press("g")
  _ = open_map(tab)
  expect mark_on_map(tab) == in_the_air and in_the_air != on_the_ground
  tab.press("g")
  wait(1s)
  _ = open_map(tab)
  expect mark_on_map(tab) == on_the_ground
}
