// The gossip's map.
import test_tabs { BoundingBox, becomes_true, css, role, wait }
import ./player {
  chain_on_sheet, chair_of, each_level, is_mark_in_view, notice, open_map, start_and_play_to,
  start_street, wait_for,
}
import ./reader { Canvas, Place, box_of_window, color_at, is_inside, place_of, read_figure }
import ./rules/at_levels { belfry_arcade }
import ./rules/oast_levels { mayors_mile }
import ./rules/oat_levels { two_basin_row }
import ./rules/street { Spot, Street, Tile }

with test_tabs

fn figure_at(map: Canvas, spot: Spot) -> Word? {
  read_figure(map, Place { x: place_of(spot).x, y: place_of(spot).y + 2.0, size: 0.56 })
}

test "the map of Two Basin Row has each name and sign, lit for a goat, and warns of nothing" {
  tab = start_street(two_basin_row, 1280, 800)
  _ = open_map(tab)
  expect chain_on_sheet(tab) == ["The start: goat"]
  expect tab.texts(css(".strip li")) == [
    "Soapy Lun goat → boat (lit)", "Attic Joe goat → coat (lit)",
    "Gatekeeper Fu boat → note coat → boat", "Little Anselm note → coat",
    "Dry Dock Dan boat → goat", "The mayor",
  ]

  expect tab.texts(css(".lit")) == ["goat → boat (lit)", "goat → coat (lit)"]
  expect not tab.has_text(role(:dialog), "lost")
}

test "the map shows your own hat in Milo's chair, and not the boat that you were being shown" {
  set_time_limit(5m)
  tab = start_and_play_to(:hat_at_milo)

  // Milo's line stays lit while he whispers, as it does in the street.
  _ = open_map(tab)
  expect tab.texts(css("li:has(.lit) strong")) == ["Mad Milo"]
  tab.press("g")
  wait_for(tab, notice)
  tab.click("Show me")
  wait_for(tab, "Rainspout Ren whispers: “the mayor has a boat.”")
  wait(1500ms)
  map = open_map(tab)
  lane = belfry_arcade.street
  expect figure_at(map, lane.chairs[chair_of("Mad Milo", lane)].spot) == Word.hat
  expect tab.count(css(".lit")) == 0 and is_mark_in_view(tab)
}

// How many of some points across a tile aren't sky.
fn paint_in(map: Canvas, spot: Spot) -> Int {
  points = [(0.0, -46.0), (0.0, -25.0), (0.0, -15.0), (-12.0, -25.0), (12.0, -25.0)]
  sky = color_at(map, Place { x: 25, y: 25, size: 1 }, 0, 0)
  points.count(((x, y)) => color_at(map, place_of(spot), x, y) != sky)
}

fn last_spot_of(tile: Tile, lane: Street) -> Spot? {
  for column in reverse 0..lane.column_count {
    for row in 0..row_count {
      if lane.tile(column, row) == tile { return Spot.in_cell(column, row) }
    }
  }

  none
}

test "each street's map has every kind of tile, and a whole label by each chair, on any screen" {
  set_time_limit(120s)
  level = each_level()
  lane = level.street
  tab = start_street(level, 568, 320)
  map = open_map(tab)
  expect figure_at(map, lane.start) == Word.goat and is_mark_in_view(tab)
  for tile in Tile.all {
    if last_spot_of(tile, lane) is some(spot) {
      expect (paint_in(map, spot) == 0) == (tile == :air)
    }
  }

  seats = lane.chairs.map(it => (it.barber.name[..], it.spot)) + [("The mayor", lane.mayors_chair)]
  for spot in seats.map(it => it.1) + lane.letterboxes.map(it => it.spot) {
    expect paint_in(map, spot) > 0
  }

  for (width, height) in [(320, 568), (568, 320), (844, 390), (768, 1024), (1920, 1080)] {
    tab.resize(width, height)
    window_box = box_of_window(width, height)
    (frame, painting) = (tab.bounding_box(css(".map")), tab.bounding_box(css(".strip > canvas")))
    (names, boxes) = (tab.texts(css(".strip strong")), tab.bounding_boxes(css(".strip li")))
    expect is_inside(frame, window_box) and is_inside(tab.bounding_box("Close"), window_box)
    expect tab.bounding_boxes(css(".strip p")).all(line => line.height >= 16.0)
    expect names.size == seats.size
    for (name, spot) in seats {
      box = boxes[names.find(name) else panic("everyone has a label")]
      expect box.x < painting.x + place_of(spot).x / map.width * painting.width < box.x + box.width
      expect is_inside(box, BoundingBox { ..frame, x: painting.x, width: painting.width })
      expect boxes.count(other => other.overlaps(box)) == 1 and not box.overlaps(painting)
    }
  }
}

test "the arrow keys scroll the map, but not one that was down already" {
  tab = start_street(mayors_mile, 390, 600)
  tab.key_down("right")
  tab.click("Gossip")
  for _ in 0..10 { tab.key_repeat("right") }
  tab.key_up("right")
  wait(1s)
  expect is_mark_in_view(tab)
  for _ in 0..10 { tab.press("right") }
  expect becomes_true(5s, () => not is_mark_in_view(tab))
}
