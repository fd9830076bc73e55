// Reads the barbers' signs off the canvas, as a player would.
import test_tabs { BrowserTab, css, wait }
import ./paint/lettering { first_touches, width_of }
import ./player {
  caption, chain, chair_of, each_level, has_ink_at, play_to, start_and_play_to, start_game,
  start_street, wait_for,
}
import ./reader { Canvas, Place, color_at, name_width, place_of, read_figure, read_name, within }
import ./rules/at_levels { hatters_cross }
import ./rules/oast_levels { dead_letter_close }
import ./rules/oat_levels { lather_lane }
import ./rules/street { Chair, Street }
import ./rules/words { Word }

with test_tabs

data Line { told: List<Word>, heard: List<Word>, figure: Word?, is_lit: Bool }

// The barbers who are under a low ceiling have their signs on the wall above it.
table height_of_sign(name: Str) -> F64 {
  "Gatekeeper Fu" or "Twice-Told Tam" or "Grandfather Ko" or "Doorman Dee" => 116.0
  "Mad Milo"       => 166.0
  "Crossroads Chu" => 216.0
  else             => 112.0
}

// `scrolled` is how far the view is along the street.
fn place_of_sign(lane: Street, index: Int, scrolled: F64) -> Place {
  chair = lane.chairs[index]
  Place {
    x: place_of(chair.spot).x - scrolled,
    y: place_of(chair.spot).y - height_of_sign(chair.barber.name),
    size: 1,
    turn: F64(index + 1).sin_full_range() * 0.012,
  }
}

// Reads upward until there's no more writing.
fn read_sign(stage: Canvas, lane: Street, index: Int, scrolled: F64) -> List<Line> {
  sign = place_of_sign(lane, index, scrolled)
  var lines = List<Line>()
  loop {
    line = within(sign, 0, -16.0 - 44.0 * F64(lines.size))
    heard = read_name(stage, within(line, 21, 0, size: 0.44))
    if heard.is_empty() { return lines.reversed() }
    lines.push(Line {
      told: read_name(stage, within(line, -74, -3, size: 0.3)),
      heard,
      figure: read_figure(stage, within(line, 84, 7, size: 0.35)),
      is_lit: color_at(stage, line, -36, -22).b < 190,
    })
  }
}

// The names of the street's barbers that fit what's written over this one's sign.
fn read_name_board(stage: Canvas, lane: Street, index: Int, scrolled: F64) -> List<Text> {
  sign = place_of_sign(lane, index, scrolled)
  y = sign.y - 44.0 * F64(lane.chairs[index].barber.sign_lines.size) - 15.0
  lane.chairs.map(it => it.barber.name).filter(name => {
    board = Place { x: sign.x + 1.0, y, size: min(0.36, 196.0 / width_of(name)) }
    first_touches(name).all(((across, down)) => color_at(stage, board, across, down).g > 190)
  })
}

// The glass is pale blue. Honest Pim's shop is turned about, to fit his shelf.
fn has_mirror(stage: Canvas, chair: Chair, scrolled: F64) -> Bool {
  floor = Place { x: place_of(chair.spot).x - scrolled, y: place_of(chair.spot).y, size: 1 }
  glass = color_at(stage, floor, if chair.barber.name == "Honest Pim" { 122.0 } else { -72.0 }, -78)
  glass.b > 220 and glass.b > glass.r + 30
}

test "each barber has a mirror, his name, and a sign that shows what he does with each word" {
  set_time_limit(5m)
  level = each_level()
  lane = level.street
  tab = start_street(level, 1500, 1300)
  wait(500ms)
  tab.press("l")
  stage = Canvas.of_stage(tab)
  last_view = F64(lane.column_count) * 50.0 - stage.width
  var scrolled = 0.0
  for index in List.filled_by(lane.chairs.size, it => it).sorted_by(it => lane.chairs[it].spot.x) {
    chair = lane.chairs[index]
    while scrolled + stage.width < place_of(chair.spot).x + 130.0 {
      expect scrolled < last_view
      tab.key_down("right")
      wait(500ms)
      tab.key_up("right")
      scrolled = min(scrolled + 550.0, last_view)
    }

    expected = chair.barber.sign_lines.map(it => {
      heard = chair.barber.hear(it.told)
      Line { told: [it.told], heard: [heard], figure: heard, is_lit: it.told == :goat }
    })

    expect read_sign(stage, lane, index, scrolled) == expected
    expect read_name_board(stage, lane, index, scrolled) == [chair.barber.name]
    expect has_mirror(stage, chair, scrolled)
  }
}

test "a line is lit for the word that you are now, over any barber who would listen" {
  set_time_limit(120s)
  lane = dead_letter_close.street
  tab = start_street(dead_letter_close, 1800, 1300)
  tab.key_down("right")
  wait_for(tab, "You are a ghost.")
  tab.key_up("right")
  stage = Canvas.of_stage(tab)

  // Candle Kwan's line stays lit while he whispers, and Postmaster Ip's is for a ghost.
  chairs = ["Candle Kwan", "Postmaster Ip"].map(it => chair_of(it, lane))
  expect chairs.map(index => read_sign(stage, lane, index, 0.0)[0].is_lit) == [true, true]
  wait(2s)
  expect chairs.map(index => read_sign(stage, lane, index, 0.0)[0].is_lit) == [false, true]
}

// The tests above tell only lit from unlit and dark from pale, with the signs hanging still.
test "while a sign sways, its lit line is yellow and what's heard is in black ink" {
  tab = start_game()
  lane = lather_lane.street
  sign = Place { ..place_of_sign(lane, chair_of("Old Wen", lane), 0.0), turn: 0.0 }
  line = within(sign, 0, -16)
  highlight = color_at(Canvas.of_stage(tab), line, -33, -21)
  expect highlight.r > 230 and highlight.b < 190
  stem_of_b = within(within(line, 21, 0, size: 0.44), 6.0 - name_width(:boat) / 2.0, -57)
  expect has_ink_at(tab, stem_of_b.x, stem_of_b.y)
}

test "a highlight stays off its sign's rod and off what's beyond it" {
  set_time_limit(120s)
  tab = start_street(dead_letter_close, 1800, 1300)
  wait(200ms)
  stage = Canvas.of_stage(tab)
  lane = dead_letter_close.street
  sign = place_of_sign(lane, chair_of("Candle Kwan", lane), 0.0)
  rod = color_at(stage, sign, -112, -26)
  expect color_at(stage, sign, 60, -38).b < 190
  for y in [-36.0, -33.0, -30.0, -27.0, -24.0, -21.0, -18.0] {
    expect color_at(stage, sign, 112, y) == rod
  }
}

// What Tabby Tse's sign and Crossroads Chu's say, first in the street and then on the map. It
// leaves by the latest line, since a recorded route has to begin on a whole tick.
fn signs_of_tabby_and_chu(tab: BrowserTab) -> List<Text> {
  tab.press("l")
  tab.key_down("left")
  wait(2s)
  tab.key_up("left")
  tab.resize(2400, 1200)
  wait(200ms)
  stage = Canvas.of_stage(tab)
  (lane, barbers) = (hatters_cross.street, ["Tabby Tse", "Crossroads Chu"])
  painted = barbers.map(
    barber => read_sign(stage, lane, chair_of(barber, lane), 0.0)
      .map(line => {
        expect line.told.size == 1 and line.heard.size == 1 and line.figure == line.heard[0]
        "{line.told[0].name} → {line.heard[0].name}{if line.is_lit { " (lit)" } else { "" }}"
      })
      .join(" ")
  )

  tab.resize(390, 600)
  tab.press("g")
  mapped = barbers.flat_map(it => tab.texts(css(".strip li", showing: it)))
  tab.click(css(".chain li:last-child button"))
  painted + mapped
}

test "Tabby Tse's sign tells a hat that he'll stop it, and that's the way to the goat" {
  set_time_limit(5m)
  tab = start_and_play_to(:hat_at_chu)
  wait(1500ms)
  expect caption(tab) == ["You are a hat.", "Crossroads Chu whispers: “the mayor has a hat.”"]
  expect signs_of_tabby_and_chu(tab) == [
    "coat → cat hat → hat (lit)",
    "cat → hat hat → bat",
    "Tabby Tse coat → cat hat → hat (lit)",
    "Crossroads Chu cat → hat hat → bat",
  ]

  play_to(tab, :hat_at_tabby, from: :hat_at_chu)
  wait(1500ms)
  expect caption(tab) == ["You are a hat.", "Tabby Tse hears it right: “the mayor has a hat.”"]
  expect chain(tab) == [
    "The start: goat", "Doorman Dee: goat → coat", "Tabby Tse: coat → cat",
    "Crossroads Chu: cat → hat", "Tabby Tse: hat, heard right",
  ]

  expect signs_of_tabby_and_chu(tab) == [
    "coat → cat hat → hat",
    "cat → hat hat → bat (lit)",
    "Tabby Tse coat → cat hat → hat",
    "Crossroads Chu cat → hat hat → bat (lit)",
  ]

  play_to(tab, :goat_through_hatters_cross, from: :hat_at_tabby)
  wait_for(tab, "Truth restored")
}
