// Plays the page to each of the ten parades, with the keyboard.
import json
import test_tabs { css, wait }
import ./paint/lettering { width_of }
import ./player { play_route, start_street, street_button, wait_for }
import ./reader { Canvas, Place, name_width, read_figure, read_name, within }
import ./rules/album { Album, Parade }
import ./rules/at_levels { belfry_arcade, hatters_cross, striped_pole_alley }
import ./rules/level { Level }
import ./rules/oast_levels { dead_letter_close, mayors_mile, paper_screen_court }
import ./rules/oat_levels { lather_lane, two_basin_row, whistlers_yard }
import ./rules/route { Route }
import ./rules/words { Word }

with test_tabs

// A street and a route from the explorer's `route_for`. Between them, they use every street.
table way_to_arrive_as(word: Word) -> (Level, Str) {
  :goat  => (whistlers_yard, "r130 l15 n35 r100 l34 n30 r40 l26 L25 N20 R10 l5 r15 n15 r130 l10 n25 r155 l4")
  :boat  => (dead_letter_close, "r30 l2 r85 l4 R10 r20 R15 r5 R40 l5 r235 l3")
  :coat  => (two_basin_row, "r70 l2 r195 l10 n10 r155 l50 n15 r165 l1")
  :note  => (lather_lane, "R35 r5 R10 r15 R110 l1 r145 l2 R210 l1 R250 r5")
  :cat   => (hatters_cross, "r40 r110 l1 r25 R20 r55 N5 L10 l10 R5 L55 l3 r20 R225 l1")
  :hat   => (striped_pole_alley, "r30 l2 R120 l1 r25 R135 l3 N5 L10 l10 r5 N5 L55 r5 N5 L55 R10 l5 R5 L45 l10 r30 N5 L40")
  :bat   => (belfry_arcade, "R15 r65 l1 r145 l2 r25 R80 r5 R25 r35 R130 r5 R30 r5 R15 r20 R25 r20 R20 l5")
  :ghost => (paper_screen_court, "r30 l2 R90 r5 R55 r5 R65 r5 R70 r30 R60 r5 R70 r100 R180 l3")
  :toast => (mayors_mile, "r30 l2 R55 L15 N10 R135 r5 R5 r190 l10 R105 r15 l5 N5 L55 R30 r5 N4 r35 R5 r40 R5 r35 R15 r109 l2 r25 R25 l2 r115")
  :post  => (dead_letter_close, "r30 l2 r85 l4 R55 l5 R10 r5 R40 l5 R5 r20 R15 r5 R65 r5 R50 r5 R210 r5")
}

// How far above the road a guest is, when the parade stands still.
table height_of(word: Word) -> F64 {
  :boat           => 26.0
  :coat or :ghost => 32.3
  :note           => 21.0
  :hat            => 6.1
  :bat            => 79.3
  else            => 0.0
}

fn last_word_of_banner(stage: Canvas, word: Word) -> Place {
  length = width_of(word.rumor())
  size = min(1.15, stage.width / (length + 130.0))
  banner = Place { x: stage.width / 2.0, y: 205, size, turn: 0.0067 }
  within(banner, (length - name_width(word)) / 2.0, -35)
}

test "the mayor leads each word's own figure, and the album gains just that parade" {
  set_time_limit(5m)
  word = each(Word.all)
  (level, route) = way_to_arrive_as(word)
  expect Route.parse(route).ending(level.street) == word

  tab = start_street(level, 520, 440)
  play_route(tab, Route.parse(route), level.street)
  wait_for(tab, if word == :goat { "Truth restored" } else { "Not quite the truth" })

  // The canvas takes a frame to fill the room that the bars had.
  wait(200ms)
  stage = Canvas(tab, css(".stage"), 800.0)
  guest = Place { x: stage.width / 2.0 - 60.0, y: 530.0 - height_of(word), size: 2.1 }
  expect read_figure(stage, guest) == word
  expect read_name(stage, last_word_of_banner(stage, word)) == [word]
  expect tab.name_of(css(".stage")) == "The mayor leads {word.phrase} through the parade"

  parades: List<Parade> = [Parade { street: level.name, word }]
  expect tab.stored(:local, "album") == json.encode(Album { parades })
  tab.click("Streets")
  wait(1s)
  stamp = Canvas(tab, street_button(level, part: "canvas"), 120.0, border: 1.0)
  expect tab.count(css("canvas.stamp")) == 1
  expect read_figure(stamp, Place { x: 58, y: 102, size: 0.8 }) == word
}
