// Plays the page to each of the ten parades, with the keyboard.
import json
import test_tabs { css, wait }
import ./paint/lettering { width_of }
import ./player { play_to, start_street, street_button, wait_for }
import ./reader { Canvas, Place, name_width, read_figure, read_name, within }
import ./routes { Leg }
import ./rules/album { Album, Parade }
import ./rules/route { Route }
import ./rules/words { Word }

with test_tabs

// Between them, these use every street.
table leg_to_arrive_as(word: Word) -> Leg {
  :goat  => :goat_through_whistlers_yard
  :boat  => :boat_through_dead_letter_close
  :coat  => :coat_through_two_basin_row
  :note  => :note_through_lather_lane
  :cat   => :cat_through_hatters_cross
  :hat   => :hat_through_striped_pole_alley
  :bat   => :bat_through_belfry_arcade
  :ghost => :ghost_through_paper_screen_court
  :toast => :toast_through_mayors_mile
  :post  => :post_through_dead_letter_close
}

// How far above the road a guest is, when the parade stands still.
table height_of(word: Word) -> F64 {
  :boat           => 26.0
  :coat or :ghost => 32.3
  :note           => 21.0
  :hat            => 6.1
  :bat            => 79.3
  else            => 0.0
}

fn last_word_of_banner(stage: Canvas, word: Word) -> Place {
  length = width_of(word.rumor())
  size = min(1.15, stage.width / (length + 130.0))
  banner = Place { x: stage.width / 2.0, y: 205, size, turn: 0.0067 }
  within(banner, (length - name_width(word)) / 2.0, -35)
}

test "the mayor leads each word's own figure, and the album gains just that parade" {
  set_time_limit(5m)
  word = each(Word.all)
  leg = leg_to_arrive_as(word)
  level = leg.level()
  expect Route.parse(leg.keys_from(none)).ending(level.street) == word

  tab = start_street(level, 520, 440)
  play_to(tab, leg)
  wait_for(tab, if word == :goat { "Truth restored" } else { "Not quite the truth" })

  // The canvas takes a frame to fill the room that the bars had.
  wait(200ms)
  stage = Canvas.of_stage(tab)
  guest = Place { x: stage.width / 2.0 - 60.0, y: 530.0 - height_of(word), size: 2.1 }
  expect read_figure(stage, guest) == word
  expect read_name(stage, last_word_of_banner(stage, word)) == [word]
  expect tab.name_of(css(".stage")) == "The mayor leads {word.phrase} through the parade"

  parades: List<Parade> = [Parade { street: level.name, word }]
  expect tab.stored(:local, "album") == json.encode(Album { parades })
  tab.click("Streets")
  wait(1s)
  stamp = Canvas(tab, street_button(level, part: "canvas"), 120.0, border: 1.0)
  expect tab.count(css("canvas.stamp")) == 1
  expect read_figure(stamp, Place { x: 58, y: 102, size: 0.8 }) == word
}
