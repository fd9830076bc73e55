// One tick of movement. Each word has its gait, and one thing in the street that only it can use.
import ./body { Body }
import ./gait { down_for, gait_of }
import ./street { Letterbox, Street }
import ./words { Word }

pub const ticks_per_second = 60

const longest_grace = 6
const awning_spring = 430
const whistler_spring = 300
const hot_air_lift = 14
const fastest_lift = 140
const climbing_speed = 105
const sliding_speed = 22
const sideways_on_pole = 55
const toast_in_flight = 45
const skim_speed = 185
const longest_skim = 52
const skim_takeoff_ticks = 8

pub table Lean | sign: Int {
  left         | -1
  neither      | 0
  right        | 1
}

pub data Keys { lean: Lean = :neither, is_leaping: Bool = false }

// Something that a body did in a tick, which is worth a sound or a splash of ink.
pub type Feat = leapt | landed | sprang | whistled | posted

// How fast a body is going against its own gravity.
spec fn rise_of(figure: Body, word: Word) -> Int {
  if word == :bat { figure.speed_y } else { -figure.speed_y }
}

spec fn has_footing(figure: Body, word: Word) -> Bool {
  figure.grace_ticks > 0
    or (word == :cat and figure.is_climbing)
    or (word == :hat and figure.skim_ticks > 0)
}

spec fn is_lifted(figure: Body, word: Word, lane: Street) -> Bool {
  match word {
    :goat => figure.stands_on(:awning, lane)
    :coat => figure.touches(:hot_air, lane, 300)
    :note => figure.touches(:whistler, lane, 480)
    :cat => figure.touches(:pole, lane, 0)
    else => false
  }
}

spec fn is_afloat(figure: Body, lane: Street) -> Bool {
  figure.is_standing
    and lane.tile_at(figure.x - 320, figure.y) == :water
    and lane.tile_at(figure.x + 319, figure.y) == :water
}

pub fn advance(edit figure: Body, word: Word, keys: Keys, lane: Street) -> Feat? {
  // Nothing takes a body into a wall, or makes it fast enough to skip one.
  claim if (old figure).is_in_control() { figure.is_in_control() }
  claim if (old figure).is_in_control() and (old figure).is_clear(word, lane) {
    figure.is_clear(word, lane)
  }

  // No key, awning, dryer, whistler or pole ever lifts a boat.
  claim if word == :boat and old figure.speed_y >= 0 {
    figure.speed_y >= 0 and figure.y >= old figure.y
  }

  // No word can borrow another's trick.
  claim if result == some(:sprang) { word == :goat }
  claim if result == some(:whistled) { word == :note }
  claim if result == some(:posted) { word == :post }
  claim if figure.is_climbing and not old figure.is_climbing { word == :cat }
  claim if figure.skim_ticks > max(old figure.skim_ticks, 0) { word == :hat }

  // Nor can it borrow one without reporting it. Only its own leap or trick lifts a word, only a
  // boat stands on water, and only post gets half a tile in a tick, from a letterbox to its twin.
  claim rise_of(figure, word) <= max(rise_of(old figure, word), 0)
    or (has_footing(old figure, word) and rise_of(figure, word) <= gait_of(word).leap)
    or is_lifted(old figure, word, lane)
  claim word is :boat | :bat or not is_afloat(figure, lane)  // A bat may hang just over it.
  claim if (old figure).is_in_control() and (old figure).is_clear(word, lane) {
    (-500 < figure.x - old figure.x < 500 and -500 < figure.y - old figure.y < 500)
      or (word == :post and any box in lane.letterboxes {
        -800 < box.spot.x - old figure.x < 800
          and box.spot.y == old figure.y
          and figure.x == box.twin.x
          and figure.y == box.twin.y
      })
  }

  var feat: Feat? = none
  was_standing = figure.is_standing
  steer(edit figure, word, keys.lean)
  if not keys.is_leaping { figure.is_leap_spent = false }

  if word == :post and wants_leap(figure, keys) and letterbox_beside(figure, lane) is some(box) {
    figure = Body { ..Body.at(box.twin), is_leap_spent: true }
    return :posted
  }

  fall(edit figure, word, keys, lane)
  if word == :cat { climb(edit figure, keys, lane) }
  if figure.grace_ticks > 0 and (word == :note or wants_leap(figure, keys)) and word != :boat {
    leap(edit figure, word)
    feat = :leapt
  }

  if word == :hat { skim(edit figure, keys) }
  if word == :goat and figure.stands_on(:awning, lane) {
    spring(edit figure, awning_spring)
    feat = :sprang
  }

  if word == :note and figure.speed_y > 0 and figure.touches(:whistler, lane, 480) {
    spring(edit figure, whistler_spring)
    feat = :whistled
  }

  figure.move_sideways(word, lane)
  figure.move_vertically(word, lane)
  figure.grace_ticks = if figure.is_standing {
    longest_grace
  } else {
    max(figure.grace_ticks - 1, 0)
  }

  if figure.is_standing and not was_standing { :landed } else { feat }
}

fn wants_leap(figure: Body, keys: Keys) -> Bool { keys.is_leaping and not figure.is_leap_spent }

fn letterbox_beside(figure: Body, lane: Street) -> Letterbox? {
  lane.letterboxes.first_where(
    box => (box.spot.x - figure.x).abs() < 800 and box.spot.y == figure.y
  )
}

fn steer(edit figure: Body, word: Word, lean: Lean) {
  grip = gait_of(word).grip
  top_speed = match word {
    :cat if figure.is_climbing => sideways_on_pole
    :toast if not figure.is_standing => toast_in_flight
    else => gait_of(word).speed
  }

  figure.speed_x += (lean.sign * top_speed - figure.speed_x).clamp(-grip, grip)
  if lean != :neither and figure.skim_ticks == 0 { figure.facing = lean.sign }
}

fn fall(edit figure: Body, word: Word, keys: Keys, lane: Street) {
  if word == :coat and figure.touches(:hot_air, lane, 300) {
    figure.speed_y = max(figure.speed_y - hot_air_lift, -fastest_lift)
    return
  }

  // Letting go of the key cuts a leap short.
  down = down_for(word)
  is_cut_short = figure.is_leaping and not keys.is_leaping and figure.speed_y * down < 0
  pull = gait_of(word).gravity * (if is_cut_short { 2 } else { 1 })
  figure.speed_y = min(figure.speed_y * down + pull, gait_of(word).fastest_fall) * down
}

fn leap(edit figure: Body, word: Word) {
  figure.speed_y = -gait_of(word).leap * down_for(word)
  figure.grace_ticks = 0
  figure.is_leap_spent = true

  // A note's bounce and a toast's pop can't be cut short.
  figure.is_leaping = word is not (:note | :toast)
  if word == :hat { figure.skim_ticks = longest_skim }
}

fn spring(edit figure: Body, speed: Int) {
  figure.speed_y = -speed
  figure.grace_ticks = 0
  figure.is_leaping = false
}

// A cat goes up a pole while the key is held, and leaps if it leaves the pole that way.
fn climb(edit figure: Body, keys: Keys, lane: Street) {
  was_climbing = figure.is_climbing
  is_walking_past = figure.is_standing and not keys.is_leaping
  figure.is_climbing = figure.touches(:pole, lane, 0) and not is_walking_past
  if figure.is_climbing {
    figure.speed_y = if keys.is_leaping { -climbing_speed } else { sliding_speed }
    figure.grace_ticks = 0
  } else if was_climbing {
    figure.grace_ticks = longest_grace
    figure.is_leap_spent = false
  }
}

// A hat flies level until the key is let go or its spin runs out.
fn skim(edit figure: Body, keys: Keys) {
  figure.skim_ticks = if keys.is_leaping { max(figure.skim_ticks - 1, 0) } else { 0 }
  if figure.skim_ticks == 0 { return }
  is_taking_off = figure.skim_ticks >= longest_skim - skim_takeoff_ticks
  figure.speed_x = skim_speed * figure.facing
  figure.speed_y = if is_taking_off { -gait_of(:hat).leap } else { 0 }
}
