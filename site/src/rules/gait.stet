// How each word moves. Speeds are in thousandths of a tile for each tick.
import ./words { Word }

// `grip` is how much sideways speed is gained or lost in a tick. A bat's gravity pulls upward.
pub data Gait { speed: Int, grip: Int, gravity: Int, fastest_fall: Int, leap: Int }

pub table gait_of(word: Word) -> Gait {
  :goat  => Gait { speed: 125, grip: 18, gravity: 14, fastest_fall: 340, leap: 315 }
  :boat  => Gait { speed: 175, grip: 5, gravity: 12, fastest_fall: 340, leap: 0 }
  :coat  => Gait { speed: 100, grip: 9, gravity: 9, fastest_fall: 30, leap: 140 }
  :note  => Gait { speed: 110, grip: 12, gravity: 9, fastest_fall: 220, leap: 110 }
  :cat   => Gait { speed: 140, grip: 22, gravity: 14, fastest_fall: 340, leap: 265 }
  :hat   => Gait { speed: 100, grip: 12, gravity: 10, fastest_fall: 220, leap: 40 }
  :bat   => Gait { speed: 115, grip: 14, gravity: 10, fastest_fall: 240, leap: 270 }
  :ghost => Gait { speed: 90, grip: 9, gravity: 6, fastest_fall: 110, leap: 172 }
  :toast => Gait { speed: 85, grip: 14, gravity: 15, fastest_fall: 380, leap: 480 }
  :post  => Gait { speed: 115, grip: 16, gravity: 10, fastest_fall: 200, leap: 185 }
}

// The way that a word falls: 1 for down the page, and -1 for up it.
pub fn down_for(word: Word) -> Int {
  if word == :bat { -1 } else { 1 }
}
