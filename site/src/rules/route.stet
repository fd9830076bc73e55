// A route is a recording of the keys for a whole street.
import ./journey { Happening, Journey }
import ./motion { Keys }
import ./street { Street }
import ./words { Word }

pub type InvalidRoute {}

pub table Press | symbol: u8 | keys: Keys {
  left          | 'l'        | Keys { lean: :left }
  still         | 'n'        | Keys {}
  right         | 'r'        | Keys { lean: :right }
  leap_left     | 'L'        | Keys { lean: :left, is_leaping: true }
  leap          | 'N'        | Keys { is_leaping: true }
  leap_right    | 'R'        | Keys { lean: :right, is_leaping: true }
}

pub type Route { ticks: List<Press>, played: Int = 0 }

// Reads text such as "r24 R18", which goes right for 24 ticks, and then leaps right for 18.
pub fn Route.parse(text: Str) -> Route {
  var ticks = List<Press>()
  for run in text.words() {
    press = Press.all.first_where(it => it.symbol == run[0]) else fail InvalidRoute {}
    ticks.grow_by(run[1..].parse_digits(10) else fail InvalidRoute {}, press)
  }

  Route { ticks }
}

pub fn Route.is_over(self) -> Bool { @played >= @ticks.size }

pub fn Route.keys(self) -> Keys { @ticks.get(@played)?.keys else Keys {} }

// Plays one tick. The recording waits while the secret is in a chair.
pub fn Route.play(edit self, edit trip: Journey, lane: Street) -> Happening? {
  proved require trip.fits(lane)
  claim trip.fits(lane)

  keys = @keys()
  if trip.phase == :loose and not @is_over() { @played += 1 }
  trip.step(lane, keys)
}

// The word that this route brings to the mayor's chair, if it gets there.
pub fn Route.ending(self, lane: Street) -> Word? {
  var playing = self, trip = Journey(lane)
  while not playing.is_over() {
    if playing.play(edit trip, lane) == some(:arrived) { return trip.word }
  }

  none
}
