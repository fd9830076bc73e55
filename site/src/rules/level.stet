import ./journey { Journey }
import ./route { Route }
import ./street { Street }
import ./words { Family, Word }

// `family` is the family of rhymes that the street belongs to, which gives it its walls.
// `endings` are the words that are known to reach the mayor, and `true_route` brings him the goat.
// A lost cause is a chair, and a word that leaves it, from which no play brings him the goat.
// town.tests works those out, and fails if there's one too many or too few here.
pub data Level {
  name: Text,
  motto: Text,
  family: Family,
  street: Street,
  endings: List<Word>,
  lost_causes: List<(Int, Word)>,
  true_route: Route,
}

// Whether to tell a player that the goat is out of reach. A whisper counts once it has ended.
pub fn Level.is_goat_lost(self, trip: Journey) -> Bool {
  claim result
    == (trip.phase != :arrived and any index, sitting in trip.sittings {
      @lost_causes.has((sitting.chair, sitting.heard))
        and not (index == trip.sittings.size - 1 and trip.phase is :seated(_))
    })

  trip.phase != :arrived and @line_that_lost_goat(trip) is not none
}

// The line of the chain to mark. Line 0 is the start, so line 1 is the first sitting.
pub fn Level.line_that_lost_goat(self, trip: Journey) -> Int? {
  claim if result is some(line) {
    1 <= line <= trip.whispers_ended()
      and @lost_causes.has((trip.sittings[line - 1].chair, trip.sittings[line - 1].heard))
  }

  // No earlier line lost it, and if none is marked, none did.
  claim every index in 0..trip.whispers_ended() {
    not @lost_causes.has((trip.sittings[index].chair, trip.sittings[index].heard))
      or (result is some(line) and line <= index + 1)
  }

  index = try trip.sittings.find_where(it => @lost_causes.has((it.chair, it.heard)))
  if index < trip.whispers_ended() { index + 1 } else { none }
}
