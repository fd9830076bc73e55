import ./journey { Journey }
import ./route { Route }
import ./street { Street }
import ./words { Word }

// `endings` are the words that are known to reach the mayor, and `true_route` brings him the goat.
// A lost cause is a chair, and a word that leaves it, from which no play brings him the goat.
// town.tests works those out, and fails if there's one too many or too few here.
pub data Level {
  name: Text,
  motto: Text,
  street: Street,
  endings: List<Word>,
  lost_causes: List<(Int, Word)>,
  true_route: Route,
}

// Whether to tell a player that the goat is out of reach. A whisper counts once it has ended.
pub fn Level.is_goat_lost(self, trip: Journey) -> Bool {
  claim result
    == (trip.phase != :arrived and any index, sitting in trip.sittings {
      @lost_causes.has((sitting.chair, sitting.heard))
        and not (index == trip.sittings.size - 1 and trip.phase is :seated(_))
    })

  whispers_ended = match trip.phase {
    :loose | :fallen(_) => trip.sittings.size
    :seated(_) => trip.sittings.size - 1
    :arrived => return false
  }

  first_lost = trip.sittings.find_where(it => @lost_causes.has((it.chair, it.heard)))
  first_lost is some(index) and index < whispers_ended
}
