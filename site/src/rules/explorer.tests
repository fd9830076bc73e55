// Explores a street by playing it with the real rules, to find where each chair can lead.
import ./journey { Journey }
import ./route { Press }
import ./street { Street }
import ./words { Word }

// The explorer changes keys only this often, so it finds nothing that needs a machine's reflexes.
const ticks_per_press = 8

// A word leaving a chair, leaving the start, or arriving at the mayor's chair.
pub data Stop { word: Word, chair: Int?, has_arrived: Bool }

pub data Visit { route: Text, chain: List<Word>, is_safe: Bool, leads_to: List<Stop> }

data Attempt { trip: Journey, presses: List<(Press, Int)>, cost: Int }

fn stop_of(trip: Journey) -> Stop {
  has_arrived = trip.phase == :arrived
  Stop { word: trip.word, chair: if has_arrived { none } else { trip.last_chair() }, has_arrived }
}

pub fn explore(lane: Street) -> Map<Stop, Visit> {
  var visits = Map<Stop, Visit>(), waiting = Deque<Attempt>()
  waiting.push_back(Attempt { trip: Journey(lane), presses: [], cost: 0 })
  while waiting.pop_front() is some(attempt) {
    stop = stop_of(attempt.trip)
    if visits.has(stop) { continue }
    onward = if stop.has_arrived { Map<Stop, Attempt>() } else { next_stops(lane, attempt) }
    visits[stop] = Visit {
      route: attempt.presses.map(((press, ticks)) => "{Char(press.symbol)}{ticks}").join(" "),
      chain: attempt.trip.chain(),
      is_safe: is_safe_to_rest(lane, attempt.trip),
      leads_to: onward.keys(),
    }

    for _, next in onward { waiting.push_back(next) }
  }

  visits
}

fn is_safe_to_rest(lane: Street, take trip: Journey) -> Bool {
  for _ in 0..300 {
    if trip.step(lane, Press.still.keys) == some(:fell) { return false }
  }

  true
}

// Tries the cheapest attempts first, and skips those that are much like one already tried.
fn next_stops(lane: Street, from: Attempt) -> Map<Stop, Attempt> {
  var found = Map<Stop, Attempt>(), seen = Set<[Int; 6]>(), open = Heap<Attempt>()
  open.push(from, is_cheaper)
  while open.pop(is_cheaper) is some(attempt) {
    for press in Press.all {
      next = extended(attempt, press, lane) else continue
      if stop_of(next.trip) != stop_of(from.trip) {
        _ = found.get_or_insert(stop_of(next.trip), next)
      } else if not seen.has(outline(next.trip)) {
        seen.add(outline(next.trip))
        open.push(next, is_cheaper)
      }
    }
  }

  found
}

fn is_cheaper(a: Attempt, b: Attempt) -> Bool { a.cost < b.cost }

fn outline(trip: Journey) -> [Int; 6] {
  it = trip.body
  is_spent = if it.is_leap_spent { 1 } else { 0 }
  [it.x / 400, it.y / 300, it.speed_x / 40, it.speed_y / 60, it.skim_ticks / 8, is_spent]
}

// Holds one more press, and is none if that leads to a fall.
fn extended(take attempt: Attempt, press: Press, lane: Street) -> Attempt? {
  var ticks = 0
  while ticks < ticks_per_press and attempt.trip.phase == :loose {
    if attempt.trip.step(lane, press.keys) == some(:fell) { return none }
    ticks += 1
  }

  while attempt.trip.phase is :seated(_) { _ = attempt.trip.step(lane, press.keys) }

  // Changing keys costs extra, which keeps the routes calm enough to watch.
  attempt.cost += ticks
  if attempt.presses.last()?.0 == press {
    attempt.presses[attempt.presses.size - 1].1 += ticks
  } else {
    attempt.presses.push((press, ticks))
    attempt.cost += 5
  }

  attempt
}

// The route to record for a level, after its plan or the gaits have changed.
pub fn true_route(lane: Street) -> Text? {
  explore(lane).get(Stop { word: :goat, chair: none, has_arrived: true })?.route
}
