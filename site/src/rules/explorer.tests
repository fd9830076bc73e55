// Explores a street by playing it with the real rules, to find where each chair can lead.
import ./body { Body }
import ./journey { Journey, put_in_chair }
import ./route { Press }
import ./street { Spot, Street, tile_size }
import ./words { Word }

const ticks_per_press = 5

// No search tries every move, so a player may get a little farther than the explorer does. To be
// safe, it also goes on from each chair that it only comes this close to.
const near_miss = 2 * tile_size

// A word leaving a chair, leaving the start, or arriving at the mayor's chair.
pub data Stop { word: Word, chair: Int?, has_arrived: Bool }

// There's no route to a stop that was only reached by way of a near miss. `roamed` is everywhere
// that the explorer went from it.
pub data Visit {
  route: Text?,
  words: List<Word>,
  is_safe: Bool,
  leads_to: List<Stop>,
  roamed: List<Body>,
}

// A press, and the place in a list of moves of the one that came before it.
data Move { press: Press, ticks: Int, after: Int? }

data Attempt { trip: Journey, last_move: Int? = none, cost: Int = 0 }

data Lead { trip: Journey, route: Text? }

data Onward {
  reached: Map<Stop, Lead> = Map(),
  missed: Map<Int, Journey> = Map(),
  roamed: List<Body> = [],
}

pub fn stop_of(trip: Journey) -> Stop {
  has_arrived = trip.phase == :arrived
  Stop { word: trip.word, chair: if has_arrived { none } else { trip.last_chair() }, has_arrived }
}

pub fn explore(lane: Street) -> Map<Stop, Visit> {
  var visits = Map<Stop, Visit>(), waiting = Deque<Lead>(), near_misses = List<Lead>()
  waiting.push_back(Lead { trip: Journey(lane), route: "" })
  while (if waiting.is_empty() { near_misses.pop() } else { waiting.pop_front() }) is some(lead) {
    stop = stop_of(lead.trip)
    if visits.has(stop) { continue }
    onward = if stop.has_arrived { Onward {} } else { search(lane, lead) }
    visits[stop] = Visit {
      route: lead.route,
      words: lead.trip.words_so_far(),
      is_safe: is_safe_to_rest(lane, lead.trip),
      leads_to: onward.reached.keys(),
      roamed: onward.roamed,
    }

    for _, next in onward.reached { waiting.push_back(next) }
    for _, trip in onward.missed { near_misses.push(Lead { trip, route: none }) }
  }

  visits
}

fn is_safe_to_rest(lane: Street, take trip: Journey) -> Bool {
  for _ in 0..300 {
    if trip.step(lane, Press.still.keys) == some(:fell) { return false }
  }

  true
}

// Tries the cheapest attempts first, and skips those that are much like one already tried.
fn search(lane: Street, from: Lead) -> Onward {
  var onward = Onward {}, moves = List<Move>(), seen = Set<[Int; 6]>(), open = Heap<Attempt>()
  open.push(Attempt { trip: from.trip }, is_cheaper)
  while open.pop(is_cheaper) is some(attempt) {
    onward.roamed.push(attempt.trip.body)
    note_near_misses(edit onward.missed, attempt.trip, lane)
    for press in Press.all {
      var trip = copy attempt.trip
      ticks = hold(edit trip, press, lane) else continue
      move = Move { press, ticks, after: attempt.last_move }
      if trip.phase != :loose {
        if onward.reached.has(stop_of(trip)) { continue }
        route = from.route.map(so_far => "{so_far} {route_to(move, moves)}")
        onward.reached[stop_of(trip)] = Lead { trip: after_whisper(trip, lane), route }
      } else if not seen.has(outline(trip.body)) {
        seen.add(outline(trip.body))
        cost = attempt.cost + cost_of(move, moves)
        open.push(Attempt { trip, last_move: moves.size, cost }, is_cheaper)
        moves.push(move)
      }
    }
  }

  onward
}

fn is_cheaper(a: Attempt, b: Attempt) -> Bool { a.cost < b.cost }

// Changing keys costs extra, which keeps the routes calm enough to watch.
fn cost_of(move: Move, moves: [Move]) -> Int {
  move.ticks + (if move.after.map(at => moves[at].press) == move.press { 0 } else { 5 })
}

// One press has to change a boat's speed by a whole step here, or it would never get under way.
fn outline(it: Body) -> [Int; 6] {
  is_spent = if it.is_leap_spent { 1 } else { 0 }
  [it.x / 200, it.y / 150, it.speed_x / 20, it.speed_y / 30, it.skim_ticks / 5, is_spent]
}

// Holds one press, and returns for how many ticks, or none if it leads to a fall.
fn hold(edit trip: Journey, press: Press, lane: Street) -> Int? {
  var ticks = 0
  while ticks < ticks_per_press and trip.phase == :loose {
    if trip.step(lane, press.keys) == some(:fell) { return none }
    ticks += 1
  }

  ticks
}

fn after_whisper(take trip: Journey, lane: Street) -> Journey {
  while trip.phase is :seated(_) { _ = trip.step(lane, Press.still.keys) }
  trip
}

fn note_near_misses(edit missed: Map<Int, Journey>, trip: Journey, lane: Street) {
  for index, chair in lane.chairs {
    would_listen = chair.barber.catches(trip.word) and trip.last_chair() != index
    if would_listen and is_near(trip.body, chair.spot) and not missed.has(index) {
      missed[index] = after_whisper(put_in_chair(trip, lane, index), lane)
    }
  }
}

fn is_near(figure: Body, spot: Spot) -> Bool {
  (figure.x - spot.x).abs() <= near_miss and (figure.y - spot.y).abs() <= near_miss
}

fn route_to(last: Move, moves: [Move]) -> Text {
  var runs: List<Move> = [last], before = last.after
  while before is some(at) {
    if moves[at].press == runs[runs.size - 1].press {
      runs[runs.size - 1].ticks += moves[at].ticks
    } else {
      runs.push(moves[at])
    }

    before = moves[at].after
  }

  runs.reversed().map(it => "{Char(it.press.symbol)}{it.ticks}").join(" ")
}

// The route to record for an ending, after a plan or the gaits have changed.
pub fn route_for(word: Word, lane: Street) -> Text? {
  visits = explore(lane)
  (try (try visits.get(Stop { word, chair: none, has_arrived: true })).route).trim()
}
