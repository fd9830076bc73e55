import ./explorer { Stop, Visit, explore, true_route }
import ./body { body_height, half_width }
import ./journey { Journey }
import ./route { Press }

// The stops from which no chain of chairs leads to the mayor.
fn dead_ends(visits: Map<Stop, Visit>) -> List<Stop> {
  var stuck = visits.keys().filter(stop => not stop.has_arrived)
  for _ in 0..visits.size {
    for stop, visit in visits {
      if visit.leads_to.any(next => not stuck.has(next)) { stuck.retain(it => it != stop) }
    }
  }

  stuck
}

test "a street has just the endings that it lists, no dead end, and no chair that drops you" {
  set_time_limit(120s)
  stage = levels[each(0..levels.size)]
  visits = explore(stage.street)
  endings = Word.all.filter(word => visits.has(Stop { word, chair: none, has_arrived: true }))
  expect endings == stage.endings
  expect dead_ends(visits) == []
  expect visits.all((_, visit) => visit.is_safe)

  // The goat can't get there without being misheard on the way.
  expect visits.all((stop, visit) => not stop.has_arrived or visit.chain.size > 1)
}

test "every mishearing sounds like the word, and no sign lists a word twice" {
  for chair in levels[each(0..levels.size)].street.chairs {
    mishearings = chair.barber.mishearings
    expect mishearings.all(it => it.heard.sounds_like(it.told))
    expect Set.of(mishearings.map(it => it.told)).size == mishearings.size
  }
}

test "every word has a parade in some street" (word: Word) {
  expect levels.any(it => it.endings.has(word))
}

fn is_inside_something(trip: Journey, stage: Level) -> Bool {
  (x, y) = (trip.body.x, trip.body.y)
  [x - half_width, x + half_width - 1].any(side => [y - body_height, y - 1].any(end => {
    tile = stage.street.tile_at(side, end)
    tile is :wall | :dryer or (tile == :screen and trip.word != :ghost)
  }))
}

test "no keys put the secret inside a wall" (head_start: u8, presses: List<(Press, u8)>) {
  for stage in levels {
    var trip = Journey(stage.street), recording = stage.true_route
    for _ in 0..Int(head_start) * 8 { _ = recording.play(edit trip, stage.street) }
    for (press, ticks) in presses {
      for _ in 0..ticks % 64 {
        _ = trip.step(stage.street, press.keys)
        expect not is_inside_something(trip, stage)
      }
    }
  }
}
