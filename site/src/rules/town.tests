import ./explorer { Stop, Visit, explore, true_route }

// The stops from which no chain of chairs leads to the mayor.
fn dead_ends(visits: Map<Stop, Visit>) -> List<Stop> {
  var stuck = visits.keys().filter(stop => not stop.has_arrived)
  for _ in 0..visits.size {
    for stop, visit in visits {
      if visit.leads_to.any(next => not stuck.has(next)) { stuck.retain(it => it != stop) }
    }
  }

  stuck
}

test "a street has just the endings that it lists, no dead end, and no chair that drops you" {
  set_time_limit(120s)
  stage = levels[each(0..levels.size)]
  visits = explore(stage.street)
  endings = Word.all.filter(word => visits.has(Stop { word, chair: none, has_arrived: true }))
  expect endings == stage.endings
  expect dead_ends(visits) == []
  expect visits.all((_, visit) => visit.is_safe)
}

test "every mishearing sounds like the word, and no sign lists a word twice" {
  for chair in levels[each(0..levels.size)].street.chairs {
    mishearings = chair.barber.mishearings
    expect mishearings.all(it => it.heard.sounds_like(it.told))
    expect Set.of(mishearings.map(it => it.told)).size == mishearings.size
  }
}

test "every word has a parade in some street" (word: Word) {
  expect levels.any(it => it.endings.has(word))
}
