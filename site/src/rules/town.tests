import random
import ./explorer { Stop, Visit, explore, route_for, stop_of }
import ./body { body_height, half_width }
import ./journey { Journey }
import ./route { Press, Route }
import ./surveyor { Survey, survey_street }

// The stops from which no run of chairs leads to the mayor.
fn dead_ends(visits: Map<Stop, Visit>) -> List<Stop> {
  var stuck = visits.keys().filter(stop => not stop.has_arrived)
  for _ in 0..visits.size {
    for stop, visit in visits {
      if visit.leads_to.any(next => not stuck.has(next)) { stuck.retain(it => it != stop) }
    }
  }

  stuck
}

// The stops from which these links lead to the goat's parade.
fn leading_to_goat(links: [(Stop, List<Stop>)]) -> Set<Stop> {
  var hopeful = Set.of([Stop { word: :goat, chair: none, has_arrived: true }])
  for _ in links {
    for (stop, leads_to) in links {
      if leads_to.any(next => hopeful.has(next)) { hopeful.add(stop) }
    }
  }

  hopeful
}

// The chairs and words that a journey might come to, from which these links lead to no goat.
fn lost_causes_by(links: [(Stop, List<Stop>)], surveys: Map<Stop, Survey>) -> List<(Int, Word)> {
  hopeful = leading_to_goat(links)
  lost = surveys.keys().filter(stop => not hopeful.has(stop))
  causes = lost.map(stop => (stop.chair else panic("the goat is lost at the start"), stop.word))
  causes.sorted_by(((chair, word)) => (chair, Int(word)))
}

// What can come out of each chair of each street. A word that goes missing from here may mean that
// the explorer has got worse.
table words_by_chair(street_name: Str) -> Str? {
  "Lather Lane"        => "boat, coat, note, goat"
  "Two Basin Row"      => "boat, coat, boat note, coat, goat"
  "Whistlers' Yard"    => "note, boat note, boat coat, goat note"
  "Striped Pole Alley" => "coat, cat, hat, cat, coat, goat"
  "Belfry Arcade"      => "boat, bat, hat, boat, goat"
  "Hatters' Cross"     => "coat, cat hat, hat bat, cat, boat, goat"
  "Paper Screen Court" => "ghost, toast, ghost, goat"
  "Dead Letter Close"  => "ghost, post, boat, toast, ghost, goat"
  "The Mayor's Mile"   => "note, coat, cat, hat, bat, boat, post, toast, ghost, goat"
  else                 => none
}

fn words_reaching(visits: Map<Stop, Visit>, chair: Int?) -> List<Word> {
  Word.all.filter(word => {
    visits.get(Stop { word, chair, has_arrived: chair is none })?.route is not none
  })
}

test "a street has just its listed endings and lost causes, no dead end, and no unsafe chair" {
  set_time_limit(5m)
  level = levels[each(0..levels.size)]
  visits = explore(level.street)
  expect words_reaching(visits, none) == level.endings
  found = List.filled_by(level.street.chairs.size, chair => {
    words_reaching(visits, chair).map(word => word.name).join(" ")
  })

  expect words_by_chair(level.name) == found.join(", ")

  // These cover the chairs that were only nearly reached, too.
  expect dead_ends(visits) == []
  expect visits.filter((_, visit) => not visit.is_safe).keys() == []

  // The explorer's routes are ones that can be recorded.
  for stop, visit in visits {
    if stop.has_arrived and visit.route is some(route) {
      expect Route.parse(route).ending(level.street) == stop.word
    }
  }

  // The goat can't get there without being misheard on the way.
  expect visits.all((stop, visit) => not stop.has_arrived or visit.words.size > 1)
  expect visits.values()[0].leads_to.all(first => first.word != :goat)

  // The surveyor allows for all that the explorer really did.
  surveys = survey_street(level.street)
  for stop, visit in visits {
    if stop.has_arrived or visit.route is none { continue }
    survey = surveys.get(stop) else panic("the surveyor missed a stop")
    expect visit.leads_to.all(next => survey.leads_to.has(next))
    expect visit.roamed.first_where(figure => not survey.allows(figure, stop.word)) is none
  }

  // Wherever the game doesn't say that the goat is lost, the explorer has played a way to it.
  played = visits.map((stop, visit) => (stop, visit.leads_to))
  expect lost_causes_by(played, surveys) == level.lost_causes
}

test "the goat is called lost just where even the surveyor finds no way to it" {
  level = levels[each(0..levels.size)]
  surveys = survey_street(level.street)
  possible = surveys.map((stop, survey) => (stop, survey.leads_to.keys()))
  expect lost_causes_by(possible, surveys) == level.lost_causes
}

test "no lost cause leads on to a chair from which the goat is back in reach" {
  level = levels[each(0..levels.size)]
  for (chair, word) in level.lost_causes {
    for next in Survey(level.street, Stop { word, chair, has_arrived: false }).leads_to {
      expect if next.chair is some(index) {
        level.lost_causes.has((index, next.word))
      } else {
        next.word != :goat
      }
    }
  }
}

test "the goat isn't lost at the start of a street, or anywhere along its true route" {
  level = levels[each(0..levels.size)]
  var trip = Journey(level.street), recording = level.true_route
  while not recording.is_over() {
    expect not level.is_goat_lost(trip)
    _ = recording.play(edit trip, level.street)
  }
}

test "no keys take the secret beyond the surveyor's marks, whichever ticks they change on" {
  set_time_limit(120s)
  level = levels[each(0..levels.size)]
  surveys = survey_street(level.street)
  var dice = random.new(1), recording = level.true_route, guide = Journey(level.street)

  // These stray from each tick of the true route.
  while not recording.is_over() {
    for usual_hold in [2, 10, 60] {
      var trip = copy guide, press = Press.still
      for tick in 0..150 {
        if tick == 0 or dice.below(usual_hold) == 0 {
          press = Press.all[dice.below(Press.all.size)]
        }

        _ = trip.step(level.street, press.keys)
        if trip.phase == :arrived { break }
        expect surveys.get(stop_of(trip)) is some(survey) and survey.allows(trip.body, trip.word)
      }
    }

    _ = recording.play(edit guide, level.street)
  }
}

test "every mishearing sounds like the word, and no sign lists a word twice" {
  for chair in levels[each(0..levels.size)].street.chairs {
    lines = chair.barber.sign_lines
    unlike = lines.filter(it => not it.heard.sounds_like(it.told)).map(it => (it.told, it.heard))
    expect unlike == if chair.barber.name == "Tabby Tse" { [(:hat, :hat)] } else { [] }
    expect Set.of(lines.map(it => it.told)).size == lines.size
  }
}

test "every word has a parade in some street" (word: Word) {
  expect levels.any(it => it.endings.has(word))
}

fn is_inside_something(trip: Journey, level: Level) -> Bool {
  (x, y) = (trip.body.x, trip.body.y)
  [x - half_width, x + half_width - 1].any(side => [y - body_height, y - 1].any(end => {
    tile = level.street.tile_at(side, end)
    tile is :wall | :dryer or (tile == :screen and trip.word != :ghost)
  }))
}

test "no keys put the secret inside a wall" (head_start: u8, presses: List<(Press, u8)>) {
  for level in levels {
    var trip = Journey(level.street), recording = level.true_route
    for _ in 0..Int(head_start) * 8 { _ = recording.play(edit trip, level.street) }
    for (press, ticks) in presses {
      for _ in 0..ticks % 64 {
        _ = trip.step(level.street, press.keys)
        expect not is_inside_something(trip, level)
      }
    }
  }
}
