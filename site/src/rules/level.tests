import ./journey { put_in_chair }
import ./motion { Keys }
import ./town { levels }

// Sits with each barber in turn, and says whether the goat is lost as each whisper ends.
fn losses(street_name: Str, barbers: [Str]) -> List<Bool> {
  level = levels.first_where(it => it.name == street_name) else panic("there's such a street")
  var trip = Journey(level.street), found = List<Bool>()
  for name in barbers {
    was_lost = level.is_goat_lost(trip)
    chair = level.street.chairs.find_where(it => it.barber.name == name) else panic("he's there")
    trip = put_in_chair(trip, level.street, chair)
    expect_until_loose(was_lost, edit trip, level)
    is_lost = level.is_goat_lost(trip)
    trip.drop()
    expect_until_loose(is_lost, edit trip, level)
    expect level.is_goat_lost(trip) == is_lost
    found.push(is_lost)
  }

  found
}

fn expect_until_loose(is_lost: Bool, edit trip: Journey, level: Level) {
  while trip.phase != :loose {
    expect level.is_goat_lost(trip) == is_lost
    _ = trip.step(level.street, Keys {})
  }
}

test "the goat is lost when Milo's or Sid's whisper ends, and through any chair after that" {
  expect losses("Belfry Arcade", ["Captain Suds", "Sexton Gao", "Mad Milo"]) == [false, false, true]
  barbers = ["Humming Hal", "Cellar Sid", "Grandfather Ko"]
  expect losses("Whistlers' Yard", barbers) == [false, true, true]
}

test "one chair can lose the goat for one word, and not for another" {
  expect losses("Whistlers' Yard", ["Humming Hal", "Cellar Sid"]) == [false, true]
  expect losses("Whistlers' Yard", ["Humming Hal", "Twice-Told Tam", "Cellar Sid"]) == [false; 3]
}

test "a way back through an earlier chair keeps the goat in reach" {
  barbers = ["Soapy Lun", "Gatekeeper Fu", "Little Anselm", "Gatekeeper Fu", "Dry Dock Dan"]
  expect losses("Two Basin Row", barbers) == [false; 5]
}

expect levels[0].name == "Lather Lane" and levels[0].lost_causes == []

test "only the first line that lost the goat is marked, once its whisper has ended" {
  level = levels[2]
  var trip = Journey(level.street), marks = List<Int?>()
  for chair in [0, 2, 3] {
    trip = put_in_chair(trip, level.street, chair)
    marks.push(level.line_that_lost_goat(trip))
    while trip.phase != :loose { _ = trip.step(level.street, Keys {}) }
    marks.push(level.line_that_lost_goat(trip))
  }

  expect marks == [none, none, none, some(2), some(2), some(2)]
}
