import ./controls { holding }
import ./rules/journey { Journey }
import ./rules/route { Press }

type Action = hold(Press, frames: u8) | look | show_me | resume | last_chair

// A frame of this length is one tick.
const frame = 1.0 / 60.0

fn run(edit visit: Outing, press: Press, frames: Int) -> List<Parade> {
  var parades = List<Parade>(), holds = holding(press.keys)
  for _ in 0..frames {
    if visit.pass_time(frame, edit holds, 1000.0).parade is some(parade) { parades.push(parade) }
  }

  parades
}

test "the player's journey is the one that they'd have had without looking away" (
  street: u8,
  actions: List<Action>,
) {
  index = Int(street) % levels.size
  var visit = Outing(index), plain = Journey(levels[index].street)
  for action in actions {
    match action {
      :look => visit.toggle_looking()
      :show_me => visit.toggle_demonstration()
      :resume => visit.resume()
      :last_chair => {
        visit.return_to_chair()
        plain.drop()
      }
      :hold(press, frames) => for _ in 0..frames % 64 {
        if visit.mode is :playing { _ = plain.step(levels[index].street, press.keys) }
        _ = run(edit visit, press, 1)
      }
    }

    expect visit.own.trip == plain
    expect visit.mode is :watching(_) or visit.shown().trip == plain
  }
}

test "a demonstration arrives, earns nothing and ends by itself" {
  var visit = Outing(each(0..levels.size))
  before = copy visit.own.trip
  visit.toggle_demonstration()
  while visit.shown().trip.phase != :arrived { expect run(edit visit, :right, 1) == [] }
  while visit.mode is :watching(_) { expect run(edit visit, :right, 1) == [] }
  expect visit.mode is :playing and visit.shown().trip == before
}

test "an arrival earns one parade, even with a demonstration in the pause that follows" {
  var visit = Outing(1), parades = List<Parade>()
  to_the_mayor = [
    (Press.leap_right, 104), (:right, 144), (:still, 16), (:right, 24), (:left, 7), (:right, 176),
    (:left, 5), (:right, 56),
  ]

  for (press, ticks) in to_the_mayor {
    for _ in 0..ticks {
      parades.append(run(edit visit, press, 1))
      while visit.own.trip.phase is :seated(_) { parades.append(run(edit visit, press, 1)) }
    }
  }

  expect parades == [Parade { street: "Two Basin Row", word: :goat }] and not visit.own.is_over()
  visit.toggle_demonstration()
  expect run(edit visit, :still, 2000) == [] and visit.own.is_over()
}
