import ./controls { holding }
import ./rules/journey { Journey }
import ./rules/motion { Keys }
import ./rules/route { Press, Route }

type Action = hold(Press, frames: u8) | look | show_me | resume | last_chair

// A frame of this length is one tick.
const frame = 1.0 / 60.0

fn run(edit visit: Outing, press: Press, frames: Int) -> List<Parade> {
  var parades = List<Parade>(), holds = holding(press.keys)
  for _ in 0..frames {
    if visit.pass_time(frame, edit holds, 1000.0).parade is some(parade) { parades.push(parade) }
  }

  parades
}

test "the player's journey is the one that they'd have had without looking away" (
  street: u8,
  actions: List<Action>,
) {
  index = Int(street) % levels.size
  var visit = Outing(index), plain = Journey(levels[index].street)
  for action in actions {
    match action {
      :look => visit.toggle_looking()
      :show_me => visit.toggle_demonstration()
      :resume => visit.resume()
      :last_chair => {
        visit.return_to_chair()
        plain.drop()
      }
      :hold(press, frames) => for _ in 0..frames % 64 {
        if visit.mode is :playing { _ = plain.step(levels[index].street, press.keys) }
        _ = run(edit visit, press, 1)
      }
    }

    expect visit.own.trip == plain
    expect visit.mode is :watching(_) or visit.shown().trip == plain
  }
}

test "a demonstration arrives, earns nothing and ends by itself" {
  var visit = Outing(each(0..levels.size))
  before = copy visit.own.trip
  visit.toggle_demonstration()
  while visit.shown().trip.phase != :arrived { expect run(edit visit, :right, 1) == [] }
  while visit.mode is :watching(_) { expect run(edit visit, :right, 1) == [] }
  expect visit.mode is :playing and visit.shown().trip == before
}

test "an arrival earns one parade, even with a demonstration in the pause that follows" {
  var visit = Outing(1)
  parades = follow_true_route(edit visit, own => own.trip.phase == :arrived)
  expect parades == [Parade { street: "Two Basin Row", word: :goat }] and not visit.own.is_over()
  visit.toggle_demonstration()
  expect run(edit visit, :still, 2000) == [] and visit.own.is_over()
}

type Detour = follow_true_route(ticks: u8) | stray(Press, ticks: u8) | fall | undo | pick(line: u8)

// A journey as it was when the street began or a whisper ended, and the true route from there.
data Snapshot { trip: Journey, is_goat_lost: Bool, route: Route }

// The model keeps a copy of every journey that can be gone back to, where the game works it out.
test "going back gives the very journey that there was then, and its notice" (
  street: u8,
  detours: List<Detour>,
) {
  index = Int(street) % levels.size
  var visit = Outing(index), route = levels[index].true_route
  var snapshots: List<Snapshot> = [Snapshot { trip: visit.own.trip, is_goat_lost: false, route }]
  for detour in detours {
    var line: Int? = none
    match detour {
      :follow_true_route(ticks) => for _ in 0..Int(ticks) * 4 {
        keys = route.keys()
        var guide = copy visit.own.trip
        _ = route.play(edit guide, levels[index].street)
        tick_and_remember(edit visit, keys, route, edit snapshots)
      }
      :stray(press, ticks) => for _ in 0..ticks {
        tick_and_remember(edit visit, press.keys, route, edit snapshots)
      }
      :fall => visit.return_to_chair()
      :undo => {
        before = copy visit.own.trip
        visit.take_back()
        if before.phase is :seated(_) {
          line = snapshots.size - 1
        } else if before.phase != :arrived and snapshots.size > 1 {
          line = snapshots.size - 2
        } else {
          expect visit.own.trip == before
        }
      }
      :pick(choice) => {
        line = Int(choice) % snapshots.size
        visit.go_back(Int(choice) % snapshots.size)
      }
    }

    if line is some(kept) {
      snapshots.truncate(kept + 1)
      route = copy snapshots[kept].route
      expect visit.own.trip == snapshots[kept].trip
      expect visit.says_goat_is_lost() == snapshots[kept].is_goat_lost
    }

    expect visit.own.trip.whispers_ended() == snapshots.size - 1
    expect visit.own.line_that_lost_goat() == snapshots.find_where(it => it.is_goat_lost)
  }
}

fn tick_and_remember(edit visit: Outing, keys: Keys, route: Route, edit snapshots: List<Snapshot>) {
  var holds = holding(keys)
  if visit.pass_time(frame, edit holds, 1000.0).happenings.has(:emerged) {
    snapshots.push(Snapshot {
      trip: visit.own.trip,
      is_goat_lost: visit.says_goat_is_lost(),
      route,
    })
  }
}

fn follow_true_route(edit visit: Outing, is_done: fn(Play) -> Bool) -> List<Parade> {
  var route = copy visit.own.level().true_route
  var guide = copy visit.own.trip
  var parades = List<Parade>()
  while not is_done(visit.own) {
    var holds = holding(route.keys())
    _ = route.play(edit guide, visit.own.level().street)
    if visit.pass_time(frame, edit holds, 1000.0).parade is some(parade) { parades.push(parade) }
  }

  parades
}

test "an arrival can't be taken back, but any line can be picked, which earns nothing" {
  var visit = Outing(each(0..levels.size))
  expect follow_true_route(edit visit, own => own.is_over()).size == 1
  arrival = copy visit.own.trip
  visit.take_back()
  expect visit.own.trip == arrival
  for line in reverse 0..=arrival.sittings.size {
    visit.go_back(line)
    expect run(edit visit, :still, 120) == [] and not visit.own.is_over()
    expect visit.own.trip.sittings == arrival.sittings[..line]
  }

  visit.go_back(0)
  expect follow_true_route(edit visit, own => own.is_over()).size == 1
}
