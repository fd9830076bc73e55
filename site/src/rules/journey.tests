import ./helpers { small_street }
import ./words { Barber }

const left = Keys { lean: :left }
const right = Keys { lean: :right }

fn two_chairs(floor: Str) -> Street {
  barbers = [Barber("Wen", [(:goat, :boat), (:boat, :coat)]), Barber("Bo", [(:note, :goat)])]
  small_street(["S.0.1.........M", floor], barbers: barbers)
}

fn hold_until(edit trip: Journey, lane: Street, keys: Keys, wanted: Happening) {
  for _ in 0..600 {
    if trip.step(lane, keys) == wanted { return }
  }

  panic("it never happened")
}

test "a chair changes the secret once, and again only after another chair" {
  lane = two_chairs("###############")
  var trip = Journey(lane)
  hold_until(edit trip, lane, right, :emerged)
  for _ in 0..200 { _ = trip.step(lane, Keys {}) }
  expect trip.word == :boat and trip.sittings.size == 1
  hold_until(edit trip, lane, right, :sat)
  expect trip.word == :boat and trip.last_chair() == 1
  hold_until(edit trip, lane, left, :sat)
  expect trip.chain() == [:goat, :boat, :coat]
}

test "a chair catches the secret even within reach of the one that it has just left" {
  lane = small_street(["S.01..M", "#######"], barbers: [Barber("Wen", []), Barber("Bo", [])])
  var trip = Journey(lane)
  hold_until(edit trip, lane, right, :emerged)
  while trip.body.x <= 2950 { _ = trip.step(lane, right) }
  expect trip.body.x < 3050 and trip.last_chair() == 0
  expect trip.step(lane, right) == some(:sat)
}

test "a whisper lasts eighty ticks whatever is held, and leaves the secret in that chair" (
  keys: Keys,
) {
  lane = two_chairs("###############")
  var trip = Journey(lane), ticks = 0
  hold_until(edit trip, lane, right, :sat)
  while trip.phase != :loose {
    trip.drop()
    _ = trip.step(lane, keys)
    ticks += 1
  }

  expect ticks == 80 and trip.body == Body { x: 2500, y: 15000 }
}

test "a fall returns the secret to its last chair, as what it was" {
  lane = two_chairs("#####.........#")
  var trip = Journey(lane)
  hold_until(edit trip, lane, right, :returned)
  expect trip.word == :boat and (trip.body.x, trip.body.y) == (4500, 15000)
}

test "a pit, water or firecrackers before any chair return it to the start" {
  lane = small_street([each("S......M", "S..x...M"), each("#......#", "#~~~~~~#")])
  var trip = Journey(lane)
  hold_until(edit trip, lane, right, :returned)
  expect trip.word == :goat and trip.body.x == 500
}

test "firecrackers are a fall even on firm ground" {
  lane = small_street(["S.x.M", "#####"])
  var trip = Journey(lane)
  hold_until(edit trip, lane, right, :fell)
  expect 2000 <= trip.body.x < 3000
}

test "a leap above the page comes down again, but a rise that never ends is a fall" {
  rows = List.filled(14, "..:.."[..]) + ["S0:#M", "##D##"]
  lane = small_street(rows, barbers: [Barber("Wen", [(:goat, :coat)])])
  var trip = Journey(lane)
  hold_until(edit trip, lane, right, :emerged)
  while trip.body.y >= 15000 { _ = trip.step(lane, right) }
  hold_until(edit trip, lane, Keys {}, :fell)
  expect -16200 < trip.body.y < -16000

  roof = small_street(["S.M"[..]] + List.filled(15, "###"[..]))
  trip = Journey(roof)
  hold_until(edit trip, roof, Keys { is_leaping: true }, :did(:leapt))
  for _ in 0..20 { _ = trip.step(roof, Keys { is_leaping: true }) }
  expect trip.body.y < -2000 and trip.phase == :loose
}

test "whatever reaches the mayor's chair stays there" {
  lane = two_chairs("###############")
  var trip = Journey(lane)
  hold_until(edit trip, lane, right, :arrived)
  trip.drop()
  expect trip.step(lane, left) is none
  expect trip.phase == :arrived and trip.word == :boat
}
