import ./helpers { small_street }
import ./route { Press }
import ./words { Barber }

const left = Keys { lean: :left }
const right = Keys { lean: :right }

fn two_chairs(floor: Str) -> Street {
  wen = Barber("Wen", [(:goat, :boat), (:boat, :coat), (:post, :toast)])
  small_street(["S.0.1.........M", floor], barbers: [wen, Barber("Bo", [(:boat, :post)])])
}

fn hold_until(edit trip: Journey, lane: Street, keys: Keys, wanted: Happening) {
  for _ in 0..600 {
    if trip.step(lane, keys) == wanted { return }
  }

  panic("it never happened")
}

test "a chair changes the secret once, and again only after another chair" {
  lane = two_chairs("###############")
  var trip = Journey(lane)
  hold_until(edit trip, lane, right, :emerged)
  for _ in 0..200 { _ = trip.step(lane, Keys {}) }
  expect trip.word == :boat and trip.sittings.size == 1
  hold_until(edit trip, lane, right, :sat)
  expect trip.word == :post and trip.last_chair() == 1
  hold_until(edit trip, lane, left, :sat)
  expect trip.words_so_far() == [:goat, :boat, :post, :toast]
}

test "the chairs of barbers who don't list the word are just like open air, for any keys" (
  word: Word,
  presses: List<(Press, u8)>,
) {
  first = Barber("Wen", [(:goat, word)])
  other = Barber("Bo", Word.all.filter(it => it != word).map(it => (it, word)))
  (roof, floor) = ("###########", "###########")
  lane = small_street(
    [roof, "1...2...3.#", "...........", "4.5S0.6.7#M", floor],
    barbers: [first] + List.filled(7, other),
  )
  bare = small_street([roof, "..........#", "...........", "...S0....#M", floor], barbers: [first])
  var trip = Journey(lane)
  hold_until(edit trip, lane, right, :emerged)
  var plain = copy trip
  for (press, ticks) in presses {
    for _ in 0..ticks % 64 {
      expect trip.step(lane, press.keys) == plain.step(bare, press.keys) and trip == plain
    }
  }
}

test "a barber who was passed isn't the last chair, and catches a word on his sign later" {
  barbers = [Barber("Wen", [(:boat, :coat)]), Barber("Bo", [(:goat, :boat)])]
  lane = small_street(["S.0...1...M", "###########"], barbers: barbers)
  var trip = Journey(lane)
  while trip.body.x < 3500 { _ = trip.step(lane, right) }
  trip.drop()
  hold_until(edit trip, lane, Keys {}, :returned)
  expect trip == Journey(lane)
  hold_until(edit trip, lane, right, :sat)
  hold_until(edit trip, lane, left, :sat)
  expect trip.sittings.map(it => (it.chair, it.heard)) == [(1, :boat), (0, :coat)]
}

test "going past one barber doesn't make the last one listen again, but sitting with him does" {
  does_bo_stop_it = each(false, true)
  bo = if does_bo_stop_it { Barber("Bo", [(:boat, :boat)]) } else { Barber("Bo", []) }
  wen = Barber("Wen", [(:goat, :boat), (:boat, :coat)])
  lane = small_street(["S.0.1.........M", "###############"], barbers: [wen, bo])
  var trip = Journey(lane)
  while trip.body.x < 5500 { _ = trip.step(lane, right) }
  while trip.body.x > 1000 { _ = trip.step(lane, left) }
  expect trip.sittings.size == (if does_bo_stop_it { 3 } else { 1 })
  expect trip.words_so_far()
    == (if does_bo_stop_it { [:goat, :boat, :coat] } else { [:goat, :boat] })
}

test "a chair catches the secret even within reach of the one that it has just left" {
  barbers = [Barber("Wen", [(:goat, :coat)]), Barber("Bo", [(:coat, :goat)])]
  lane = small_street(["S.01..M", "#######"], barbers: barbers)
  var trip = Journey(lane)
  hold_until(edit trip, lane, right, :emerged)
  while trip.body.x <= 2950 { _ = trip.step(lane, right) }
  expect trip.body.x < 3050 and trip.last_chair() == 0
  expect trip.step(lane, right) == some(:sat)
}

test "a whisper lasts eighty ticks whatever is held, and leaves the secret in that chair" (
  keys: Keys,
) {
  lane = two_chairs("###############")
  var trip = Journey(lane), ticks = 0
  hold_until(edit trip, lane, right, :sat)
  while trip.phase != :loose {
    trip.drop()
    _ = trip.step(lane, keys)
    ticks += 1
  }

  expect ticks == 80 and trip.body == Body { x: 2500, y: 15000 }
}

test "a fall returns the secret to its last chair, as what it was" {
  lane = two_chairs("#####.........#")
  var trip = Journey(lane)
  hold_until(edit trip, lane, right, :returned)
  expect trip.word == :post and (trip.body.x, trip.body.y) == (4500, 15000)
}

test "a pit, water or firecrackers before any chair return it to the start" {
  lane = small_street([each("S......M", "S..x...M"), each("#......#", "#~~~~~~#")])
  var trip = Journey(lane)
  hold_until(edit trip, lane, right, :returned)
  expect trip.word == :goat and trip.body.x == 500
}

test "firecrackers are a fall even on firm ground" {
  lane = small_street(["S.x.M", "#####"])
  var trip = Journey(lane)
  hold_until(edit trip, lane, right, :fell)
  expect 2000 <= trip.body.x < 3000
}

test "a leap above the page comes down again, but a rise that never ends is a fall" {
  rows = List.filled(14, "..:.."[..]) + ["S0:#M", "##D##"]
  lane = small_street(rows, barbers: [Barber("Wen", [(:goat, :coat)])])
  var trip = Journey(lane)
  hold_until(edit trip, lane, right, :emerged)
  while trip.body.y >= 15000 { _ = trip.step(lane, right) }
  hold_until(edit trip, lane, Keys {}, :fell)
  expect -16200 < trip.body.y < -16000

  roof = small_street(["S.M"[..]] + List.filled(15, "###"[..]))
  trip = Journey(roof)
  hold_until(edit trip, roof, Keys { is_leaping: true }, :did(:leapt))
  for _ in 0..20 { _ = trip.step(roof, Keys { is_leaping: true }) }
  expect trip.body.y < -2000 and trip.phase == :loose
}

test "whatever reaches the mayor's chair stays there" {
  lane = two_chairs("###############")
  var trip = Journey(lane)
  hold_until(edit trip, lane, right, :arrived)
  trip.drop()
  expect trip.step(lane, left) is none
  expect trip.phase == :arrived and trip.word == :post
}
