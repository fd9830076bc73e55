import ./helpers { small_street }

test "a plan gives the tiles, the chairs and the letterboxes" {
  wen = Barber("Old Wen", [(:goat, :boat)])
  lane = small_street(["Sa0aM", "#~#=#"], barbers: [wen])
  expect lane.start == Spot { x: 500, y: 15000 }
  expect lane.chairs == [Chair { spot: Spot { x: 2500, y: 15000 }, barber: wen }]
  expect lane.mayors_chair == Spot { x: 4500, y: 15000 }
  expect lane.letterboxes.map(it => (it.spot.x, it.twin.x)) == [(1500, 3500), (3500, 1500)]
  expect lane.tile_at(1000, 15000) == :water and lane.tile_at(999, 15000) == :wall
  expect lane.tile(2, 14) == :air
}

test "a street is walled at its ends, and open above and below" {
  lane = small_street(["SM", "##"])
  expect lane.tile_at(-1, 0) == :wall and lane.tile(2, -5) == :wall
  expect lane.tile(0, -1) == :air and lane.tile(0, 16) == :air
}

test "a faulty plan is refused" {
  expect Street.parse("", []) fails InvalidPlan.wrong_shape
  expect small_street(["SM", "#"]) fails InvalidPlan.wrong_shape
  expect small_street(["S0M"]) fails InvalidPlan.unknown_symbol('0')
  expect small_street(["S.."]) fails InvalidPlan.wrong_count('M')
  expect small_street(["SaM"]) fails InvalidPlan.wrong_count('a')
}
