import ./helpers { small_street }

test "a plan gives the tiles, the chairs and the letterboxes" {
  wen = Barber("Old Wen", [(:goat, :boat)])
  lane = small_street(["Sa0aM", "#~#=#"], barbers: [wen])
  expect lane.start == Spot { x: 500, y: 15000 }
  expect lane.chairs == [Chair { spot: Spot { x: 2500, y: 15000 }, barber: wen }]
  expect lane.mayors_chair == Spot { x: 4500, y: 15000 }
  expect lane.letterboxes.map(it => (it.spot.x, it.twin.x)) == [(1500, 3500), (3500, 1500)]
  expect lane.tile_at(1000, 15000) == :water and lane.tile_at(999, 15000) == :wall
  expect lane.tile(2, 14) == :air
}

// The claims about walls and falls look tiles up as the code does, so they rely on this.
test "every cell has the tile that its plan gives it" (tiles: List<Tile>) {
  cells = List.filled_by(45, at => tiles.get(at) else :air)
  rows =
    List.filled_by(15, row => cells[row * 3..row * 3 + 3].map(it => "{Char(it.symbol)}").join(""))
  lane = Street.parse(rows.join("\n") + "\nS.M", [])
  for at, tile in cells { expect lane.tile(at % 3, at / 3) == tile }
  for column in 0..3 { expect lane.tile(column, -7) == cells[column] }
}

test "a street is walled at its ends, and open above and below" {
  lane = small_street(["SM", "##"])
  expect lane.tile_at(-1, 0) == :wall and lane.tile(2, -5) == :wall
  expect lane.tile(0, -1) == :air and lane.tile(0, 16) == :air
}

test "a faulty plan is refused" {
  expect Street.parse("", []) fails InvalidPlan.wrong_shape
  expect small_street(["SM", "#"]) fails InvalidPlan.wrong_shape
  expect small_street(["S0M"]) fails InvalidPlan.unknown_symbol('0')
  expect small_street(["S.."]) fails InvalidPlan.wrong_count('M')
  expect small_street(["SaM"]) fails InvalidPlan.wrong_count('a')
}
