import ./helpers { small_street }
import ./words { Barber }

test "a route ends as whatever it brings to the mayor's chair" {
  lane = small_street(["S..0....M", "#########"], barbers: [Barber("Wen", [(:goat, :boat)])])
  expect Route.parse("r120").ending(lane) == some(:boat)
  expect Route.parse("R120").ending(lane) == some(:goat)
  expect Route.parse("r10 l110").ending(lane) is none
}

expect Route.parse(each("q3", "r", "r-1")) fails InvalidRoute {}
