import ./controls { holding }
import ./rules/motion { Keys }

test "a second is sixty ticks at any frame rate" {
  frames = each(20, 60, 144)
  var play = Play(0), trip = Journey(levels[0].street), holds = holding(Keys { lean: :right })
  for _ in 0..frames { _ = play.pass_time(1.001 / F64(frames), edit holds) }

  for _ in 0..60 { _ = trip.step(levels[0].street, Keys { lean: :right }) }
  expect play.trip.body == trip.body
}

test "the camera stops at the ends of the street" {
  var play = Play(0)
  play.pan(-9000.0, 1000.0)
  expect play.camera_x == 500.0
  play.pan(9000.0, 1000.0)
  expect play.camera_x == 100.0 * 50.0 - 500.0
}

test "landing throws off some ink, which soon dries" {
  var play = Play(0), holds = Holds()
  expect play.pass_time(0.1, edit holds) == [:did(:landed)]
  expect play.splashes.size == 1
  _ = play.pass_time(1.0, edit holds)
  expect play.splashes.is_empty()
}

test "each demonstration ends as a goat, whatever is held, and pauses before it's over" {
  var play = Play.demonstration(each(0..levels.size)), holds = holding(Keys { lean: :left })
  for _ in 0..600 {
    if play.pass_time(0.1, edit holds).has(:arrived) { break }
  }

  expect play.trip.phase == :arrived and play.trip.word == :goat and not play.is_over()
  _ = play.pass_time(1.0, edit holds)
  expect play.is_over()
}

test "going back cuts to the chair, and paints the secret there at once" {
  var play = Play.demonstration(0), holds = Holds()
  while not play.is_over() {
    _ = play.pass_time(0.11, edit holds)
    play.follow(0.11, 1000.0)
  }

  play.go_back(1)
  expect play.position() == (1225.0, 350.0) and play.camera_x == 1225.0 and play.splashes.is_empty()
}
