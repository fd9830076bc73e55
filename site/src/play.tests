import ./controls { holding }
import ./rules/motion { Keys }

test "a second is sixty ticks at any frame rate" {
  frames = each(20, 60, 144)
  var game = Play(0), trip = Journey(levels[0].street), holds = holding(Keys { lean: :right })
  for _ in 0..frames { _ = game.pass_time(1.001 / F64(frames), edit holds) }

  for _ in 0..60 { _ = trip.step(levels[0].street, Keys { lean: :right }) }
  expect game.trip.body == trip.body
}

test "the camera stops at the ends of the street" {
  var game = Play(0)
  game.pan(-9000.0, 1000.0)
  expect game.camera_x == 500.0
  game.pan(9000.0, 1000.0)
  expect game.camera_x == 100.0 * 50.0 - 500.0
}

test "landing throws off some ink, which soon dries" {
  var game = Play(0), holds = Holds()
  expect game.pass_time(0.1, edit holds) == [:did(:landed)]
  expect game.splashes.size == 1
  _ = game.pass_time(1.0, edit holds)
  expect game.splashes.is_empty()
}

test "each demonstration ends as a goat, whatever is held, and pauses before it's over" {
  var game = Play.demonstration(each(0..levels.size)), holds = holding(Keys { lean: :left })
  for _ in 0..600 {
    if game.pass_time(0.1, edit holds).has(:arrived) { break }
  }

  expect game.trip.phase == :arrived and game.trip.word == :goat and not game.is_over()
  _ = game.pass_time(1.0, edit holds)
  expect game.is_over()
}

test "going back cuts to the chair, and paints the secret there at once" {
  var game = Play.demonstration(0), holds = Holds()
  while not game.is_over() {
    _ = game.pass_time(0.11, edit holds)
    game.follow(0.11, 1000.0)
  }

  game.go_back(1)
  expect game.position() == (1225.0, 350.0) and game.camera_x == 1225.0 and game.splashes.is_empty()
}
