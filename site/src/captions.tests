import ./rules/helpers { small_street }
import ./rules/motion { Keys }
import ./rules/words { Barber }

test "the news tells of a fall before any chair, and of a barber who stops a word that he hears right" {
  bo = Barber("Bo", [(:note, :boat), (:goat, :goat)])
  lane = small_street(["S0.M", "####"], barbers: [bo])
  var trip = Journey(lane)
  expect latest_news(trip, lane) is none
  trip.drop()
  expect latest_news(trip, lane) == "Dropped! Back to the start."
  for _ in 0..60 { _ = trip.step(lane, Keys { lean: :right }) }
  expect latest_news(trip, lane) == "Bo hears it right: “the mayor has a goat.”"
  while trip.phase != :loose { _ = trip.step(lane, Keys {}) }
  expect chain_lines(trip, lane) == ["The start: goat", "Bo: goat, heard right"]
}
