// The journey as it would be if this chair had caught it, wherever it really is.
pub fn put_in_chair(take trip: Journey, lane: Street, index: Int) -> Journey {
  require lane.chairs[index].barber.catches(trip.word)

  trip.sit(lane, index)
  trip
}

pub fn is_caught_by(figure: Body, chair: Spot) -> Bool { is_in_chair(figure, chair) }
