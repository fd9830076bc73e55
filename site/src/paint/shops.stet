// Each barber at his chair, and the mayor at the last one.
import ../rules/journey { Journey, whisper_ticks }
import ../rules/street { Chair, Street }
import ../rules/words { Word }
import ./brush { Brush, Placing, wave }
import ./colors { gold, paper, vermilion }
import ./looks { look_of }
import ./people { Person, paint_barber, paint_chair, paint_mayor, paint_scissors }
import ./props { sparks }
import ./signs { lift_of, paint_mayors_sign, paint_sign }
import ./units { point_of }

const margin = 130.0

pub fn paint_shops(tip: Brush, lane: Street, trip: Journey, left: F64, right: F64, seconds: F64) {
  each_in_view(tip, lane, left, right, (index, chair) => {
    shop(tip, chair, index, trip, seconds + F64(index))
  })

  (x, y) = point_of(lane.mayors_chair)
  tip.at(x, y, () => last_chair(tip, seconds))
}

pub fn paint_signs(tip: Brush, lane: Street, trip: Journey, left: F64, right: F64, seconds: F64) {
  each_in_view(tip, lane, left, right, (index, chair) => {
    own_seconds = seconds + F64(index)
    sign = Placing { y: -lift_of(chair, lane), turn: wave(own_seconds) * 0.012 }
    tip.place(sign, () => paint_sign(tip, chair.barber, lit_word(trip, index), own_seconds))
  })

  (x, y) = point_of(lane.mayors_chair)
  tip.at(x + 20.0, y - 132.0, () => paint_mayors_sign(tip))
}

fn each_in_view(tip: Brush, lane: Street, left: F64, right: F64, paint: fn(Int, Chair)) {
  for index, chair in lane.chairs {
    (x, y) = point_of(chair.spot)
    if left - margin < x < right + margin { tip.at(x, y, () => paint(index, chair)) }
  }
}

// The word whose line is lit over a chair: the one that its barber would hear, or is hearing.
pub fn lit_word(trip: Journey, index: Int) -> Word? {
  if trip.last_chair() != index { return trip.word }
  if trip.phase is :seated(_) { trip.sittings.last()?.told } else { none }
}

fn shop(tip: Brush, chair: Chair, index: Int, trip: Journey, seconds: F64) {
  is_last_used = trip.last_chair() == index
  var person = Person { hand: (24, -66) }
  var bow = wave(seconds * 1.5) * 0.025
  if is_last_used { tip.glow("#ffd166", 0, -34, 80) }
  if is_last_used and trip.phase is :seated(ticks_left) {
    person.is_whispering = ticks_left < whisper_ticks / 2
    person.hand = if person.is_whispering { (21, -76) } else { (-13, -84) }
    bow = 0.16
    for (x, y) in [(-72.0, -84.0), (92.0, -72.0), (-54.0, -36.0)] {
      tip.at(x, y, () => sparks(tip, x, seconds))
    }
  }

  tip.place(Placing { x: 50, widen: -1, turn: bow }, () => {
    paint_barber(tip, look_of(chair.barber.name), person)
    if bow < 0.1 { paint_scissors(tip, person.hand, seconds) }
  })

  paint_chair(tip, vermilion)
}

fn last_chair(tip: Brush, seconds: F64) {
  tip.glow("#ffd166", 0, -40, 110)
  paint_chair(tip, gold)
  tip.place(Placing { x: 68, widen: -1 }, () => {
    paint_mayor(tip, Person { hand: (36, -66.0 + wave(seconds * 4.0) * 6.0) })

    // He's still in his lather.
    for (x, y) in [(-2.0, -73.0), (6.0, -70.0), (14.0, -74.0)] { tip.dab(paper, x, y, 6) }
  })
}
