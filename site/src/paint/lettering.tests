import ../rules/town { levels }
import ../rules/words { Word }

test "the alphabet has every letter of every rumor" (word: Word) {
  expect word.rumor().bytes
    .all(symbol => symbol == ' ' or not letter_for(symbol).strokes.is_empty())
}

test "it has every letter of every barber's name too" {
  for chair in levels[each(0..levels.size)].street.chairs {
    expect chair.barber.name.bytes.all(
      symbol => symbol == ' ' or not letter_for(symbol).strokes.is_empty()
    )
  }
}

// Where the brush comes down for each stroke of a text, measured from the text's middle.
pub fn first_touches(text: Str) -> List<Point> {
  var touches = List<Point>(), left = -width_of(text) / 2.0
  for symbol in text.bytes {
    for points in letter_for(symbol).strokes { touches.push((left + points[0].0, points[0].1)) }
    left += letter_for(symbol).width
  }

  touches
}
