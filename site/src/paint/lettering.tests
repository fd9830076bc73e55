import ../rules/words { Word }

test "the alphabet has every letter of every rumor" (word: Word) {
  expect word.rumor().bytes
    .all(symbol => symbol == ' ' or not letter_for(symbol).strokes.is_empty())
}
