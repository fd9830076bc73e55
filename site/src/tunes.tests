expect pitch_of(0) == 220.0 and pitch_of(5) == 440.0

test "every happening has a sound that can be heard, and isn't loud" (
  happening: Happening,
  word: Word,
) {
  sounds = sounds_for(happening, word)
  expect not sounds.is_empty()
  expect sounds.all(it => 80.0 < it.pitch < 5000.0 and 0.0 < it.loudness < 0.4 and it.length > 0.05)
}
