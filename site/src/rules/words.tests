test "a barber mishears the words on his sign, and repeats any other" {
  barber = Barber("Old Wen", [(:goat, :boat), (:boat, :coat)])
  expect barber.hear(:goat) == :boat
  expect barber.hear(:boat) == :coat
  expect barber.hear(:coat) == :coat
}

test "a word sounds like its rhymes and its near misses, and nothing else" {
  expect Word.all.filter(it => it.sounds_like(:goat)) == [:boat, :coat, :note, :ghost]
  expect Word.all.filter(it => it.sounds_like(:bat)) == [:boat, :cat, :hat]
}

expect truth.rumor() == "the mayor has a goat"
expect Word.toast.rumor() == "the mayor has toast"
