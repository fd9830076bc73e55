test "a barber mishears the words on his sign, and repeats any other" {
  barber = Barber("Old Wen", [(:goat, :boat), (:boat, :coat)])
  expect barber.hear(:goat) == :boat
  expect barber.hear(:boat) == :coat
  expect barber.hear(:coat) == :coat
}

test "a barber catches the words on his sign, even one that he hears right, and no others" {
  wen = Barber("Old Wen", [(:goat, :boat), (:boat, :coat)])
  expect Word.all.filter(it => wen.catches(it)) == [:goat, :boat]
  nosy = Barber("Nosy Wen", [(:goat, :boat), (:boat, :coat), (:hat, :hat)])
  expect Word.all.filter(it => nosy.catches(it)) == [:goat, :boat, :hat]
}

test "a barber may have two chairs, but only if he hears alike in both" {
  wen = Barber("Old Wen", [(:goat, :boat), (:boat, :coat)])
  bo = Barber("Uncle Bo", [(:goat, :note)])
  expect do_namesakes_agree([wen, bo, Barber("Old Wen", [(:boat, :coat), (:goat, :boat)])])
  expect not do_namesakes_agree([wen, bo, Barber("Old Wen", [(:goat, :boat), (:boat, :note)])])
  expect not do_namesakes_agree([wen, bo, Barber("Old Wen", [(:goat, :boat)])])
}

test "a sign can't give one word two lines" {
  wen = Barber("Old Wen", [(:goat, :boat), (:boat, :coat)])
  expect are_signs_true([wen])
  expect not are_signs_true([wen, Barber("Uncle Bo", [(:goat, :boat), (:goat, :coat)])])
}

test "a word sounds like its rhymes and its near misses, and nothing else" {
  expect Word.all.filter(it => it.sounds_like(:goat)) == [:boat, :coat, :note, :ghost]
  expect Word.all.filter(it => it.sounds_like(:bat)) == [:boat, :cat, :hat]
}

expect truth.rumor() == "the mayor has a goat"
expect Word.toast.rumor() == "the mayor has toast"
