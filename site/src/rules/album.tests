import ./town { levels }

test "the album counts each truth and each word once" {
  var album = Album {}
  for (index, word) in [(0, Word.goat), (0, :goat), (0, :note), (1, :note), (1, :coat)] {
    album.record(Parade { street: levels[index].name, word })
  }

  expect album.parades.size == 4
  expect album.truth_count(levels) == 1 and album.word_count() == 3
  expect album.next_level(levels) == 2
  expect album.next_level(levels[..2]) == 1
  expect album.next_level(levels[..1]) == 0
}
