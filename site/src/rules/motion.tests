import ./helpers { small_street }

const right = Keys { lean: :right }
const up = Keys { is_leaping: true }
const up_and_right = Keys { lean: :right, is_leaping: true }

// Where a word goes from the start, while the same keys are held, for up to three seconds.
fn trail(word: Word, keys: Keys, rows: [Str]) -> List<Body> {
  lane = small_street(rows)
  var figure = Body.at(lane.start), bodies = List<Body>()
  while bodies.size < 180 and not figure.has_fallen(word, lane) {
    _ = advance(edit figure, word, keys, lane)
    bodies.push(figure)
  }

  bodies
}

// The words that get to a place, while the same keys are held.
fn who_gets(keys: Keys, rows: [Str], is_there: fn(Body) -> Bool) -> List<Word> {
  Word.all.filter(word => trail(word, keys, rows).any(is_there))
}

fn tiles_risen(word: Word, keys: Keys, rows: [Str]) -> Int {
  (15000 - (trail(word, keys, rows).map(it => it.y).min() else 15000)) / 1000
}

test "each word leaps its own height" {
  heights = [Word.goat, :boat, :coat, :note, :cat, :hat, :ghost, :toast, :post].map(
    word => tiles_risen(word, up, ["SM", "##"])
  )
  expect heights == [3, 0, 1, 0, 2, 0, 2, 7, 1]
}

test "an awning springs a goat, and is only a shelf to a cat" {
  expect tiles_risen(:goat, Keys {}, ["SM", "^#"]) == 6
  expect tiles_risen(:cat, Keys {}, ["SM", "^#"]) == 0
}

test "a shelf can be leapt through and stood on, but a wall can't" {
  expect trail(:goat, up, ["=.", "..", "SM", "##"]).last()?.y == 12000
  expect trail(:goat, up, ["#.", "..", "SM", "##"]).last()?.y == 15000
}

test "only a boat sails a basin" {
  expect who_gets(right, ["S.........M", "##~~~~~~~~#"], it => it.x > 10000) == [:boat]
}

test "only a coat rises on hot air, though a bat needs none" {
  rows = [".::", ".::", ".::", "M::", "S::", "#DD"]
  expect who_gets(right, rows, it => it.y < 11000) == [:coat, :bat]
}

test "only a note bounces on a whistler" {
  expect who_gets(Keys {}, ["SM", "W#"], it => it.y < 12000 and it.speed_y > 0) == [:note]
}

test "only a cat climbs a pole" {
  rows = List.filled(10, ".|"[..]) + ["M|", "S|", "##"]
  expect who_gets(up_and_right, rows, it => it.y < 5000) == [:cat, :bat]
}

test "only a hat skims a gap of nine tiles" {
  rows = ["S.........M", "#.........#"]
  expect who_gets(up_and_right, rows, it => it.x > 9000 and it.is_standing) == [:hat]
}

test "a bat falls upward, and hangs from a ceiling or is lost in the sky" {
  expect trail(:bat, Keys {}, ["##", "..", "..", "SM", "##"]).last()?.y == 12800
  expect trail(:bat, Keys {}, ["SM", "##"]).size < 180
}

test "only a ghost passes through a paper screen, whether it's a wall or a floor" {
  expect who_gets(right, ["###", "S%M", "###"], it => it.x > 2000) == [:ghost]
  expect who_gets(Keys {}, ["SM", "%#"], it => it.y > 15000) == [:ghost]
}

test "only post goes through a letterbox, and a held key doesn't send it back" {
  rows = ["######", "#S##.#", "#a#Ma#", "######"]
  expect who_gets(up, rows, it => it.x > 3000) == [:post]
  expect trail(:post, up, rows)[60..].all(it => it.x == 4500)
}

test "a held key gives one leap" {
  expect trail(:goat, up, ["SM", "##"])[60..].all(it => it.is_standing)
}
