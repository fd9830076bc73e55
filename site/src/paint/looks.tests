import ../rules/town { levels }

test "no two barbers in a street share a robe or a head" {
  looks = levels[each(0..levels.size)].street.chairs.map(it => look_of(it.barber.name))
  expect Set.of(looks.map(it => it.robe.color)).size == looks.size
  expect Set.of(looks.map(it => it.head)).size == looks.size
}

test "no two barbers in the town share a face" {
  names = Set.of(levels.flat_map(it => it.street.chairs.map(chair => chair.barber.name)))
  var faces = Set<(Head, Whiskers, Hair)>()
  for name in names {
    look = look_of(name)
    expect not faces.has((look.head, look.whiskers, look.hair))
    faces.add((look.head, look.whiskers, look.hair))
  }
}
