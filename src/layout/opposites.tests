fn joining(ends: [(Size, Size)]) -> List<Stretch> {
  ends.map(((from, to)) => Stretch { from, to, speed: 36 })
}

test "the two lanes of a road are each other's opposites, wherever they're listed" {
  expect opposites_of(joining([(0, 1), (1, 2), (2, 1), (1, 0)]))
    == [some(3), some(2), some(1), some(0)]
}

test "a one-way loop has no opposites, even where two lanes run side by side" {
  expect opposites_of(joining([(0, 1), (0, 1), (1, 2), (2, 0)])) == [none, none, none, none]
}

test "of several lanes the other way, the first is the opposite" {
  expect opposites_of(joining([(1, 0), (0, 1), (1, 0), (0, 1)]))
    == [some(1), some(0), some(1), some(0)]
}
