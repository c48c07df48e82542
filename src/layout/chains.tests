import /tests/pits { roads_between }

fn chains_between(ends: [(Size, Size)]) -> List<List<Size>> {
  chains_of(roads_between([0, 100, 200, 300, 400], ends, 36))
}

test "a two-way road is a chain each way, however it's listed" {
  expect chains_between([(1, 2), (1, 0), (0, 1), (2, 1)]) == [[2, 0], [3, 1]]
}

test "a chain ends where a stretch joins or leaves" {
  expect chains_between([(0, 1), (1, 2), (2, 3), each((2, 4), (4, 2))]) == [[0, 1], [2], [3]]
  expect chains_between([(0, 1), (1, 2), (1, 2)]) == [[0], [1], [2]]
}

test "a ring is one chain" {
  expect chains_between([(1, 2), (0, 1), (2, 0)]) == [[0, 2, 1]]
}

test "every stretch is in one chain, and leads on to the next" (drawn: List<(u8, u8)>) {
  ends = drawn.map(((from, step)) => (Size(from % 5), Size((from % 5 + 1 + step % 4) % 5)))
  chains = chains_between(ends)
  expect chains.flat_map(chain => chain).sorted() == List.filled_by(ends.size, at => at)
  for chain in chains {
    for at in 1..chain.size { expect ends[chain[at - 1]].1 == ends[chain[at]].0 }
  }
}
