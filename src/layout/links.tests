import /tests/pits { level_road }
import ../layout { Layout }
import ../plan { Cart }

fn links_in(plan: Plan) -> List<Link> { Layout.of(plan).routes.links }

fn ends_of(plan: Plan) -> List<(Size, Size)> { links_in(plan).map(link => (link.from, link.to)) }

test "short stretches are joined up to 250 metres, and at the same junctions both ways" {
  plan = level_road([0, 100, 200, 250, 300, 400, 1400], 36)
  expect ends_of(plan) == [(0, 3), (3, 5), (5, 6), (6, 5), (5, 3), (3, 0)]
  expect links_in(plan).flat_map(link => link.stretches) == List.filled_by(12, at => at)
}

test "a link ends at a standpipe, and where a cart starts" {
  plan = Plan {
    ..level_road([0, 20, 40, 60, 80], 36),
    standpipes: [1],
    carts: [Cart { start: 3, capacity: 1 }],
  }

  expect ends_of(plan) == [(0, 1), (1, 3), (3, 4), (4, 3), (3, 1), (1, 0)]
}
