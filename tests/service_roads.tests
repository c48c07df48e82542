// Sends an empty cart for water along a road that no circuit uses.

import random { Rng }
import /haulroad { Mine }
import /src/plan { Cart, Junction, Plan, Stretch, Supply }
import ./pits { straight_road }
import ./plain_plan { metres_of }

// Five trucks haul along two kilometres. The cart is at junction 0, and there's no standpipe yet.
fn pit_without_water() -> Plan {
  Plan {
    ..straight_road([0, 500, 1000, 1500, 2000], 5),
    carts: [Cart { start: 0, capacity: 75_000, speed: 50, load: 0 }],
    standpipes: [],
  }
}

// Adds a two-way road from junction 0, in stretches of these metres north, with a standpipe at its
// far end.
fn add_service_road(edit plan: Plan, pieces: [Int]) {
  var from: Size = 0
  for metres in pieces {
    to = plan.junctions.size
    plan.junctions.push(Junction { east: 0, north: plan.junctions[from].north + metres })
    plan.stretches += [Stretch { from, to, speed: 50 }, Stretch { from: to, to: from, speed: 50 }]
    from = to
  }

  plan.standpipes.push(from)
}

fn with_service_road(pieces: [Int]) -> Plan {
  var plan = pit_without_water()
  add_service_road(edit plan, pieces)
  plan
}

// Returns the seconds that the cart drives before it fills, and the junction where it does.
fn first_drive(plan: Plan) -> (Int, Size) {
  var mine = Mine.new(plan), seconds = 0
  loop {
    mine.run(1)
    match mine.report().carts[0].place {
      :filling(junction) => return (seconds, junction)
      :driving(_) => seconds += 1
      else => expect seconds == 0 and mine.report().seconds < 60
    }
  }
}

test "4,200 metres of service road take 302 seconds, however the map divides them" {
  metres = each(4200, 100, 21, 20)
  expect first_drive(with_service_road(List.filled(4200 / metres, metres))).0 == 302
}

test "a service road that's drawn every 5 metres is refused, if there's a cart to drive it" {
  plan = with_service_road([100] + List.filled(820, 5))
  expect Mine.new(plan) fails :service_road_too_fine(10)
  expect Mine.new(Plan { ..plan, carts: [] }).report().seconds == 0
}

test "a service road's refusal comes after every other" {
  var plan = with_service_road(List.filled(20, 5))
  expect Mine.new(plan) fails :service_road_too_fine(8)
  plan.carts[0].load = 75_001
  expect Mine.new(plan) fails :overfull_cart(0)
  plan.carts[0].load = 0
  plan.supplies = [Supply { junction: 0, capacity: 1000, fill_per_second: 10 }]
  expect Mine.new(plan) fails :supply_without_standpipe(0)
}

test "five stretches under a second are accepted even on a short road, and six on a long one" {
  expect first_drive(with_service_road(List.filled(5, 2))).0 == 5
  expect Mine.new(with_service_road(List.filled(6, 2))) fails :service_road_too_fine(8)
  expect first_drive(with_service_road([4000] + List.filled(6, 2) + [4000])).0 == 288 + 6 + 288
}

test "rounding starts afresh at a branch" {
  // Each half takes 14.4 seconds.
  var plan = with_service_road(List.filled(20, 20))
  expect first_drive(plan).0 == 29
  plan.stretches.push(Stretch { from: 14, to: 1, speed: 50 })
  expect first_drive(plan).0 == 28
}

test "a ring that no circuit uses takes its true time too" {
  var plan = Plan { ..with_service_road(List.filled(50, 20)), circuits: [], trucks: [] }
  plan.stretches = plan.stretches[8..].filter(stretch => stretch.from < stretch.to)
  plan.stretches.push(Stretch { from: plan.standpipes[0], to: 0, speed: 50 })
  expect first_drive(plan).0 == 72
}

// About this many metres, in stretches that are either all alike or uneven.
fn random_pieces(metres: Int, shortest: Int, edit rng: Rng) -> List<Int> {
  (least, spread) = (rng.between(shortest, 60), rng.below(2) * 40)
  var pieces = List<Int>()
  while pieces.sum() < metres { pieces.push(least + rng.below(spread + 1)) }
  pieces
}

test "a service road is either refused or driven in its true time" (seed: u64) {
  set_time_limit(120s)
  var rng = random.new(seed)
  pieces = random_pieces(rng.between(1, 1500), 1, edit rng)
  var plan = with_service_road(pieces), exact = 0.0, shortfall = 0.0
  plan.carts[0].speed = 60
  for edit stretch in plan.stretches[8..] { stretch.speed = rng.between(45, 55) }
  for out in 8..plan.stretches.size by 2 {
    seconds = 3.6 * metres_of(plan, plan.stretches[out]) / F64(plan.stretches[out].speed)
    exact += seconds
    shortfall += max(0.0, 1.0 - seconds)
  }

  // The order of the plan's list makes no difference.
  rng.shuffle(edit plan.stretches[8..])
  _ = Mine.new(plan) catch :service_road_too_fine(stretch) {
    expect stretch >= 8 and pieces.count(metres => metres < 16) > 5
    return
  }

  expect (F64(first_drive(plan).0) - exact).abs() <= 0.501 + min(shortfall, 5.0)
}

test "a cart goes to the nearer of two standpipes, however their roads are drawn" (seed: u64) {
  set_time_limit(120s)
  var rng = random.new(seed), plan = pit_without_water()
  plan.carts[0].speed = rng.between(20, 60)
  add_service_road(edit plan, random_pieces(1200, 14, edit rng).map(metres => -metres))
  add_service_road(edit plan, random_pieces(1000, 14, edit rng))
  expect first_drive(plan).1 == plan.standpipes[1]
}
