// Gives carts a choice of standpipes, on a road with no trucks.

import /src/plan { Cart, Plan, Supply }
import ./pits { empty_cart, level_road }
import ./shifts { draws, expect_full_after, report_after }

const store = Supply { junction: 0, capacity: 50_000, fill_per_second: 200 }

// The cart is a minute from the supply at junction 0, and two from the standpipe at junction 2.
fn between(supply: Supply) -> Plan {
  Plan {
    ..level_road([0, 500, 1500], 30),
    carts: [empty_cart(1, 20_000)],
    standpipes: [0, 2],
    supplies: [supply],
  }
}

fn litres_drawn(plan: Plan, seconds: u32 = 3600) -> List<Int> {
  draws(report_after(plan, seconds)).map(millilitres => millilitres / 1000)
}

test "a cart fills at a near supply that's full and quick" {
  expect_full_after(between(store), 0, 161)
  expect litres_drawn(between(store)) == [20_000, 0]
}

test "a cart drives further rather than use a supply that's empty, low or slow" {
  plan = between(
    each(
      Supply { ..store, level: 0 },
      Supply { ..store, level: 500 },
      Supply { ..store, fill_per_second: 50 },
    )
  )
  expect_full_after(plan, 0, 221)
  expect litres_drawn(plan) == [0, 20_000]
}

test "a tie between standpipes goes to the nearest" {
  // At 125 litres a second, either takes 220 seconds.
  (fill_per_second, drawn) = each((125, [20_000, 0]), (124, [0, 20_000]))
  var plan = between(Supply { ..store, fill_per_second })
  expect litres_drawn(plan) == drawn
  plan.standpipes.reverse()
  expect litres_drawn(plan) == drawn.reversed()
}

test "a cart allows for the water that will flow in while it drives and fills" {
  expect_full_after(between(Supply { ..store, level: 0, inflow: 130 * 3600 }), 0, 161)
}

test "a cart allows for another that's already filling, or starts to in the same second" {
  // The other's turn either lasts too long or takes the water.
  (capacity, level) = each((25_000, 50_000), (10_000, 10_000))
  var plan = between(Supply { ..store, junction: 2, level })
  plan.junctions = level_road([0, 1000, 1500], 30).junctions
  plan.carts.push(empty_cart(2, capacity))
  expect litres_drawn(plan) == [20_000, capacity]
}

test "two carts don't set off for water that's only enough for one" {
  var plan = between(Supply { ..store, level: 20_000 })
  plan.carts.push(Cart { ..plan.carts[0], speed: each(20, 30) })
  expect report_after(plan, 1).carts.count(cart => cart.place == :driving(3)) == 1
  expect litres_drawn(plan) == [20_000, 20_000]
}

test "a cart allows for one that set off earlier, by how far that one has still to go" {
  // The second cart is left short at junction 2, and chooses again after 46 seconds. It's 120 from
  // junction 1, where the first cart will arrive in 195, or else in 105 and keep it waiting.
  (speed, goes_to) = each((15, 4), (24, 2))
  plan = Plan {
    ..level_road([-1000, 0, 1000, 2500], 45),
    carts: [Cart { ..empty_cart(0, 40_000), speed }, empty_cart(2, 20_000)],
    standpipes: [1, 2, 3],
    supplies: [
      Supply { junction: 1, capacity: 500_000, fill_per_second: 200 },
      Supply { junction: 2, capacity: 4900, fill_per_second: 200 },
    ],
  }

  expect report_after(plan, 46).carts[1].place == :driving(goes_to)
}

test "a cart doesn't drive to a supply where it expects no water" {
  plan = Plan { ..between(Supply { ..store, level: 0 }), standpipes: [0] }
  expect [1, 21, 3600].all(seconds => report_after(plan, u32(seconds)).carts[0].place == :parked(1))
}

test "a cart leaves the supply where it stands for a standpipe that's much quicker" {
  var plan = between(Supply { ..store, fill_per_second: 10 })
  plan.carts[0] = Cart { start: 0, capacity: 20_000, load: each(0, 10_000) }
  expect litres_drawn(plan)[0] == 0
  expect report_after(plan, 281).carts[0].carrying == 20_000_000
}

test "a cart that's left short rests, and only goes on for more if it's low" {
  (level, drawn_elsewhere) = each((4999, 15_001), (5000, 0))
  var plan = between(Supply { ..store, level })
  plan.carts[0].start = 0
  rest_ends: u32 = if level == 5000 { 47 } else { 46 }
  expect report_after(plan, rest_ends - 1).carts[0].place == :parked(0)
  expect (report_after(plan, rest_ends).carts[0].place == :driving(0)) == (drawn_elsewhere > 0)
  expect litres_drawn(plan) == [level, drawn_elsewhere]
}
