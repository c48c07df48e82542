// Fills carts at standpipes with and without a supply.

import /haulroad { Mine }
import /src/plan { Cart, Plan, Supply }
import /src/report { Report, SupplyReport }
import /src/weather { Weather }
import ./pits { empty_cart, level_road }
import ./shifts { draws, expect_full_after, report_after }

// Two empty carts are at a standpipe. The one of 20,000 litres has the given number.
fn two_carts(smaller: Size) -> Plan {
  var plan = Plan { ..level_road([0, 500], 30), carts: [empty_cart(0, 30_000)], standpipes: [0] }
  plan.carts.insert(smaller, empty_cart(0, 20_000))
  plan
}

fn waits(report: Report) -> List<Int> { report.carts.map(cart => cart.waiting_seconds) }

test "a standpipe with no supply fills its carts together" {
  smaller = each(0, 1)
  plan = two_carts(smaller)
  expect_full_after(plan, smaller, 101)
  expect_full_after(plan, 1 - smaller, 151)
  report = report_after(plan, 3600)
  expect draws(report) == [50_000_000] and waits(report) == [0, 0]
}

test "what's drawn at a standpipe that's listed twice is under its first entry" {
  plan = Plan { ..two_carts(0), standpipes: [1, 0, 0] }
  expect draws(report_after(plan, 3600)) == [0, 50_000_000, 0]
}

test "a store takes in its inflow exactly, and spills what doesn't fit, whatever the weather" {
  plan = Plan {
    ..level_road([0, 500], 30),
    weather: each(Weather { evaporation: 9000 }, Weather { evaporation: 0, rain: 9000 }),
    standpipes: [0],
    supplies: [
      Supply { junction: 0, capacity: 10_000, fill_per_second: 200, level: 4000, inflow: 1000 },
    ],
  }

  expect report_after(plan, 1).supplies[0].level == 4_000_277
  expect report_after(plan, 3600).supplies[0].level == 5_000_000
  expect report_after(plan, 12 * 3600).supplies
    == [SupplyReport { level: 10_000_000, inflow: 12_000_000, spilled: 6_000_000 }]
}

// An empty cart is at a bore of 10 litres a second, whose store holds this many.
fn at_a_bore(capacity: Int) -> Plan {
  Plan {
    ..level_road([0, 500], 30),
    carts: [empty_cart(0, 20_000)],
    standpipes: [0],
    supplies: [Supply { junction: 0, capacity, fill_per_second: 10, inflow: 36_000 }],
  }
}

test "a store of no capacity never delivers" {
  report = report_after(at_a_bore(0), 3600)
  expect report.carts[0].loaded == 0 and report.supplies[0].spilled == 36_000_000
}

test "a store of one second's inflow delivers at the bore's rate" {
  expect_full_after(at_a_bore(10), 0, 2001)
  expect report_after(at_a_bore(10), 3600).supplies[0].spilled == 16_000_000
}

const large_store = Supply { junction: 0, capacity: 100_000, fill_per_second: 100 }

fn two_at_a_store(smaller: Size) -> Plan { Plan { ..two_carts(smaller), supplies: [large_store] } }

test "supplies are reported in the order that the plan lists them" {
  plan = Plan {
    ..level_road([0, 500], 30),
    standpipes: [0, 0, 1],
    supplies: [Supply { ..large_store, junction: 1, level: 7 }, large_store],
  }

  expect report_after(plan, 1).supplies.map(supply => supply.level) == [7000, 100_000_000]
}

test "a supply needs a standpipe to itself, and no store or cart may start above its capacity" {
  smaller = each(0, 1)
  var plan = two_at_a_store(smaller)
  plan.carts[smaller].load = 20_001
  expect Mine.new(plan) fails :overfull_cart(smaller)
  plan.supplies.push(large_store)
  expect Mine.new(plan) fails :second_supply(1)
  plan.supplies[0].level = 100_001
  expect Mine.new(plan) fails :overfull_store(0)
  plan.supplies[0].junction = each(1, 2)
  expect Mine.new(plan) fails :supply_without_standpipe(0)
}

test "a plan with another fault is refused for that, and not for its water" {
  var plan = level_road([0, 1, 2, 3], 30)
  plan.standpipes = [0]
  plan.supplies = [Supply { ..large_store, junction: 1 }]
  plan.carts = [Cart { start: 0, capacity: 1, load: 2 }]
  expect Mine.new(plan) fails :drawn_too_finely(0, 0)
}

test "a supply fills one cart and then the next, by the tie rule, at its own rate" {
  smaller = each(0, 1)
  (plan, larger) = (two_at_a_store(smaller), 1 - smaller)
  expect_full_after(plan, smaller, 201)
  expect_full_after(plan, larger, 501)
  expect [1, 200, 201].map(seconds => report_after(plan, u32(seconds)).carts[larger].place)
    == [:waiting(0), :waiting(0), :filling(0)]

  report = report_after(plan, 501)
  expect waits(report)[smaller] == 0 and waits(report)[larger] == 200
  expect report.supplies[0].level == 50_000_000 and draws(report) == [50_000_000]
}

test "a supply fills no faster than the cart can take it" {
  var plan = two_at_a_store(0)
  plan.carts[0].fill_per_second = 40
  expect_full_after(plan, 0, 501)
}

test "a turn ends in the second that the store can't keep up, with what was left in it" {
  smaller = each(0, 1)
  var plan = two_at_a_store(smaller)
  plan.supplies[0].level = 25_050
  expect report_after(plan, 251).carts[1 - smaller].place == :filling(0)
  report = report_after(plan, 252)
  larger = report.carts[1 - smaller]
  expect larger.place == :parked(0) and larger.carrying == 5_050_000
  expect report.supplies[0].level == 0

  // It expects nothing more, so it doesn't queue again.
  var mine = Mine.new(plan)
  mine.run(252)
  for _ in 252..3600 {
    mine.run(1)
    expect mine.report().carts[1 - smaller].place == :parked(0)
  }

  expect waits(mine.report())[1 - smaller] == 200
}

test "a cart that comes later waits behind those that were there, whatever the tie rule says" {
  // The first cart arrives after 61 seconds.
  plan = Plan {
    ..level_road([0, 500], 30),
    carts: [empty_cart(0, 1000), empty_cart(1, 20_000), empty_cart(1, 30_000)],
    standpipes: [1],
    supplies: [Supply { ..large_store, junction: 1 }],
  }

  expect_full_after(plan, 0, 511)
  expect waits(report_after(plan, 600)) == [440, 0, 200]
}

test "a cart that arrives just as another has rested goes by the tie rule" {
  // One cart sets off at the end of the first second. The other is left short in the second, and
  // both are ready after 22. Only the lower junction decides between them.
  (supplied, away) = each((0, 1), (1, 0))
  plan = Plan {
    ..level_road([0, 175], 30),
    carts: [empty_cart(away, 1000), Cart { ..empty_cart(supplied, 1000), speed: 1 }],
    standpipes: [supplied],
    supplies: [Supply { ..large_store, junction: supplied, level: 0, inflow: 3600 }],
  }

  carts = report_after(plan, 22).carts
  expect carts[supplied].place == :waiting(supplied) and carts[away].place == :filling(supplied)
}
