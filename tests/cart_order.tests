// Runs the same pit with its carts listed in different orders.

import random
import /haulroad { Mine }
import /src/plan { Cart, Plan }
import /src/report { Report }
import /src/weather { Weather }
import ./pits { long_pit, ramp_up_to, random_supplies, shift_seconds, varied_pit }
import ./shifts { report_after }

// `order` gives the first plan's number for each cart of the second.
fn relisted(plan: Plan, order: [Size]) -> Plan {
  Plan { ..plan, carts: order.map(number => plan.carts[number]) }
}

// Gives the carts in a relisted plan's report the numbers that they had in the first plan.
fn numbered_as_before(take report: Report, order: [Size]) -> Report {
  for at, cart in copy report.carts { report.carts[order[at]] = cart }
  for edit stretch in report.stretches {
    for edit id in stretch.traffic {
      if id is :cart(at) { id = :cart(order[at]) }
    }
  }

  report
}

fn expect_same_reports(plan: Plan, order: [Size], reports: Int, seconds_apart: u32) {
  var first = Mine.new(plan), second = Mine.new(relisted(plan, order))
  for _ in 0..reports {
    first.run(seconds_apart)
    second.run(seconds_apart)
    expect numbered_as_before(second.report(), order) == first.report()
  }
}

fn cart_at_each_end(speed: Int) -> Plan {
  long_pit(12, [0, 2].map(start => Cart { start, capacity: 20_000, speed }), [0, 2])
}

test "a cart that's far away doesn't take the job of one beside the dust" {
  // At 40 km/h the far cart holds nobody up, so its trip would save as much in all.
  (near, speed) = (each(0, 1), each(30, 40))
  carts = report_after(relisted(cart_at_each_end(speed), [near, 1 - near]), 120).carts
  expect carts[near].sprayed > 0 and carts[1 - near].sprayed == 0
}

test "a shift is the same whichever of a near cart and a far one is listed first" {
  expect_same_reports(cart_at_each_end(30), [1, 0], shift_seconds / 60, 60)
}

// Carts that are described alike keep their order, since the list is the same if they swap.
fn shuffled_order(carts: [Cart], edit rng: random.Rng) -> List<Size> {
  var shuffled = copy carts, unused = List.filled_by(carts.size, number => number)
  rng.shuffle(edit shuffled)
  shuffled.map(cart => {
    at = unused.find_where(number => carts[number] == cart) else panic("a shuffle keeps each cart")
    unused.remove(at)
  })
}

test "listing any pit's carts in any order changes nothing but their numbers" (seed: u64) {
  set_time_limit(120s)
  var plan = varied_pit(seed), rng = random.new(seed)

  // Each number has two values, so that many carts are alike or nearly so, and their trips tie.
  (capacity, speed) = (rng.between(1, 3000), rng.between(10, 80))
  plan.carts = List.filled_by(rng.between(2, 7), _ => Cart {
    start: rng.below(2),
    capacity: capacity + rng.below(2),
    speed: speed + rng.below(2),
    heaviest_spray: 300 + rng.below(2),
    fill_per_second: 100 + rng.below(2),
    load: if rng.below(2) == 0 { none } else { rng.below(2) * (capacity - 1) },
    overspray: 50 * rng.below(2),
  })

  expect_same_reports(plan, shuffled_order(plan.carts, edit rng), 900, 1)
  plan.supplies = random_supplies(plan, edit rng)
  expect_same_reports(plan, shuffled_order(plan.carts, edit rng), 900, 1)
}

test "of two carts that differ only in their loads, the lighter wins a tie, and none means full" {
  // Either load is ample for the one job.
  (loads, first) = each(
    ([some(19_000), some(18_000)], 1),
    ([none, some(19_000)], 1),
    ([some(19_000), none], 0),
    ([none, some(20_000)], 0),
    ([some(20_000), none], 0),
  )
  var plan = long_pit(12, loads.map(load => Cart { start: 0, capacity: 20_000, load }), [2])
  plan.stretches[3].silt = 0
  carts = report_after(plan, 120).carts
  expect carts[first].sprayed > 0 and carts[1 - first].sprayed == 0
}

test "less overspray wins a tie, but only after the load" {
  (loads, oversprays, first) = each(
    ([19_000, 19_000], [10, 9], 1),
    ([19_000, 19_000], [9, 10], 0),
    ([19_000, 18_000], [9, 10], 1),
  )
  pair = [0, 1].map(at => Cart {
    start: 0,
    capacity: 20_000,
    load: loads[at],
    overspray: oversprays[at],
  })

  var plan = long_pit(12, pair, [2])
  plan.stretches[3].silt = 0
  carts = report_after(plan, 120).carts
  expect carts[first].sprayed > 0 and carts[1 - first].sprayed == 0
}

test "two carts that pass on a ramp share its last room the same way, whichever is listed first" {
  water_limit = each(240, 270, 300)
  var plan = long_pit(12, [0, 1].map(start => Cart { start, capacity: 20_000, overspray: 40 }), [0])
  plan.weather = Weather { evaporation: 300 }
  plan.stretches[3].width = 5
  for short in [0, 3] { plan.stretches[short].ramp = ramp_up_to(water_limit) }

  var mine = Mine.new(plan), have_met_at_limit = false
  for _ in 0..300 {
    mine.run(1)
    report = mine.report()
    if report.carts.all(cart => cart.place is :spraying(_)) {
      if report.stretches[3].water == water_limit { have_met_at_limit = true }
    }
  }

  expect have_met_at_limit
  expect_same_reports(plan, [1, 0], 300, 1)
}
