// Whether a cart goes for water. There's more on where it goes in tests/where_to_fill.tests.

import random
import /tests/cart_log { stretch_of }
import /tests/pits {
  damp_haul, hot, long_pit, out_and_back, roads_between, shift_seconds, still, with_cart,
}
import /tests/shifts { report_after }
import ./plan { Junction, Stretch, Supply }
import ./weather { Weather, WeatherChange }

// Leaves the first cart with this many millilitres, by spraying the rest on the last stretch.
fn Mine.drain_cart_to(edit self, millilitres: Size) {
  edit tanker = @tankers[0]
  tanker.begin_pass(tanker.tank.level - millilitres)
  tanker.spray_step(edit @roads[@roads.size - 1].surface, 0)
}

// Returns the job of a cart at junction 0 that has this many millilitres left, when the stretch
// ahead of it has this risk of dust.
fn job_with(plan: Plan, millilitres: Size, dust_risk: F64) -> Job {
  var mine = Mine.new(plan)
  mine.roads[0].activity = Activity { traffic: 1.0, dust_risk }
  mine.drain_cart_to(millilitres)
  mine.jobs_in_turn()[0].1
}

test "a cart sprays with a quarter of a tank, and with less goes to the nearest standpipe" {
  var plan = Plan { ..with_cart(out_and_back()), standpipes: [1] }
  expect job_with(plan, 7_500_000, 0.2) is :spray(_)
  expect job_with(plan, 7_499_999, 0.2) == :fetch([0])
  plan.standpipes = [1, 0]
  expect job_with(plan, 7_499_999, 0.2) == :fill_here
}

test "a cart fills at the nearest standpipe that it can come back from" {
  // Junctions 1 and 2 are along one road and 3 along another, and there's no way back from 4.
  ends: List<(Size, Size)> = [(0, 1), (1, 2), (2, 1), (1, 0), (0, 3), (3, 0), (0, 4)]
  (start, standpipes, job) =
    each((0, [2, 3], Job.fetch([4])), (0, [4, 2], Job.fetch([0, 1])), (2, [3, 2], Job.fill_here))
  mine = Mine.new(Plan {
    ..roads_between([0, 100, 200, -100, 50], ends, 36),
    carts: [Cart { start, capacity: 1000, load: 0 }],
    standpipes: standpipes.map(junction => Size(junction)),
  })

  expect mine.jobs_in_turn()[0].1 == job
}

test "a cart refills for a trip that only pays with a full tank" {
  // It takes 15 litres to lay a micron.
  var plan = Plan { ..with_cart(out_and_back()), standpipes: [1] }
  plan.carts[0].capacity = 20
  expect job_with(plan, 10_000, 0.25) == :fetch([0])
  expect job_with(plan, 10_000, 0.0) == :rest

  // This would save 7 seconds, and the drive there and back costs 8.
  expect job_with(plan, 10_000, 0.2) == :rest
}

test "a cart fetches water for a road that will dry within the hour, and not for one that won't" {
  var plan = Plan { ..with_cart(out_and_back()), standpipes: [1], weather: hot }
  plan.stretches[0].water = 1000
  expect job_with(plan, 0, 0.2) == :fetch([0])
  plan.stretches[0].water = 2000
  expect job_with(plan, 0, 0.2) == :rest
}

test "a cart doesn't fetch water if rain will have laid the dust by the time that it's full" {
  var plan = Plan { ..with_cart(out_and_back()), standpipes: [1], weather: hot }
  plan.weather_changes = [WeatherChange { at: 1200, weather: Weather { ..still, rain: 5000 } }]
  expect job_with(plan, 0, 0.2) == :fetch([0])
  plan.carts[0].fill_per_second = 20
  expect job_with(plan, 0, 0.2) == :rest
}

test "a cart neither sprays nor fetches water whose price leaves too little to repay the drive" {
  // The stretch would cost 720 seconds in the hour, which no more than 3 kilolitres would save.
  var plan = Plan { ..with_cart(out_and_back()), standpipes: [1], water_price: 100.0 }
  expect job_with(plan, 30_000_000, 0.2) == :spray([Pass { stretch: 0, millilitres: 2_250_000 }])
  expect job_with(plan, 0, 0.2) == :fetch([0])

  // Now the best dose gains 3.75 seconds, a pass costs 2, and the drive there and back costs 8.
  plan.water_price = 415.0
  expect job_with(plan, 30_000_000, 0.2) == :spray([Pass { stretch: 0, millilitres: 750_000 }])
  expect job_with(plan, 0, 0.2) == :rest
  plan.water_price = 418.0
  expect job_with(plan, 30_000_000, 0.2) == :rest
}

fn store_at(junction: Size, litres: Int) -> Supply {
  Supply { junction, capacity: litres, fill_per_second: 200 }
}

test "a drive is weighed by the water that the cart expects, and not by a full tank" {
  // The drive there and back costs 8 seconds. Each 15 litres lay a micron, which saves 7.
  var plan = Plan { ..with_cart(out_and_back()), standpipes: [1], supplies: [store_at(1, 30)] }
  expect job_with(plan, 0, 0.2) == :fetch([0])
  plan.supplies[0].capacity = 29
  expect job_with(plan, 0, 0.2) == :rest
  expect job_with(plan, 1000, 0.2) == :fetch([0])
}

test "a cart fills where it stands if the drive to a better standpipe doesn't pay" {
  plan = Plan {
    ..with_cart(out_and_back()),
    standpipes: [0, 1],
    supplies: [Supply { ..store_at(0, 50_000), fill_per_second: 1 }],
  }

  expect job_with(plan, 0, 0.2) == :fetch([0])
  expect job_with(plan, 0, 0.0) == :fill_here
}

test "a cart at a dry standpipe doesn't hold up trucks to top up, unless the extra would pay" {
  // With both stretches damp, there's nothing to spray for the next quarter of an hour.
  var plan = Plan { ..with_cart(damp_haul(0)), weather: hot, standpipes: [0, 1] }
  plan.supplies = [store_at(0, 0)]
  expect job_with(plan, 29_990_000, 0.2) == :rest
  expect job_with(plan, 20_000_000, 0.2) == :fetch([0])
}

test "a cart sprays before it goes for less water than it already has, unless it's topping up" {
  var plan = Plan { ..with_cart(out_and_back()), standpipes: [1], supplies: [store_at(1, 4000)] }
  expect job_with(plan, 4_000_000, 0.2) == :fetch([0])
  expect job_with(plan, 4_000_001, 0.2) is :spray(_)

  // This adds 555 millilitres during the turn, and 1,200 litres in twelve hours.
  plan.supplies[0].inflow = 100
  expect job_with(plan, 5_200_555, 0.2) == :fetch([0])
  expect job_with(plan, 5_200_556, 0.2) is :spray(_)

  (plan.standpipes, plan.supplies) = ([0, 1], [store_at(0, 0)])
  expect job_with(plan, 15_000_001, 0.2) is :spray(_)
  plan.supplies[0].capacity = 4000
  expect job_with(plan, 15_000_001, 0.2) == :fill_here
}

test "a cart expects the water before one that comes in the same second, if it wins the tie" {
  mine = Mine.new(Plan { ..with_cart(out_and_back()), supplies: [store_at(0, 1000)] })
  caller = Caller { cart: Cart { start: 0, capacity: 2000 }, junction: 0, room: 2_000_000 }
  (capacity, expected) = each((1999, 0), (2001, 1_000_000))
  other = Caller { ..caller, cart: Cart { start: 0, capacity }, room: 1_500_000 }
  expect (mine.offer_to(caller, [other])?.millilitres else 0) == expected
}

test "a drive for water takes its turn by what it's expected to gain, as a trip to spray does" {
  // The empty cart's tankful would lay all of the dust, and the other's only if its tank is large.
  var plan = Plan { ..with_cart(with_cart(out_and_back())), standpipes: [1] }
  (capacity, first) = each((100, 0), (40_000, 1))
  plan.carts[1].capacity = capacity
  var mine = Mine.new(plan)
  mine.roads[0].activity = Activity { traffic: 1.0, dust_risk: 0.2 }
  mine.drain_cart_to(0)
  expect mine.jobs_in_turn()[0].0 == first
}

// A one-way loop. Stretch 0 is the only dusty one, 1 goes on to the standpipe, and 2 comes back.
const loop_metres = [100, 200, 300]

// Returns the truck seconds lost behind a cart that drives two stretches. Each is given as the
// cart's lag behind a truck's time, and the trucks that come each second.
fn held_up(first: (F64, F64), second: (F64, F64)) -> F64 {
  first.1 * first.0 * first.0 / 2.0 + second.1 * (first.0 + second.0 / 2.0) * second.0
}

test "a low cart takes to the road just when it expects that to pay, or to hold up no truck" (
  seed: u64,
) {
  set_time_limit(120s)
  var rng = random.new(seed)
  speeds = List.filled_by(4, _ => 9 << rng.below(4))
  cart = Cart { start: 0, capacity: 2000, speed: speeds[3] }
  var mine = Mine.new(Plan {
    junctions: [0, 100, 300].map(east => Junction { east, north: 0 }),
    stretches: List.filled_by(3, at => Stretch { from: at, to: (at + 1) % 3, speed: speeds[at] }),
    weather: still,
    carts: [cart],
    standpipes: [2],
  })

  // A spray of 300 litres lays the dust for the hour. Its saving never ties with a cost.
  (saving, left) = (F64(rng.below(1 << rng.below(9))) * 1.0001, each(0, 300_000))
  mine.roads[0].activity.dust_risk = saving / 3600.0
  mine.drain_cart_to(left)
  roads = List.filled_by(3, at => {
    (truck_seconds, cart_seconds) =
      (loop_metres[at] * 18 / (5 * speeds[at]), loop_metres[at] * 18 / (5 * cart.speed))
    trucks_per_second = F64(rng.below(3)) / 64.0
    mine.roads[at].activity.traffic = trucks_per_second * F64(truck_seconds)
    (F64(max(0, cart_seconds - truck_seconds)), trucks_per_second)
  })

  holds_up_nobody = roads.all(((lag, trucks)) => lag == 0.0 or trucks == 0.0)
  there_and_back = held_up(roads[0], roads[1]) + held_up(roads[2], roads[0])
  mine.dispatch_carts()
  place = mine.report().carts[0].place
  if holds_up_nobody or saving > there_and_back {
    expect place == :driving(0)
  } else if left > 0 and saving > held_up(roads[0], (0.0, 0.0)) {
    expect place == :spraying(0)
  } else {
    expect place == :parked(0)
  }
}

// The only standpipe is five kilometres from the dust.
fn far_from_water(speed: Int) -> Plan {
  long_pit(6, [Cart { start: 0, capacity: 20_000, speed }], [2])
}

test "a slow cart doesn't hold up the fleet for a tankful that can't repay the drive" {
  var mine = Mine.new(far_from_water(10))
  for _ in 0..shift_seconds / 60 {
    mine.run(60)
    expect stretch_of(mine.report().carts[0].place) is not some(1 | 2)
  }

  report = mine.report()
  expect report.carts[0].sprayed > 0 and report.lost_minutes.following_cart < 15.0
}

test "a quicker cart still fetches water from afar" {
  report = report_after(far_from_water(30), shift_seconds)
  lost = report.lost_minutes
  expect report.carts[0].sprayed > 2 * 20_000_000
  expect lost.dust + lost.slippery_ground + lost.following_cart + lost.queueing < 60.0
}
