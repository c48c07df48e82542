import random
import ./src/losses { Losses }
import ./src/plan { Circuit, Junction, Ramp, Stretch, Supply, Truck }
import ./src/weather { Weather, WeatherChange }
import ./tests/pits { out_and_back, roads_between, still }
import ./tests/shifts { report_after }

// The same road, damp enough to raise no dust, with trucks that set off together.
fn damp_haul(trucks: Size) -> Plan {
  var plan = out_and_back()
  for edit stretch in plan.stretches { stretch.water = 500 }
  plan.trucks = List.filled(trucks, Truck { circuit: 0 })
  plan
}

test "each stretch dries from its own depth, through changing weather" {
  var plan = out_and_back()
  plan.stretches[0].water = 500
  plan.weather_changes = [WeatherChange { at: 600, weather: Weather { ..still, rain: 600 } }]
  plan.weather.evaporation = 1200
  report = report_after(plan, 660)
  expect report.seconds == 660
  expect report.stretches.map(stretch => stretch.water) == [310, 10]
}

test "changes of weather have to be in order" {
  var plan = out_and_back()
  plan.weather_changes = [0, 60, each(59, 60)].map(at => WeatherChange { at, weather: still })
  expect Mine.new(plan) fails :weather_out_of_order(2)
}

test "a stretch has to join two places on the map" {
  var plan = out_and_back()
  plan.stretches[1].to = 2
  expect Mine.new(plan) fails :unknown_junction(1)
  plan.junctions.push(plan.junctions[1])
  expect Mine.new(plan) fails :no_length(1)
}

test "a circuit has to be a closed loop of known stretches" {
  var plan = out_and_back()
  plan.circuits.push(Circuit { legs: [] })
  expect Mine.new(plan) fails :empty_circuit(1)
  plan.circuits[1].legs.push(Leg { stretch: 0 })
  expect Mine.new(plan) fails :broken_circuit(1, 0)
  plan.circuits[1].legs.push(Leg { stretch: 2 })
  expect Mine.new(plan) fails :unknown_stretch(1, 1)
}

test "a truck has to start on a leg that's in the plan" {
  var plan = damp_haul(1)
  plan.trucks.push(each(Truck { circuit: 1 }, Truck { circuit: 0, first_leg: 2 }))
  expect Mine.new(plan) fails :unknown_start(1)
}

test "an unhindered truck loses nothing, and its stops count as work" {
  var plan = damp_haul(1)
  plan.circuits[0].legs[0].stop_seconds = 50
  expect report_after(plan, 3 * 250 + 170).trucks[0] == TruckReport {
    working_seconds: 920,
    lost: Losses {},
    laps: 3,
    stretch: 1,
    metres_along: 200.0,
  }
}

test "trucks queue for a shovel in the order that they came" {
  var plan = damp_haul(3)
  plan.circuits[0].legs[0].stop_seconds = 120
  report = report_after(plan, 190)
  expect report.stretches[0].traffic == [:truck(0), :truck(1), :truck(2)]
  expect report.trucks.map(truck => truck.metres_along) == [1000.0, 950.0, 900.0]
  expect report.trucks.map(truck => truck.lost.total()) == [0, 95, 100]
  expect report.stretches[0].lost == Losses { queueing: 195 }
  expect report.lost_minutes.queueing == 3.25
}

const clay_ramp = Ramp { slippery_above: 200, crawl_at: 500, water_limit: 300 }

test "a truck that crawls up a wet ramp loses the extra time to slippery ground" {
  var plan = damp_haul(1)
  plan.stretches[0].ramp = clay_ramp

  // A kilometre at 5 km/h takes 720 seconds.
  report = report_after(plan, 820)
  expect report.trucks[0].laps == 1
  expect report.stretches.map(stretch => stretch.lost)
    == [Losses { slippery_ground: 620 }, Losses {}]
}

test "a slowed truck loses no extra time at junctions" {
  var plan = damp_haul(1)
  plan.junctions[1].east = 10
  plan.driving.crawl_speed = 27
  for edit stretch in plan.stretches { stretch.ramp = clay_ramp }
  expect report_after(plan, 400).trucks[0].lost == Losses { slippery_ground: 100 }
}

// The same road, dry, with a truck starting from each end.
fn dusty_haul() -> Plan {
  Plan { ..out_and_back(), trucks: [Truck { circuit: 0 }, Truck { circuit: 0, first_leg: 1 }] }
}

test "trucks that pass on a dry road lose time in each other's dust, and on a damp one don't" {
  var plan = dusty_haul()
  for truck in report_after(plan, 100).trucks { expect truck.lost == Losses { dust: 6 } }

  for edit stretch in plan.stretches { stretch.water = stretch.damp_at }
  expect report_after(plan, 100).trucks.all(truck => truck.lost == Losses {})
}

test "a truck outruns its own dust, unless the wind carries it ahead" {
  var plan = Plan { ..out_and_back(), trucks: [Truck { circuit: 0 }] }
  expect report_after(plan, 100).trucks[0].lost.dust == 0
  plan.weather.wind_east = 12.0
  expect report_after(plan, 100).trucks[0].lost.dust > 0
}

// Two roads side by side, each with a truck. The southern one is all silt, and the one that's 60
// metres north of it has none.
fn neighbours() -> Plan {
  var plan = out_and_back()
  for edit stretch in plan.stretches { stretch.silt = 100 }
  plan.junctions += [Junction { east: 0, north: 60 }, Junction { east: 1000, north: 60 }]
  plan.stretches += [
    Stretch { from: 2, to: 3, speed: 36, silt: 0 },
    Stretch { from: 3, to: 2, speed: 36, silt: 0 },
  ]
  plan.circuits.push(Circuit { legs: [Leg { stretch: 3 }, Leg { stretch: 2 }] })
  plan.trucks = [Truck { circuit: 0 }, Truck { circuit: 1 }]
  plan
}

test "dust blinds a truck on the road downwind, and not on the one upwind" {
  wind_north = each(-5.0, 0.0, 5.0)
  report = report_after(Plan { ..neighbours(), weather: Weather { ..still, wind_north } }, 100)
  expect (report.trucks[1].lost.dust > 0) == (wind_north > 0.0)
}

const hot = Weather { evaporation: 1200 }

fn with_cart(plan: Plan) -> Plan {
  Plan { ..plan, carts: plan.carts + [Cart { start: 0, capacity: 30_000 }], standpipes: [0] }
}

test "a cart needs a place to start, and a standpipe that it can come back from" {
  var plan = with_cart(out_and_back())
  plan.standpipes = [2]
  expect Mine.new(plan) fails :unknown_standpipe(0)
  plan.junctions.push(Junction { east: 0, north: 500 })
  plan.stretches.push(Stretch { from: 0, to: 2, speed: 36 })
  expect Mine.new(plan) fails :no_standpipe(0)
  plan.carts[0].start = 3
  expect Mine.new(plan) fails :unknown_cart_start(0)
}

test "a cart starts with any load from empty to full, and no more" {
  var plan = with_cart(with_cart(out_and_back()))
  load = each(0, 1, 30_000)
  plan.carts[1].load = load
  carts = Mine.new(plan).report().carts
  expect carts.map(cart => cart.carrying) == [30_000_000, load * 1000]
  expect carts.all(cart => cart.loaded == cart.carrying)
  plan.carts[1].load = 30_001
  expect Mine.new(plan) fails :overfull_cart(1)
}

test "a cart keeps refilling, and saves more time than trucks lose behind it" {
  dry = report_after(Plan { ..dusty_haul(), weather: hot }, 7200).lost_minutes
  report = report_after(Plan { ..with_cart(dusty_haul()), weather: hot }, 7200)
  expect report.lost_minutes.dust + report.lost_minutes.following_cart < dry.dust / 4.0
  expect report.carts[0].sprayed > 2 * 30_000_000
}

test "a cart waters the road that the dust comes from, and not the one where it's seen" {
  var plan = with_cart(neighbours())
  plan.stretches += [Stretch { from: 0, to: 2, speed: 36 }, Stretch { from: 2, to: 0, speed: 36 }]
  report = report_after(Plan { ..plan, weather: Weather { ..hot, wind_north: 5.0 } }, 900)
  expect report.trucks[0].lost.dust == 0
  expect report.stretches[..4].map(stretch => stretch.sprayed > 0) == [true, true, false, false]
}

test "a cart stays parked in the rain" {
  rain = Weather { evaporation: 0, rain: 5000 }
  report = report_after(Plan { ..with_cart(dusty_haul()), weather: rain }, 1800)
  expect report.carts[0].place == :parked(0) and report.carts[0].sprayed == 0
}

test "two carts that are free together don't both water the same stretch" {
  report = report_after(Plan { ..with_cart(with_cart(dusty_haul())), weather: hot }, 900)
  expect report.stretches.map(stretch => stretch.sprayed) == [12_000_000, 12_000_000]
}

test "of the carts that are free together, the nearest gets the worst dust, and so on" (seed: u64) {
  set_time_limit(120s)
  var nearness = [0, 1, 2, 3], rng = random.new(seed)
  rng.shuffle(edit nearness)

  // Each cart is at the end of its own road to junction 0, and four dusty ones lead on from there.
  var plan = Plan {
    junctions: [Junction { east: 0, north: 0 }],
    stretches: [],
    weather: still,
    standpipes: [0],
  }

  for east in List.filled(4, 100) + nearness.map(rank => -100 * (rank + 1)) {
    end = plan.junctions.size
    plan.junctions.push(Junction { east, north: 0 })
    plan.stretches += [(0, end), (end, 0)].map(((from, to)) => Stretch { from, to, speed: 30 })
    if east < 0 {
      plan.carts.push(Cart { start: end, capacity: rng.between(2000, 9000) })
    }
  }

  rng.shuffle(edit plan.carts)
  var mine = Mine.new(plan)
  for rank in 0..4 { mine.roads[2 * rank].activity.dust_risk = F64(4 - rank) }
  mine.dispatch_carts()
  for tanker in mine.tankers {
    expect tanker.passes.last()?.stretch == 2 * nearness[tanker.junction - 5]
  }
}

test "a mine with nothing in it runs, and loses nothing" {
  report = report_after(Plan { junctions: [], stretches: [], weather: hot }, 60)
  expect report.seconds == 60 and report.lost_minutes == LostMinutes.of([Losses {}])
}

test "the largest numbers that a plan allows don't overflow" {
  var plan = with_cart(dusty_haul())
  plan.junctions =
    [-20_000_000, 20_000_000].map(far => Junction { east: far, north: far, height: far })
  (speed, water, rain) = (each(1, 200), each(0, 1_000_000), each(0, 1_000_000))
  for edit stretch in plan.stretches {
    stretch = Stretch { ..stretch, speed, water, width: 1000, silt: 100, soaked_at: 1_000_000 }
  }

  plan.carts = [Cart { start: 0, capacity: 10_000_000, speed: 1, heaviest_spray: 1_000_000 }]
  plan.weather = Weather { evaporation: 1_000_000 - rain, rain, wind_east: 200.0 }
  report = report_after(plan, 3600)
  expect report.stretches.all(stretch => stretch.water == rain)
}

test "a ramp gets just the litres that its limit allows, for its own width and sloping length" {
  var plan = with_cart(dusty_haul())
  width = each(4, 15, 30)
  plan.junctions[1] = Junction { east: 960, north: 0, height: 280 }
  for edit stretch in plan.stretches {
    stretch.width = width
    stretch.ramp = Ramp { slippery_above: 500, crawl_at: 900, water_limit: 150 }
  }

  report = report_after(plan, 1800)
  expect report.stretches.all(stretch => stretch.sprayed == 150 * 1000 * width)
}

test "a cart lays its heaviest spray in a pass, and no more" {
  var plan = Plan { ..with_cart(dusty_haul()), weather: hot }
  heaviest_spray = each(120, 350)
  plan.carts[0].heaviest_spray = heaviest_spray

  // That's long enough to finish the first stretch, and too soon to come round to it again.
  expect report_after(plan, 300).stretches[0].sprayed == heaviest_spray * 1000 * 15
}

test "a queue is spaced by the plan's gap" {
  var plan = damp_haul(3)
  gap = each(20, 120)
  plan.driving.gap = gap
  plan.circuits[0].legs[0].stop_seconds = 120
  expect report_after(plan, 190).trucks.map(truck => truck.metres_along)
    == [1000.0, F64(1000 - gap), F64(1000 - 2 * gap)]
}

// Sends the second of two carts down the first stretch, a second before a truck joins it. Returns
// what the truck loses in the next minute. It has to stay five steps behind the cart.
fn lost_behind_cart(speed: Int, ramp: Ramp?) -> Losses {
  var plan = with_cart(with_cart(damp_haul(1)))
  plan.driving.crawl_speed = 18
  plan.stretches[0].ramp = ramp
  plan.trucks[0].first_leg = 1
  plan.carts[1].speed = speed

  var mine = Mine.new(plan)
  mine.run(99)
  mine.tankers[1].assign(:fetch([0, 1]))
  mine.begin_pass(1, 0)
  mine.run(61)
  mine.report().trucks[0].lost
}

test "a truck behind a cart loses time by that cart's own speed" {
  expect lost_behind_cart(9, none) == Losses { following_cart: 50 }
  expect lost_behind_cart(18, none) == Losses { following_cart: 35 }
}

test "a wait behind a cart that a wet ramp holds back is charged to the ground" {
  expect lost_behind_cart(30, clay_ramp) == Losses { slippery_ground: 35 }
}

test "behind a cart that's slower still, the ground is charged only for the truck's own crawling" {
  expect lost_behind_cart(9, clay_ramp) == Losses { slippery_ground: 10, following_cart: 40 }
}

test "traffic that has stopped fades from the carts' memory by a factor of e each half hour" {
  // The truck drives for half an hour, and then stands.
  var plan = damp_haul(1)
  plan.junctions[1].east = 18_000
  plan.circuits[0].legs[0].stop_seconds = 9000

  var mine = Mine.new(plan)
  for half_hours in 0..3 {
    mine.run(1800)
    expect (mine.roads[0].activity.traffic - F64(-half_hours).exp()).abs() < 0.001
  }
}

test "a cart goes on watering a road after the wind turns, until it has forgotten the dust" {
  var plan = with_cart(neighbours())
  plan.weather = Weather { ..hot, wind_north: 5.0 }
  plan.weather_changes = [WeatherChange { at: 3600, weather: Weather { ..hot, wind_north: -5.0 } }]

  var mine = Mine.new(plan)
  hours_with_spray = List.filled_by(7, _ => {
    before = mine.report().carts[0].sprayed
    mine.run(3600)
    mine.report().carts[0].sprayed > before
  })

  expect hours_with_spray[0] and hours_with_spray[1] and not hours_with_spray[6]
}

// Leaves the first cart with this many millilitres, by spraying the rest on the last stretch.
fn Mine.drain_cart_to(edit self, millilitres: Size) {
  edit tanker = @tankers[0]
  tanker.begin_pass(tanker.tank.level - millilitres)
  tanker.spray_step(edit @roads[@roads.size - 1].surface, 0)
}

// Returns the job of a cart at junction 0 that has this many millilitres left, when the stretch
// ahead of it has this risk of dust.
fn job_with(plan: Plan, millilitres: Size, dust_risk: F64) -> Job {
  var mine = Mine.new(plan)
  mine.roads[0].activity = Activity { traffic: 1.0, dust_risk }
  mine.drain_cart_to(millilitres)
  mine.jobs_in_turn()[0].1
}

test "a cart sprays with a quarter of a tank, and with less goes to the nearest standpipe" {
  var plan = Plan { ..with_cart(out_and_back()), standpipes: [1] }
  expect job_with(plan, 7_500_000, 0.2) is :spray(_)
  expect job_with(plan, 7_499_999, 0.2) == :fetch([0])
  plan.standpipes = [1, 0]
  expect job_with(plan, 7_499_999, 0.2) == :fill_here
}

test "a cart fills at the nearest standpipe that it can come back from" {
  // Junctions 1 and 2 are along one road and 3 along another, and there's no way back from 4.
  ends: List<(Size, Size)> = [(0, 1), (1, 2), (2, 1), (1, 0), (0, 3), (3, 0), (0, 4)]
  (start, standpipes, job) =
    each((0, [2, 3], Job.fetch([4])), (0, [4, 2], Job.fetch([0, 1])), (2, [3, 2], Job.fill_here))
  mine = Mine.new(Plan {
    ..roads_between([0, 100, 200, -100, 50], ends, 36),
    carts: [Cart { start, capacity: 1000, load: 0 }],
    standpipes: standpipes.map(junction => Size(junction)),
  })

  expect mine.jobs_in_turn()[0].1 == job
}

test "a cart refills for a trip that only pays with a full tank" {
  // It takes 15 litres to lay a micron.
  var plan = Plan { ..with_cart(out_and_back()), standpipes: [1] }
  plan.carts[0].capacity = 20
  expect job_with(plan, 10_000, 0.25) == :fetch([0])
  expect job_with(plan, 10_000, 0.0) == :rest

  // This would save 7 seconds, and the drive there and back costs 8.
  expect job_with(plan, 10_000, 0.2) == :rest
}

test "a cart fetches water for a road that will dry within the hour, and not for one that won't" {
  var plan = Plan { ..with_cart(out_and_back()), standpipes: [1], weather: hot }
  plan.stretches[0].water = 1000
  expect job_with(plan, 0, 0.2) == :fetch([0])
  plan.stretches[0].water = 2000
  expect job_with(plan, 0, 0.2) == :rest
}

test "a cart doesn't fetch water if rain will have laid the dust by the time that it's full" {
  var plan = Plan { ..with_cart(out_and_back()), standpipes: [1], weather: hot }
  plan.weather_changes = [WeatherChange { at: 1200, weather: Weather { ..still, rain: 5000 } }]
  expect job_with(plan, 0, 0.2) == :fetch([0])
  plan.carts[0].fill_per_second = 20
  expect job_with(plan, 0, 0.2) == :rest
}

test "a cart neither sprays nor fetches water whose price leaves too little to repay the drive" {
  // The stretch would cost 720 seconds in the hour, which no more than 3 kilolitres would save.
  var plan = Plan { ..with_cart(out_and_back()), standpipes: [1], water_price: 100.0 }
  expect job_with(plan, 30_000_000, 0.2) == :spray([Pass { stretch: 0, millilitres: 2_250_000 }])
  expect job_with(plan, 0, 0.2) == :fetch([0])

  // Now the best dose gains 3.75 seconds, a pass costs 2, and the drive there and back costs 8.
  plan.water_price = 415.0
  expect job_with(plan, 30_000_000, 0.2) == :spray([Pass { stretch: 0, millilitres: 750_000 }])
  expect job_with(plan, 0, 0.2) == :rest
  plan.water_price = 418.0
  expect job_with(plan, 30_000_000, 0.2) == :rest
}

fn store_at(junction: Size, litres: Int) -> Supply {
  Supply { junction, capacity: litres, fill_per_second: 200 }
}

test "a drive is weighed by the water that the cart expects, and not by a full tank" {
  // The drive there and back costs 8 seconds. Each 15 litres lay a micron, which saves 7.
  var plan = Plan { ..with_cart(out_and_back()), standpipes: [1], supplies: [store_at(1, 30)] }
  expect job_with(plan, 0, 0.2) == :fetch([0])
  plan.supplies[0].capacity = 29
  expect job_with(plan, 0, 0.2) == :rest
  expect job_with(plan, 1000, 0.2) == :fetch([0])
}

test "a cart expects the water before one that comes in the same second, if it wins the tie" {
  mine = Mine.new(Plan { ..with_cart(out_and_back()), supplies: [store_at(0, 1000)] })
  caller = Caller { cart: Cart { start: 0, capacity: 2000 }, junction: 0, room: 2_000_000 }
  (capacity, expected) = each((1999, 0), (2001, 1_000_000))
  other = Caller { ..caller, cart: Cart { start: 0, capacity }, room: 1_500_000 }
  expect (mine.offer_to(caller, [other])?.millilitres else 0) == expected
}

test "a cart fills where it stands if the drive to a better standpipe doesn't pay" {
  plan = Plan {
    ..with_cart(out_and_back()),
    standpipes: [0, 1],
    supplies: [Supply { ..store_at(0, 50_000), fill_per_second: 1 }],
  }

  expect job_with(plan, 0, 0.2) == :fetch([0])
  expect job_with(plan, 0, 0.0) == :fill_here
}

test "a cart at a dry standpipe doesn't hold up trucks to top up, unless the extra would pay" {
  // With both stretches damp, there's nothing to spray for the next quarter of an hour.
  var plan = Plan { ..with_cart(damp_haul(0)), weather: hot, standpipes: [0, 1] }
  plan.supplies = [store_at(0, 0)]
  expect job_with(plan, 29_990_000, 0.2) == :rest
  expect job_with(plan, 20_000_000, 0.2) == :fetch([0])
}

test "a cart sprays before it goes for less water than it already has, unless it's topping up" {
  var plan = Plan { ..with_cart(out_and_back()), standpipes: [1], supplies: [store_at(1, 4000)] }
  expect job_with(plan, 4_000_000, 0.2) == :fetch([0])
  expect job_with(plan, 4_000_001, 0.2) is :spray(_)

  // This adds 555 millilitres during the turn, and 1,200 litres in twelve hours.
  plan.supplies[0].inflow = 100
  expect job_with(plan, 5_200_555, 0.2) == :fetch([0])
  expect job_with(plan, 5_200_556, 0.2) is :spray(_)

  (plan.standpipes, plan.supplies) = ([0, 1], [store_at(0, 0)])
  expect job_with(plan, 15_000_001, 0.2) is :spray(_)
  plan.supplies[0].capacity = 4000
  expect job_with(plan, 15_000_001, 0.2) == :fill_here
}

test "a drive for water takes its turn by what it's expected to gain, as a trip to spray does" {
  // The empty cart's tankful would lay all of the dust, and the other's only if its tank is large.
  var plan = Plan { ..with_cart(with_cart(out_and_back())), standpipes: [1] }
  (capacity, first) = each((100, 0), (40_000, 1))
  plan.carts[1].capacity = capacity
  var mine = Mine.new(plan)
  mine.roads[0].activity = Activity { traffic: 1.0, dust_risk: 0.2 }
  mine.drain_cart_to(0)
  expect mine.jobs_in_turn()[0].0 == first
}

// A one-way loop. Stretch 0 is the only dusty one, 1 goes on to the standpipe, and 2 comes back.
const loop_metres = [100, 200, 300]

// Returns the truck seconds lost behind a cart that drives two stretches. Each is given as the
// cart's lag behind a truck's time, and the trucks that come each second.
fn held_up(first: (F64, F64), second: (F64, F64)) -> F64 {
  first.1 * first.0 * first.0 / 2.0 + second.1 * (first.0 + second.0 / 2.0) * second.0
}

test "a low cart takes to the road just when it expects that to pay, or to hold up no truck" (
  seed: u64,
) {
  set_time_limit(120s)
  var rng = random.new(seed)
  speeds = List.filled_by(4, _ => 9 << rng.below(4))
  cart = Cart { start: 0, capacity: 2000, speed: speeds[3] }
  var mine = Mine.new(Plan {
    junctions: [0, 100, 300].map(east => Junction { east, north: 0 }),
    stretches: List.filled_by(3, at => Stretch { from: at, to: (at + 1) % 3, speed: speeds[at] }),
    weather: still,
    carts: [cart],
    standpipes: [2],
  })

  // A spray of 300 litres lays the dust for the hour. Its saving never ties with a cost.
  (saving, left) = (F64(rng.below(1 << rng.below(9))) * 1.0001, each(0, 300_000))
  mine.roads[0].activity.dust_risk = saving / 3600.0
  mine.drain_cart_to(left)
  roads = List.filled_by(3, at => {
    (truck_seconds, cart_seconds) =
      (loop_metres[at] * 18 / (5 * speeds[at]), loop_metres[at] * 18 / (5 * cart.speed))
    trucks_per_second = F64(rng.below(3)) / 64.0
    mine.roads[at].activity.traffic = trucks_per_second * F64(truck_seconds)
    (F64(max(0, cart_seconds - truck_seconds)), trucks_per_second)
  })

  holds_up_nobody = roads.all(((lag, trucks)) => lag == 0.0 or trucks == 0.0)
  there_and_back = held_up(roads[0], roads[1]) + held_up(roads[2], roads[0])
  mine.dispatch_carts()
  place = mine.report().carts[0].place
  if holds_up_nobody or saving > there_and_back {
    expect place == :driving(0)
  } else if left > 0 and saving > held_up(roads[0], (0.0, 0.0)) {
    expect place == :spraying(0)
  } else {
    expect place == :parked(0)
  }
}

test "a cart that the rain kept parked sets off once the road dries" {
  var plan = with_cart(dusty_haul())
  plan.weather_changes = [WeatherChange { at: 600, weather: hot }]
  plan.weather = Weather { evaporation: 0, rain: 3000 }
  expect report_after(plan, 1200).carts[0].sprayed == 0
  expect report_after(plan, 2400).carts[0].sprayed > 0
}

test "a cart stays parked if the plan's trucks can see through the dust" {
  var plan = Plan { ..with_cart(dusty_haul()), weather: hot }
  plan.driving = Driving { hazy_above: 10_000, blind_at: 20_000 }
  expect report_after(plan, 900).carts[0].sprayed == 0
}

test "a cart weighs a wet ramp by the plan's crawl speed" {
  var plan = Plan { ..with_cart(dusty_haul()), weather: hot }
  plan.stretches[0].ramp = Ramp { slippery_above: 0, crawl_at: 1, water_limit: 800 }
  expect report_after(plan, 300).stretches[0].sprayed == 0
  plan.driving.crawl_speed = 36
  expect report_after(plan, 300).stretches[0].sprayed == 12_000_000
}

test "a cart spreads its pass evenly along the stretch" {
  var mine = Mine.new(with_cart(dusty_haul())), shares = List<Int>()
  for _ in 0..300 {
    before = mine.roads[0].surface.sprayed
    mine.run(1)
    share = mine.roads[0].surface.sprayed - before
    if share > 0 { shares.push(share) }
  }

  // With nothing to dry the road, it lays 200 microns on each step of 150 square metres.
  expect shares == List.filled(100, 200 * 150)
}

test "a cart doesn't count its own driving as traffic" {
  var mine = Mine.new(with_cart(out_and_back()))
  mine.tankers[0].assign(:fetch([0, 1]))
  mine.begin_pass(0, 0)
  mine.run(60)
  expect mine.report().carts[0].place == :driving(0) and mine.roads[0].activity.traffic == 0.0
}

// One truck is loading, with another waiting behind it.
fn at_the_shovel() -> Mine {
  var plan = with_cart(damp_haul(2))
  plan.circuits[0].legs[0].stop_seconds = 500
  var mine = Mine.new(plan)
  mine.run(200)
  mine
}

test "dust that only reaches a shovel's queue gives a cart no reason to spray" {
  var mine = at_the_shovel(), latest = [Activity {}; 2]
  for metres in [980.0, 1030.0] {
    mine.air.raise(1, mine.roads[0].line.point_at(metres), 1e5, 1.0)
  }

  slowdowns = mine.slowdowns_on(mine.roads[0], edit latest)
  expect slowdowns.map(slowdown => slowdown?.speed else 36) == [0, 0]
  expect latest[1].dust_risk == 0.0
}

test "a cart expects to wait out the loading that's left on a stretch" {
  mine = at_the_shovel()
  expect mine.roads.map(road => road.seconds_for(mine.tankers[0].cart)) == [400 + 500, 120]
}

test "a cart drives past a road with a little dust, to reach one where trucks are blinded" {
  // Three kilometres of wide, nearly clean road lead from the standpipe to a short, silty one.
  var plan = Plan { ..with_cart(dusty_haul()), weather: hot }
  plan.junctions = [0, 3000, 3500].map(east => Junction { east, north: 0 })
  for edit stretch in plan.stretches {
    stretch = Stretch { ..stretch, speed: 40, width: 30, silt: 4 }
  }

  plan.stretches += [(1, 2), (2, 1)].map(((from, to)) => Stretch { from, to, speed: 40, silt: 30 })
  plan.circuits = [
    Circuit { legs: [0, 2, 3, 1].map(stretch => Leg { stretch }) },
    Circuit { legs: [2, 3].map(stretch => Leg { stretch }) },
  ]
  plan.trucks[1].first_leg = 3
  plan.trucks += [0, 1, 0, 1].map(first_leg => Truck { circuit: 1, first_leg })

  dry = report_after(Plan { ..plan, carts: [] }, 4 * 3600).lost_minutes
  expect report_after(plan, 4 * 3600).lost_minutes.dust < dry.dust / 10.0
}

// Returns a cart's first trip along a line of stretches that differ only in their risk of dust, as
// the millilitres that it lays on each one that it drives. Each is a link of its own. It takes 10
// seconds to drive, and 300 litres, which take 15 seconds to replace.
fn first_trip(risks: [Int], doses_carried: Int) -> List<Int> {
  ends = List.filled_by(risks.size, at => (at, at + 1)) + [(risks.size, 0)]
  var mine = Mine.new(Plan {
    junctions: List.filled_by(risks.size + 1, at => Junction { east: 300 * at, north: 0 }),
    stretches: ends.map(((from, to)) => Stretch { from, to, speed: 108, width: 5 }),
    weather: still,
    carts: [
      Cart {
        start: 0,
        capacity: 300 * doses_carried,
        speed: 108,
        heaviest_spray: 200,
        fill_per_second: 20,
      },
    ],
    standpipes: [0],
  })

  // The cart's memory has to be long enough to hold the risks for the whole trip.
  mine.run(1800)
  for at, risk in risks { mine.roads[at].activity.dust_risk = F64(risk) }

  var driven = 0
  for _ in 0..100 {
    mine.run(1)
    if mine.report().carts[0].place is :driving(at) | :spraying(at) {
      driven = at + 1
    } else if driven > 0 {
      break
    }
  }

  mine.report().stretches[..driven].map(stretch => stretch.sprayed)
}

test "no other trip, and no other use of the water, would save more for each of a cart's seconds" (
  drawn: [u8; 6],
) {
  set_time_limit(120s)
  (risks, doses_carried) = (drawn.map(risk => Int(risk)), each(1, 2, 3, 6))
  laid = first_trip(risks, doses_carried)
  saved = List.filled_by(laid.size, at => risks[at] * laid[at]).sum()
  seconds = 20 + 10 * laid.size + laid.sum() / 20_000
  for length in 1..=risks.size {
    for doses in 1..=min(length, doses_carried) {
      could_save = risks[..length].sorted().last_items(doses).sum() * 300_000
      expect could_save * seconds <= saved * (20 + 10 * length + 15 * doses)
    }
  }
}

test "a cart keeps back the water that's meant for a later stretch" {
  // It has just enough for either stretch, and the first would take it all.
  var plan = with_cart(out_and_back())
  plan.carts[0].capacity = 3000
  var mine = Mine.new(plan)
  mine.roads[0].activity.dust_risk = 1.0
  mine.tankers[0].assign(:spray([
    Pass { stretch: 0, millilitres: 600_000 },
    Pass { stretch: 1, millilitres: 2_400_000 },
  ]))
  mine.begin_pass(0, 0)
  expect mine.tankers[0].to_spray == 600_000
}

// A square of road that trucks drive one way, so they only meet dust in the gale that blows for the
// first ten minutes. Carts can drive it both ways.
fn gusty_square(side: Int, silt: Int, cart_speed: Int) -> Plan {
  corners = [(0, 0), (side, 0), (side, side), (0, side)]
  ends = List.filled_by(4, at => (at, (at + 1) % 4)) + List.filled_by(4, at => ((at + 1) % 4, at))
  Plan {
    junctions: corners.map(((east, north)) => Junction { east, north }),
    stretches: ends.map(((from, to)) => Stretch { from, to, speed: 40, silt }),
    weather: Weather { ..hot, wind_east: 14.0 },
    weather_changes: [WeatherChange { at: 600, weather: hot }],
    circuits: [Circuit { legs: List.filled_by(4, stretch => Leg { stretch }) }],
    trucks: [Truck { circuit: 0 }],
    carts: [Cart { start: 0, capacity: 75_000, speed: cart_speed }],
    standpipes: [0],
  }
}

// Returns the millilitres that carts spray in the hour that follows this many.
fn sprayed_in_hour(plan: Plan, hours: u32) -> Int {
  var mine = Mine.new(plan)
  mine.run(hours * 3600)
  before = mine.report().carts.sum(cart => cart.sprayed)
  mine.run(3600)
  mine.report().carts.sum(cart => cart.sprayed) - before
}

test "ten minutes of wind don't keep a cart spraying a day later" {
  var plan = gusty_square(1000, 16, 30)
  plan.trucks = List.filled_by(4, first_leg => Truck { circuit: 0, first_leg })
  expect sprayed_in_hour(plan, 0) > 0
  expect sprayed_in_hour(plan, 24) == 0
}

test "carts never keep themselves or each other at work where a truck has no dust of its own" (
  side: u8,
  silt: u8,
  speed: u8,
  has_second_cart: Bool,
) {
  set_time_limit(120s)
  var plan = gusty_square(250 + Int(side), 10 + Int(silt) % 91, 20 + Int(speed) % 30)
  if has_second_cart { plan.carts.push(Cart { start: 2, capacity: 30_000 }) }

  // By then, even a truck that was blinded throughout has faded to under a second an hour.
  expect sprayed_in_hour(plan, 5) == 0
}

test "a cart with a heavy spray still waters a ramp that can only take a light one" {
  var plan = with_cart(dusty_haul())
  plan.carts[0].heaviest_spray = each(800, 3000)
  for edit stretch in plan.stretches {
    stretch.damp_at = 100
    stretch.ramp = Ramp { slippery_above: 100, crawl_at: 180, water_limit: 3000 }
  }

  expect report_after(plan, 900).stretches.all(stretch => stretch.water == 100)
}
