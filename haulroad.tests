// What happens in a mine's second: what a cart costs the trucks behind it, and what the roads note
// for the carts to judge them by.

import ./src/losses { Losses }
import ./src/plan { Circuit, Junction, Ramp, Stretch, Truck }
import ./src/weather { Weather, WeatherChange }
import ./tests/pits { clay_ramp, damp_haul, dusty_haul, hot, neighbours, out_and_back, with_cart }
import ./tests/shifts { report_after }

test "a mine with nothing in it runs, and loses nothing" {
  report = report_after(Plan { junctions: [], stretches: [], weather: hot }, 60)
  expect report.seconds == 60 and report.lost_minutes == LostMinutes.of([Losses {}])
}

test "the largest numbers that a plan allows don't overflow" {
  var plan = with_cart(dusty_haul())
  plan.junctions =
    [-20_000_000, 20_000_000].map(far => Junction { east: far, north: far, height: far })
  (speed, water, rain) = (each(1, 200), each(0, 1_000_000), each(0, 1_000_000))
  for edit stretch in plan.stretches {
    stretch = Stretch { ..stretch, speed, water, width: 1000, silt: 100, soaked_at: 1_000_000 }
  }

  plan.carts = [Cart { start: 0, capacity: 10_000_000, speed: 1, heaviest_spray: 1_000_000 }]
  plan.weather = Weather { evaporation: 1_000_000 - rain, rain, wind_east: 200.0 }
  report = report_after(plan, 3600)
  expect report.stretches.all(stretch => stretch.water == rain)
}

// Sends the second of two carts down the first stretch, a second before a truck joins it. Returns
// what the truck loses in the next minute. It has to stay five steps behind the cart.
fn lost_behind_cart(speed: Int, ramp: Ramp?) -> Losses {
  var plan = with_cart(with_cart(damp_haul(1)))
  plan.driving.crawl_speed = 18
  plan.stretches[0].ramp = ramp
  plan.trucks[0].first_leg = 1
  plan.carts[1].speed = speed

  var mine = Mine.new(plan)
  mine.run(99)
  mine.tankers[1].assign(:fetch([0, 1]))
  mine.begin_pass(1, 0)
  mine.run(61)
  mine.report().trucks[0].lost
}

test "a truck behind a cart loses time by that cart's own speed" {
  expect lost_behind_cart(9, none) == Losses { following_cart: 50 }
  expect lost_behind_cart(18, none) == Losses { following_cart: 35 }
}

test "a wait behind a cart that a wet ramp holds back is charged to the ground" {
  expect lost_behind_cart(30, clay_ramp) == Losses { slippery_ground: 35 }
}

test "behind a cart that's slower still, the ground is charged only for the truck's own crawling" {
  expect lost_behind_cart(9, clay_ramp) == Losses { slippery_ground: 10, following_cart: 40 }
}

test "traffic that has stopped fades from the carts' memory by a factor of e each half hour" {
  // The truck drives for half an hour, and then stands.
  var plan = damp_haul(1)
  plan.junctions[1].east = 18_000
  plan.circuits[0].legs[0].stop_seconds = 9000

  var mine = Mine.new(plan)
  for half_hours in 0..3 {
    mine.run(1800)
    expect (mine.roads[0].activity.traffic - F64(-half_hours).exp()).abs() < 0.001
  }
}

test "a cart doesn't count its own driving as traffic" {
  var mine = Mine.new(with_cart(out_and_back()))
  mine.tankers[0].assign(:fetch([0, 1]))
  mine.begin_pass(0, 0)
  mine.run(60)
  expect mine.report().carts[0].place == :driving(0) and mine.roads[0].activity.traffic == 0.0
}

// One truck is loading, with another waiting behind it.
fn at_the_shovel() -> Mine {
  var plan = with_cart(damp_haul(2))
  plan.circuits[0].legs[0].stop_seconds = 500
  var mine = Mine.new(plan)
  mine.run(200)
  mine
}

test "dust that only reaches a shovel's queue gives a cart no reason to spray" {
  var mine = at_the_shovel(), latest = [Activity {}; 2]
  for metres in [980.0, 1030.0] {
    mine.air.raise(1, mine.roads[0].line.point_at(metres), 1e5, 1.0)
  }

  slowdowns = mine.slowdowns_on(mine.roads[0], edit latest)
  expect slowdowns.map(slowdown => slowdown?.speed else 36) == [0, 0]
  expect latest[1].dust_risk == 0.0
}

test "a cart expects to wait out the loading that's left on a stretch" {
  mine = at_the_shovel()
  expect mine.roads.map(road => road.seconds_for(mine.tankers[0].cart)) == [400 + 500, 120]
}

test "a cart goes on watering a road after the wind turns, until it has forgotten the dust" {
  var plan = with_cart(neighbours())
  plan.weather = Weather { ..hot, wind_north: 5.0 }
  plan.weather_changes = [WeatherChange { at: 3600, weather: Weather { ..hot, wind_north: -5.0 } }]

  var mine = Mine.new(plan)
  hours_with_spray = List.filled_by(7, _ => {
    before = mine.report().carts[0].sprayed
    mine.run(3600)
    mine.report().carts[0].sprayed > before
  })

  expect hours_with_spray[0] and hours_with_spray[1] and not hours_with_spray[6]
}

// A square of road that trucks drive one way, so they only meet dust in the gale that blows for the
// first ten minutes. Carts can drive it both ways.
fn gusty_square(side: Int, silt: Int, cart_speed: Int) -> Plan {
  corners = [(0, 0), (side, 0), (side, side), (0, side)]
  ends = List.filled_by(4, at => (at, (at + 1) % 4)) + List.filled_by(4, at => ((at + 1) % 4, at))
  Plan {
    junctions: corners.map(((east, north)) => Junction { east, north }),
    stretches: ends.map(((from, to)) => Stretch { from, to, speed: 40, silt }),
    weather: Weather { ..hot, wind_east: 14.0 },
    weather_changes: [WeatherChange { at: 600, weather: hot }],
    circuits: [Circuit { legs: List.filled_by(4, stretch => Leg { stretch }) }],
    trucks: [Truck { circuit: 0 }],
    carts: [Cart { start: 0, capacity: 75_000, speed: cart_speed }],
    standpipes: [0],
  }
}

// Returns the millilitres that carts spray in the hour that follows this many.
fn sprayed_in_hour(plan: Plan, hours: u32) -> Int {
  var mine = Mine.new(plan)
  mine.run(hours * 3600)
  before = mine.report().carts.sum(cart => cart.sprayed)
  mine.run(3600)
  mine.report().carts.sum(cart => cart.sprayed) - before
}

test "ten minutes of wind don't keep a cart spraying a day later" {
  var plan = gusty_square(1000, 16, 30)
  plan.trucks = List.filled_by(4, first_leg => Truck { circuit: 0, first_leg })
  expect sprayed_in_hour(plan, 0) > 0
  expect sprayed_in_hour(plan, 24) == 0
}

test "carts never keep themselves or each other at work where a truck has no dust of its own" (
  side: u8,
  silt: u8,
  speed: u8,
  has_second_cart: Bool,
) {
  set_time_limit(120s)
  var plan = gusty_square(250 + Int(side), 10 + Int(silt) % 91, 20 + Int(speed) % 30)
  if has_second_cart { plan.carts.push(Cart { start: 2, capacity: 30_000 }) }

  // By then, even a truck that was blinded throughout has faded to under a second an hour.
  expect sprayed_in_hour(plan, 5) == 0
}
