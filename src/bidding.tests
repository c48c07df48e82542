// Which trip a cart takes, if any, and which of several carts chooses first.

import random
import /tests/pits { dusty_haul, hot, neighbours, roads_between, still, with_cart }
import /tests/shifts { report_after }
import ./plan { Circuit, Junction, Stretch, Truck }
import ./weather { Weather, WeatherChange }

test "a cart keeps refilling, and saves more time than trucks lose behind it" {
  dry = report_after(Plan { ..dusty_haul(), weather: hot }, 7200).lost_minutes
  report = report_after(Plan { ..with_cart(dusty_haul()), weather: hot }, 7200)
  expect report.lost_minutes.dust + report.lost_minutes.following_cart < dry.dust / 4.0
  expect report.carts[0].sprayed > 2 * 30_000_000
}

test "a cart waters the road that the dust comes from, and not the one where it's seen" {
  var plan = with_cart(neighbours())
  plan.stretches += [Stretch { from: 0, to: 2, speed: 36 }, Stretch { from: 2, to: 0, speed: 36 }]
  report = report_after(Plan { ..plan, weather: Weather { ..hot, wind_north: 5.0 } }, 900)
  expect report.trucks[0].lost.dust == 0
  expect report.stretches[..4].map(stretch => stretch.sprayed > 0) == [true, true, false, false]
}

test "a cart stays parked in the rain" {
  rain = Weather { evaporation: 0, rain: 5000 }
  report = report_after(Plan { ..with_cart(dusty_haul()), weather: rain }, 1800)
  expect report.carts[0].place == :parked(0) and report.carts[0].sprayed == 0
}

test "a cart that the rain kept parked sets off once the road dries" {
  var plan = with_cart(dusty_haul())
  plan.weather_changes = [WeatherChange { at: 600, weather: hot }]
  plan.weather = Weather { evaporation: 0, rain: 3000 }
  expect report_after(plan, 1200).carts[0].sprayed == 0
  expect report_after(plan, 2400).carts[0].sprayed > 0
}

test "a cart stays parked if the plan's trucks can see through the dust" {
  var plan = Plan { ..with_cart(dusty_haul()), weather: hot }
  plan.driving = Driving { hazy_above: 10_000, blind_at: 20_000 }
  expect report_after(plan, 900).carts[0].sprayed == 0
}

test "a cart drives past a road with a little dust, to reach one where trucks are blinded" {
  // Three kilometres of wide, nearly clean road lead from the standpipe to a short, silty one.
  var plan = Plan { ..with_cart(dusty_haul()), weather: hot }
  plan.junctions = [0, 3000, 3500].map(east => Junction { east, north: 0 })
  for edit stretch in plan.stretches {
    stretch = Stretch { ..stretch, speed: 40, width: 30, silt: 4 }
  }

  plan.stretches += [(1, 2), (2, 1)].map(((from, to)) => Stretch { from, to, speed: 40, silt: 30 })
  plan.circuits = [
    Circuit { legs: [0, 2, 3, 1].map(stretch => Leg { stretch }) },
    Circuit { legs: [2, 3].map(stretch => Leg { stretch }) },
  ]
  plan.trucks[1].first_leg = 3
  plan.trucks += [0, 1, 0, 1].map(first_leg => Truck { circuit: 1, first_leg })

  dry = report_after(Plan { ..plan, carts: [] }, 4 * 3600).lost_minutes
  expect report_after(plan, 4 * 3600).lost_minutes.dust < dry.dust / 10.0
}

// Each stretch takes 10 seconds to drive, and 300 litres, which take 15 seconds to replace.
table Drawing | per_link: Size | metres: Int | speed: Int | width: Int {
  long        | 1              | 300         | 108        | 5
  in_twos     | 2              | 100         | 36         | 15
  in_threes   | 3              | 75          | 27         | 20
  in_fives    | 5              | 50          | 18         | 30
}

// Returns a cart's first trip along a line of stretches that differ only in their risk of dust, as
// the millilitres that it lays on each one that it drives.
fn first_trip(drawing: Drawing, risks: [Int], doses_carried: Int) -> List<Int> {
  metres_east = List.filled_by(risks.size + 1, at => drawing.metres * at)
  ends = List.filled_by(metres_east.size, at => (Size(at), Size((at + 1) % metres_east.size)))
  var plan = Plan { ..roads_between(metres_east, ends, drawing.speed), standpipes: [0] }
  for edit stretch in plan.stretches { stretch.width = drawing.width }
  plan.carts.push(Cart {
    start: 0,
    capacity: 300 * doses_carried,
    speed: drawing.speed,
    heaviest_spray: 200,
    fill_per_second: 20,
  })

  var mine = Mine.new(plan)

  // The cart's memory has to be long enough to hold the risks for the whole trip.
  mine.run(1800)
  for at, risk in risks { mine.roads[at].activity.dust_risk = F64(risk) }

  var driven = 0
  for _ in 0..10 * risks.size + 40 {
    mine.run(1)
    if mine.report().carts[0].place is :driving(at) | :spraying(at) {
      driven = at + 1
    } else if driven > 0 {
      break
    }
  }

  mine.report().stretches[..driven].map(stretch => stretch.sprayed)
}

// Water that's spread over a link saves the mean risk of its dusty stretches. Returns that for each
// of those, in sixtieths, so that it's exact.
fn evenly_spread(link: [Int]) -> List<Int> {
  dusty = link.filter(risk => risk > 0)
  dusty.map(_ => 60 * dusty.sum() / dusty.size)
}

// Compares the cart's trip with each that ends where a link does, for each amount of water, given
// to the best links on the way.
fn expect_best_trip(drawing: Drawing, risks: [Int], doses_carried: Int) {
  laid = first_trip(drawing, risks, doses_carried)
  saved = List.filled_by(laid.size, at => 60 * risks[at] * laid[at]).sum()
  seconds = 20 + 10 * laid.size + laid.sum() / 20_000
  expect laid.size % drawing.per_link == 0 or laid.size == risks.size

  var length = 0, savings = List<Int>()
  for link in risks.chunks(drawing.per_link) {
    length += link.size
    savings += evenly_spread(link)
    for doses in 1..=min(length, doses_carried) {
      could_save = savings.sorted().last_items(doses).sum() * 300_000
      expect could_save * seconds <= saved * (20 + 10 * length + 15 * doses)
    }
  }
}

test "no other trip, and no other use of the water, would save more for each of a cart's seconds" (
  drawn: [u8; 6],
) {
  set_time_limit(120s)
  expect_best_trip(:long, drawn.map(risk => Int(risk)), each(1, 2, 3, 6))
}

test "where links have several stretches, no trip to the end of another link would save more" (
  drawn: [u8; 13],
) {
  set_time_limit(120s)
  drawing = each(Drawing.in_twos, :in_threes, :in_fives)
  expect_best_trip(drawing, drawn.map(risk => Int(risk)), each(1, 2, 3, 6, 13))
}

test "two carts that are free together don't both water the same stretch" {
  report = report_after(Plan { ..with_cart(with_cart(dusty_haul())), weather: hot }, 900)
  expect report.stretches.map(stretch => stretch.sprayed) == [12_000_000, 12_000_000]
}

test "of the carts that are free together, the nearest gets the worst dust, and so on" (seed: u64) {
  set_time_limit(120s)
  var nearness = [0, 1, 2, 3], rng = random.new(seed)
  rng.shuffle(edit nearness)

  // Each cart is at the end of its own road to junction 0, and four dusty ones lead on from there.
  var plan = Plan {
    junctions: [Junction { east: 0, north: 0 }],
    stretches: [],
    weather: still,
    standpipes: [0],
  }

  for east in List.filled(4, 100) + nearness.map(rank => -100 * (rank + 1)) {
    end = plan.junctions.size
    plan.junctions.push(Junction { east, north: 0 })
    plan.stretches += [(0, end), (end, 0)].map(((from, to)) => Stretch { from, to, speed: 30 })
    if east < 0 {
      plan.carts.push(Cart { start: end, capacity: rng.between(2000, 9000) })
    }
  }

  rng.shuffle(edit plan.carts)
  var mine = Mine.new(plan)
  for rank in 0..4 { mine.roads[2 * rank].activity.dust_risk = F64(4 - rank) }
  mine.dispatch_carts()
  for tanker in mine.tankers {
    expect tanker.passes.last()?.stretch == 2 * nearness[tanker.junction - 5]
  }
}
