// Every stretch takes at least a second, so a road that's drawn too finely has to be refused.

import random
import /haulroad { Mine }
import /src/plan { Cart, Circuit, Leg, Plan, Truck }
import /src/weather { WeatherChange }
import ./pits { level_road, shift_seconds }
import ./plain_plan { metres_of, too_fine_at, whole }

// Returns the laps that a lone truck makes, or none if the plan is refused.
fn laps_in(seconds: u32, plan: Plan) -> Int? {
  var mine = Mine.new(Plan { ..plan, trucks: [Truck { circuit: 0 }] }) catch _ { return none }
  mine.run(seconds)
  mine.report().trucks[0].laps
}

fn two_kilometres(spacing: Int) -> Plan {
  level_road(List.filled_by(2000.ceil_div(spacing), at => at * spacing) + [2000], 50)
}

test "a road that's drawn every 10 metres is refused, and one drawn every 14 makes its laps" {
  expect laps_in(shift_seconds, two_kilometres(14)) == 150
  expect Mine.new(two_kilometres(10)) fails :drawn_too_finely(0, 0)
}

fn is_accepted(plan: Plan) -> Bool { laps_in(0, plan) is not none }

test "legs may fall short by exactly 1% of their circuit, with its stops left out" {
  expect is_accepted(level_road([0, 1980, 1985, 1990, 1995, 2000], 36))
  var plan = level_road([0, 1975, 1980, 1985, 1990, 1995, 2000], 36)
  plan.circuits[0].legs[0].stop_seconds = each(0, 600)
  expect Mine.new(plan) fails :drawn_too_finely(0, 1)
}

test "legs may fall short by exactly two seconds" {
  expect is_accepted(level_road([0, 90, 95, 100], 36))
  expect Mine.new(level_road([0, 85, 90, 95, 100], 36)) fails :drawn_too_finely(0, 1)
}

test "both limits are exact where a leg's time isn't a round number" {
  // Five metres at 27 km/h fall short by a third of a second.
  expect is_accepted(level_road([0, 5, 10, 15], 27))
  expect is_accepted(level_road([0, 5, 10, 15, 20, 1000], 27))
  expect not is_accepted(level_road([0, 5, 10, 15, 20, 999], 27))
}

test "a leg's length is rounded to the metre, and one of exactly a second isn't short" {
  // The first two stretches are 9.8 metres along the slope.
  var plan = level_road([0, 9, 18, 19, 20], 36)
  plan.junctions[1].height = 4
  expect Mine.new(plan) fails :drawn_too_finely(0, 2)
}

test "a circuit may have every speed there is" {
  // Fifty metres take under a second from 181 km/h, and forty from 145.
  metres = each(40, 50)
  var plan = level_road(List.filled_by(101, at => at * metres), 1)
  for at, edit stretch in plan.stretches { stretch.speed = at + 1 }
  if metres == 50 {
    expect is_accepted(plan)
  } else {
    expect Mine.new(plan) fails :drawn_too_finely(0, 144)
  }
}

test "each circuit is judged alone, and the first that's too fine is named" {
  var plan = level_road([0, 5000, 5001, 5002], 36)
  expect is_accepted(plan)
  plan.circuits += List.filled(2, Circuit { legs: [1, 2, 3, 4].map(stretch => Leg { stretch }) })
  expect Mine.new(plan) fails :drawn_too_finely(1, 0)
}

test "a plan that's too fine and has another fault is refused for that one" {
  var plan = two_kilometres(10)
  plan.weather_changes = List.filled(2, WeatherChange { at: 60, weather: plan.weather })
  expect Mine.new(plan) fails :weather_out_of_order(1)
  plan.carts = [Cart { start: 0, capacity: 1 }]
  expect Mine.new(plan) fails :no_standpipe(0)
  plan.circuits.push(Circuit { legs: [] })
  expect Mine.new(plan) fails :empty_circuit(1)
}

// Short stretches at mixed speeds, among long ones that may or may not make up for them.
fn random_road(seed: u64) -> Plan {
  var rng = random.new(seed), metres_east: List<Int> = [0]
  for at in 0..rng.between(2, 10) {
    longest = if rng.below(4) == 0 { 2000 } else { 12 }
    metres_east.push(metres_east[at] + rng.between(1, longest))
  }

  var plan = level_road(metres_east, 36)
  for edit stretch in plan.stretches { stretch.speed = rng.between(15, 60) }
  plan
}

test "a road is refused just when it's too fine, and is otherwise driven at about its speed" (
  seed: u64,
) {
  set_time_limit(120s)
  plan = random_road(seed)
  lap = plan.stretches.sum(stretch => 3.6 * metres_of(plan, stretch) / F64(stretch.speed))
  laps = laps_in(u32(whole((lap + max(2.0, lap / 100.0)).ceil())), plan)
  expect laps != 0
  expect (laps is none) == (too_fine_at(plan) is not none)
}
