// Refuses plans whose parts don't fit together. The refusals of supplies, and of roads that are
// drawn too finely, are in supplies.tests, fine_roads.tests and service_roads.tests.

import /haulroad { Mine }
import /src/plan { Circuit, Junction, Leg, Stretch, Truck }
import /src/weather { WeatherChange }
import ./pits { damp_haul, out_and_back, still, with_cart }

test "a stretch has to join two places on the map" {
  var plan = out_and_back()
  plan.stretches[1].to = 2
  expect Mine.new(plan) fails :unknown_junction(1)
  plan.junctions.push(plan.junctions[1])
  expect Mine.new(plan) fails :no_length(1)
}

test "a circuit has to be a closed loop of known stretches" {
  var plan = out_and_back()
  plan.circuits.push(Circuit { legs: [] })
  expect Mine.new(plan) fails :empty_circuit(1)
  plan.circuits[1].legs.push(Leg { stretch: 0 })
  expect Mine.new(plan) fails :broken_circuit(1, 0)
  plan.circuits[1].legs.push(Leg { stretch: 2 })
  expect Mine.new(plan) fails :unknown_stretch(1, 1)
}

test "a truck has to start on a leg that's in the plan" {
  var plan = damp_haul(1)
  plan.trucks.push(each(Truck { circuit: 1 }, Truck { circuit: 0, first_leg: 2 }))
  expect Mine.new(plan) fails :unknown_start(1)
}

test "a cart needs a place to start, and a standpipe that it can come back from" {
  var plan = with_cart(out_and_back())
  plan.standpipes = [2]
  expect Mine.new(plan) fails :unknown_standpipe(0)
  plan.junctions.push(Junction { east: 0, north: 500 })
  plan.stretches.push(Stretch { from: 0, to: 2, speed: 36 })
  expect Mine.new(plan) fails :no_standpipe(0)
  plan.carts[0].start = 3
  expect Mine.new(plan) fails :unknown_cart_start(0)
}

test "changes of weather have to be in order" {
  var plan = out_and_back()
  plan.weather_changes = [0, 60, each(59, 60)].map(at => WeatherChange { at, weather: still })
  expect Mine.new(plan) fails :weather_out_of_order(2)
}

test "a cart starts with any load from empty to full, and no more" {
  var plan = with_cart(with_cart(out_and_back()))
  load = each(0, 1, 30_000)
  plan.carts[1].load = load
  carts = Mine.new(plan).report().carts
  expect carts.map(cart => cart.carrying) == [30_000_000, load * 1000]
  expect carts.all(cart => cart.loaded == cart.carrying)
  plan.carts[1].load = 30_001
  expect Mine.new(plan) fails :overfull_cart(1)
}
