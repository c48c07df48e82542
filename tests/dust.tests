// Dries roads that have no carts, and has trucks meet the dust that they raise.

import /src/losses { Losses }
import /src/plan { Plan, Truck }
import /src/weather { Weather, WeatherChange }
import ./pits { dusty_haul, neighbours, out_and_back, still }
import ./shifts { report_after }

test "each stretch dries from its own depth, through changing weather" {
  var plan = out_and_back()
  plan.stretches[0].water = 500
  plan.weather_changes = [WeatherChange { at: 600, weather: Weather { ..still, rain: 600 } }]
  plan.weather.evaporation = 1200
  report = report_after(plan, 660)
  expect report.seconds == 660
  expect report.stretches.map(stretch => stretch.water) == [310, 10]
}

test "trucks that pass on a dry road lose time in each other's dust, and on a damp one don't" {
  var plan = dusty_haul()
  for truck in report_after(plan, 100).trucks { expect truck.lost == Losses { dust: 6 } }

  for edit stretch in plan.stretches { stretch.water = stretch.damp_at }
  expect report_after(plan, 100).trucks.all(truck => truck.lost == Losses {})
}

test "a truck outruns its own dust, unless the wind carries it ahead" {
  var plan = Plan { ..out_and_back(), trucks: [Truck { circuit: 0 }] }
  expect report_after(plan, 100).trucks[0].lost.dust == 0
  plan.weather.wind_east = 12.0
  expect report_after(plan, 100).trucks[0].lost.dust > 0
}

test "dust blinds a truck on the road downwind, and not on the one upwind" {
  wind_north = each(-5.0, 0.0, 5.0)
  report = report_after(Plan { ..neighbours(), weather: Weather { ..still, wind_north } }, 100)
  expect (report.trucks[1].lost.dust > 0) == (wind_north > 0.0)
}
