// Puts a price on water.

import /src/plan { Plan }
import /src/report { Report }
import /src/units { SecondsPerKilolitre }
import ./pits { busy_long_pit, shift_seconds, short_road }
import ./shifts { litres_sprayed, minutes_lost, report_after }

// Its long road is a little dusty, and its short one very.
fn dusty_throughout(water_price: SecondsPerKilolitre) -> Plan {
  var plan = Plan { ..busy_long_pit(), water_price }
  for long in [1, 2] { plan.stretches[long].silt = 6 }
  plan
}

fn shift_at(price: SecondsPerKilolitre) -> Report {
  report_after(dusty_throughout(price), shift_seconds)
}

test "free water is sprayed wherever it helps" {
  report = shift_at(0.0)
  expect litres_sprayed(report) == 879_654 and minutes_lost(report) == 483.2
}

test "water with a price is kept for the worst dust" {
  report = shift_at(60.0)
  expect litres_sprayed(report) < 250_000
  expect report.stretches[1].sprayed + report.stretches[2].sprayed < 50_000_000
  expect minutes_lost(report) < 600.0
}

test "water that's too dear is never sprayed, and the trucks fare as with no cart" {
  report = shift_at(100_000.0)
  expect report.carts[0].sprayed == 0 and minutes_lost(report) == 850.25
  no_cart = Plan { ..dusty_throughout(0.0), carts: [] }
  expect report.trucks == report_after(no_cart, shift_seconds).trucks
}

// Returns the litres that a shift sprays at this price, and the truck seconds that it loses.
fn litres_and_loss(plan: Plan, water_price: SecondsPerKilolitre) -> (Int, Int) {
  report = report_after(Plan { ..plan, water_price }, shift_seconds)
  (litres_sprayed(report), report.trucks.sum(truck => truck.lost.total()))
}

test "a price is paid on a stretch's own area" {
  expect litres_and_loss(short_road(0), 60.0) == (6000, 5295)
  expect litres_and_loss(short_road(0), 30.0) == (95_250, 18)

  var twice_as_wide = short_road(0)
  twice_as_wide.stretches[0].width = 30
  (twice_as_wide.carts[0].capacity, twice_as_wide.carts[0].fill_per_second) = (40_000, 400)
  expect litres_and_loss(twice_as_wide, 30.0) == (12_000, 5295)
}
