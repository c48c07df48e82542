// Puts a price on water in a pit whose long road is a little dusty, and its short one very.

import /src/plan { Plan }
import /src/report { Report }
import /src/units { SecondsPerKilolitre }
import ./pits { busy_long_pit, shift_seconds }
import ./shifts { litres_sprayed, minutes_lost, report_after }

fn dusty_throughout(water_price: SecondsPerKilolitre) -> Plan {
  var plan = Plan { ..busy_long_pit(), water_price }
  for long in [1, 2] { plan.stretches[long].silt = 6 }
  plan
}

fn shift_at(price: SecondsPerKilolitre) -> Report {
  report_after(dusty_throughout(price), shift_seconds)
}

test "free water is sprayed wherever it helps" {
  report = shift_at(0.0)
  expect litres_sprayed(report) == 879_654 and minutes_lost(report) == 483.2
}

test "water with a price is kept for the worst dust" {
  report = shift_at(60.0)
  expect litres_sprayed(report) < 250_000
  expect report.stretches[1].sprayed + report.stretches[2].sprayed < 50_000_000
  expect minutes_lost(report) < 600.0
}

test "water that's too dear is never sprayed, and the trucks fare as with no cart" {
  report = shift_at(100_000.0)
  expect report.carts[0].sprayed == 0 and minutes_lost(report) == 850.25
  no_cart = Plan { ..dusty_throughout(0.0), carts: [] }
  expect report.trucks == report_after(no_cart, shift_seconds).trucks
}
