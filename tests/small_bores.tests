// Runs the long pit on less water than its cart could use.

import /haulroad { Mine }
import /src/plan { Plan, Supply }
import ./pits { busy_long_pit, shift_seconds }
import ./shifts { litres_sprayed, minutes_lost, report_after }

fn with_bore(inflow: Int) -> Plan {
  supply = Supply { junction: 0, capacity: 10_000, fill_per_second: 200, inflow }
  Plan { ..busy_long_pit(), supplies: [supply] }
}

test "with no supply, the cart sprays all that it wants" {
  report = report_after(busy_long_pit(), shift_seconds)
  expect litres_sprayed(report) == 192_000 and minutes_lost(report) == 33.75
}

test "on a small bore the cart goes out part full, and still beats having no cart" {
  var mine = Mine.new(with_bore(6000)), went_part_full = false
  for _ in 0..shift_seconds {
    was = mine.report().carts[0]
    mine.run(1)
    if was.place == :parked(0) and mine.report().carts[0].place is :spraying(_) {
      if was.carrying < 20_000_000 { went_part_full = true }
    }
  }

  report = mine.report()
  no_cart = report_after(Plan { ..busy_long_pit(), carts: [] }, shift_seconds)
  expect went_part_full and 80_000 < litres_sprayed(report) <= 102_000
  expect minutes_lost(no_cart).to_fixed(1) == "439.1" and minutes_lost(report) < 439.1
}

test "a low cart doesn't sit at a trickle with water that the road needs" {
  var plan = with_bore(each(1, 10, 100))
  plan.supplies[0].level = 0
  plan.carts[0].load = 4000
  expect litres_sprayed(report_after(plan, 600)) > 3900
}
