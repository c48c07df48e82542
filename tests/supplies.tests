// Fills carts at standpipes with and without a supply.

import /src/plan { Cart, Plan }
import /src/report { Report }
import ./pits { level_road }
import ./shifts { report_after }

fn empty_cart(start: Size, capacity: Int) -> Cart { Cart { start, capacity, load: 0 } }

// Two empty carts are at a standpipe. The one of 20,000 litres has the given number.
fn two_carts(smaller: Size) -> Plan {
  var plan = Plan { ..level_road([0, 500], 30), carts: [empty_cart(0, 30_000)], standpipes: [0] }
  plan.carts.insert(smaller, empty_cart(0, 20_000))
  plan
}

fn expect_full_after(plan: Plan, cart: Size, seconds: u32) {
  full = plan.carts[cart].capacity * 1000
  expect report_after(plan, seconds - 1).carts[cart].carrying < full
  expect report_after(plan, seconds).carts[cart].carrying == full
}

fn draws(report: Report) -> List<Int> { report.standpipes.map(standpipe => standpipe.drawn) }

test "a standpipe with no supply fills its carts together" {
  smaller = each(0, 1)
  plan = two_carts(smaller)
  expect_full_after(plan, smaller, 101)
  expect_full_after(plan, 1 - smaller, 151)
  expect draws(report_after(plan, 3600)) == [50_000_000]
}

test "what's drawn at a standpipe that's listed twice is under its first entry" {
  plan = Plan { ..two_carts(0), standpipes: [1, 0, 0] }
  expect draws(report_after(plan, 3600)) == [0, 50_000_000, 0]
}
