// Runs a plan for a while, and sums up its report.

import /haulroad { Mine }
import /src/plan { Plan }
import /src/report { Report }

pub fn report_after(plan: Plan, seconds: u32) -> Report {
  var mine = Mine.new(plan)
  mine.run(seconds)
  mine.report()
}

pub fn minutes_lost(report: Report) -> F64 {
  F64(report.trucks.sum(truck => truck.lost.total())) / 60.0
}

pub fn litres_sprayed(report: Report) -> Int { report.carts.sum(cart => cart.sprayed) / 1000 }

pub fn draws(report: Report) -> List<Int> { report.standpipes.map(standpipe => standpipe.drawn) }

pub fn expect_full_after(plan: Plan, cart: Size, seconds: u32) {
  full = plan.carts[cart].capacity * 1000
  expect report_after(plan, seconds - 1).carts[cart].carrying < full
  expect report_after(plan, seconds).carts[cart].carrying == full
}
