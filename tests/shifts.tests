// Runs a plan for a while, and sums up its report.

import /haulroad { Mine }
import /src/plan { Plan }
import /src/report { Report }

pub fn report_after(plan: Plan, seconds: u32) -> Report {
  var mine = Mine.new(plan)
  mine.run(seconds)
  mine.report()
}

pub fn minutes_lost(report: Report) -> F64 {
  F64(report.trucks.sum(truck => truck.lost.total())) / 60.0
}

pub fn litres_sprayed(report: Report) -> Int { report.carts.sum(cart => cart.sprayed) / 1000 }
