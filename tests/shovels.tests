// Has trucks queue for a stop at the end of a stretch that's shorter than their gap.

import /src/plan { Plan }
import ./pits { shift_seconds, straight_road }
import ./shifts { report_after }

// Two kilometres of clean road, whose last stretch before the shovel at junction 0 is this long.
fn shovel_after(metres: Int, speed: Int, trucks: Size) -> Plan {
  var plan = straight_road([0, metres, 2000], trucks)
  for edit stretch in plan.stretches { (stretch.speed, stretch.silt) = (speed, 0) }
  plan
}

test "a junction 20 metres before a shovel adds no laps" {
  set_time_limit(120s)
  (speed, trucks, expected) = each((50, 12, 672), (10, 40, 553))
  report = report_after(shovel_after(each(100, 20), speed, trucks), shift_seconds)
  laps = report.trucks.sum(truck => truck.laps)
  expect (laps - expected).abs() * 100 <= expected
}
