// Has trucks drive, stop, queue and crawl on a road with no dust.

import /src/losses { Losses }
import /src/report { TruckReport }
import ./pits { clay_ramp, damp_haul }
import ./shifts { report_after }

test "an unhindered truck loses nothing, and its stops count as work" {
  var plan = damp_haul(1)
  plan.circuits[0].legs[0].stop_seconds = 50
  expect report_after(plan, 3 * 250 + 170).trucks[0] == TruckReport {
    working_seconds: 920,
    lost: Losses {},
    laps: 3,
    stretch: 1,
    metres_along: 200.0,
  }
}

test "trucks queue for a shovel in the order that they came" {
  var plan = damp_haul(3)
  plan.circuits[0].legs[0].stop_seconds = 120
  report = report_after(plan, 190)
  expect report.stretches[0].traffic == [:truck(0), :truck(1), :truck(2)]
  expect report.trucks.map(truck => truck.metres_along) == [1000.0, 950.0, 900.0]
  expect report.trucks.map(truck => truck.lost.total()) == [0, 95, 100]
  expect report.stretches[0].lost == Losses { queueing: 195 }
  expect report.lost_minutes.queueing == 3.25
}

test "a queue is spaced by the plan's gap" {
  var plan = damp_haul(3)
  gap = each(20, 120)
  plan.driving.gap = gap
  plan.circuits[0].legs[0].stop_seconds = 120
  expect report_after(plan, 190).trucks.map(truck => truck.metres_along)
    == [1000.0, F64(1000 - gap), F64(1000 - 2 * gap)]
}

test "a truck that crawls up a wet ramp loses the extra time to slippery ground" {
  var plan = damp_haul(1)
  plan.stretches[0].ramp = clay_ramp

  // A kilometre at 5 km/h takes 720 seconds.
  report = report_after(plan, 820)
  expect report.trucks[0].laps == 1
  expect report.stretches.map(stretch => stretch.lost)
    == [Losses { slippery_ground: 620 }, Losses {}]
}

test "a slowed truck loses no extra time at junctions" {
  var plan = damp_haul(1)
  plan.junctions[1].east = 10
  plan.driving.crawl_speed = 27
  for edit stretch in plan.stretches { stretch.ramp = clay_ramp }
  expect report_after(plan, 400).trucks[0].lost == Losses { slippery_ground: 100 }
}
