// Has a cart throw some of its spray across the centre line of a short road.

import /haulroad { Mine }
import /src/plan { Junction, Leg, Plan, Ramp, Stretch }
import /src/report { Report }
import /src/units { PercentUpToHalf }
import /src/weather { Weather }
import ./pits { ramp_up_to, shift_seconds, short_road, still }
import ./shifts { litres_sprayed, minutes_lost, report_after }

fn sprayed(report: Report) -> List<Int> { report.stretches.map(stretch => stretch.sprayed) }

fn depths(report: Report) -> List<Int> { report.stretches.map(stretch => stretch.water) }

test "with no overspray, a pass lands on the cart's own stretch" {
  expect sprayed(report_after(short_road(0), 41)) == [0, 0]
  expect sprayed(report_after(short_road(0), 42)) == [120_000, 0]
  report = report_after(short_road(0), 100)
  expect sprayed(report) == [6_000_000, 0] and depths(report) == [784, 0]
}

test "an overspray of 25 puts a quarter of the water on the opposite stretch" {
  plan = short_road(25)
  expect sprayed(report_after(plan, 42)) == [90_000, 30_000]
  pass = report_after(plan, 100)
  expect sprayed(pass) == [4_500_000, 1_500_000] and depths(pass) == [584, 184]
  expect pass.carts[0].sprayed == 6_000_000 and pass.carts[0].carrying == 14_000_000
  shift = report_after(plan, shift_seconds)
  expect shift.stretches[1].sprayed * 4 == shift.carts[0].sprayed
}

test "overspray is rounded down in each second" {
  var plan = short_road(33)
  plan.carts[0].heaviest_spray = 779
  expect sprayed(report_after(plan, 42)) == [116_850 - 38_560, 38_560]
  expect sprayed(report_after(plan, 100)) == [3_914_500, 1_928_000]
}

test "overspray spreads over the opposite stretch's own area" {
  var plan = short_road(25)
  plan.stretches[1].width = 30
  opposite = report_after(plan, 100).stretches[1]
  expect opposite.sprayed == 1_500_000 and opposite.water == 84
}

test "overspray lands on the first stretch back, even if the trucks use another" {
  var plan = short_road(25)
  plan.stretches.push(plan.stretches[1])
  plan.circuits[0].legs[1].stretch = 2
  expect sprayed(report_after(plan, 100)) == [4_500_000, 1_500_000, 0]
}

test "a cart doesn't spray a way back that its overspray has already damped" {
  var plan = short_road(0)
  plan.stretches[1].silt = 12
  expect sprayed(report_after(plan, 300)) == [6_000_000, 6_000_000]
  plan.carts[0].overspray = 50
  report = report_after(plan, 300)
  expect sprayed(report) == [3_000_000, 3_000_000] and depths(report) == [329, 329]
}

fn one_way_loop(overspray: PercentUpToHalf) -> Plan {
  var plan = short_road(overspray)
  plan.junctions.push(Junction { east: 250, north: 100 })
  plan.stretches[1].to = 2
  plan.stretches.push(Stretch { from: 2, to: 0, speed: 36, silt: 0 })
  plan.circuits[0].legs[1].stop_seconds = 0
  plan.circuits[0].legs.push(Leg { stretch: 2, stop_seconds: 60 })
  plan.trucks[1].first_leg = 0
  plan
}

test "overspray changes nothing on a stretch with no opposite" {
  var wide = Mine.new(one_way_loop(25)), narrow = Mine.new(one_way_loop(0))
  for _ in 0..shift_seconds {
    wide.run(1)
    narrow.run(1)
    expect wide.report() == narrow.report()
  }

  expect litres_sprayed(wide.report()) == 96_000 and sprayed(wide.report()) == [96_000_000, 0, 0]
}

// The way back is a ramp that's never slippery.
fn opposite_a_ramp(water_limit: Int, overspray: PercentUpToHalf) -> Plan {
  var plan = short_road(overspray)
  plan.stretches[1].ramp = ramp_up_to(water_limit)
  plan
}

test "a cart shuts its side spray rather than wet the opposite ramp beyond its limit" {
  report = report_after(Plan { ..opposite_a_ramp(20, 25), weather: still }, 100)
  expect report.stretches[1].sprayed == 150_000 and report.stretches[1].water == 20
  expect report.stretches[0].sprayed == 1_125_000
  expect report.carts[0].carrying == 20_000_000 - sprayed(report).sum()
}

test "overspray makes the opposite ramp slippery, like any other water" {
  overspray = each(0, 50)
  var plan = short_road(overspray)
  plan.stretches[1].ramp = Ramp { slippery_above: 100, crawl_at: 600, water_limit: 500 }
  expect (report_after(plan, 600).stretches[1].lost.slippery_ground > 0) == (overspray > 0)
}

test "opposite a ramp that may take no water, the side spray stays in the tank" {
  report = report_after(opposite_a_ramp(0, 25), 100)
  expect sprayed(report) == [4_500_000, 0] and report.carts[0].carrying == 15_500_000
}

test "opposite a ramp that may take no water, a cart still lays its own stretch's dust" {
  shift = report_after(opposite_a_ramp(0, each(1, 25, 50)), shift_seconds)
  expect minutes_lost(shift) < 2.0 and shift.stretches[1].sprayed == 0
}

test "a ramp that fills during a pass gets what it has room for" {
  plan = opposite_a_ramp(50, 50)
  report = report_after(plan, 100)
  expect sprayed(report) == [3_000_000, 495_833] and report.stretches[1].water == 50
  expect report.carts[0].carrying == 16_504_167
  expect minutes_lost(report_after(plan, shift_seconds)) < 2.0
}

test "opposite a ramp that a storm has left wet, a cart still lays its own stretch's dust" {
  var plan = Plan { ..opposite_a_ramp(400, 1), weather: Weather { evaporation: 100 } }
  plan.stretches[1].water = 1500
  expect minutes_lost(report_after(plan, shift_seconds)) < 2.0
}
