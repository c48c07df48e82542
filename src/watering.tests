// How much a cart lays in a pass.

import /tests/pits { dusty_haul, hot, out_and_back, with_cart }
import /tests/shifts { report_after }
import ./plan { Junction, Ramp }

test "a cart lays its heaviest spray in a pass, and no more" {
  var plan = Plan { ..with_cart(dusty_haul()), weather: hot }
  heaviest_spray = each(120, 350)
  plan.carts[0].heaviest_spray = heaviest_spray

  // That's long enough to finish the first stretch, and too soon to come round to it again.
  expect report_after(plan, 300).stretches[0].sprayed == heaviest_spray * 1000 * 15
}

test "a cart spreads its pass evenly along the stretch" {
  var mine = Mine.new(with_cart(dusty_haul())), shares = List<Int>()
  for _ in 0..300 {
    before = mine.roads[0].surface.sprayed
    mine.run(1)
    share = mine.roads[0].surface.sprayed - before
    if share > 0 { shares.push(share) }
  }

  // With nothing to dry the road, it lays 200 microns on each step of 150 square metres.
  expect shares == List.filled(100, 200 * 150)
}

test "a ramp gets just the litres that its limit allows, for its own width and sloping length" {
  var plan = with_cart(dusty_haul())
  width = each(4, 15, 30)
  plan.junctions[1] = Junction { east: 960, north: 0, height: 280 }
  for edit stretch in plan.stretches {
    stretch.width = width
    stretch.ramp = Ramp { slippery_above: 500, crawl_at: 900, water_limit: 150 }
  }

  report = report_after(plan, 1800)
  expect report.stretches.all(stretch => stretch.sprayed == 150 * 1000 * width)
}

test "a cart with a heavy spray still waters a ramp that can only take a light one" {
  var plan = with_cart(dusty_haul())
  plan.carts[0].heaviest_spray = each(800, 3000)
  for edit stretch in plan.stretches {
    stretch.damp_at = 100
    stretch.ramp = Ramp { slippery_above: 100, crawl_at: 180, water_limit: 3000 }
  }

  expect report_after(plan, 900).stretches.all(stretch => stretch.water == 100)
}

test "a cart weighs a wet ramp by the plan's crawl speed" {
  var plan = Plan { ..with_cart(dusty_haul()), weather: hot }
  plan.stretches[0].ramp = Ramp { slippery_above: 0, crawl_at: 1, water_limit: 800 }
  expect report_after(plan, 300).stretches[0].sprayed == 0
  plan.driving.crawl_speed = 36
  expect report_after(plan, 300).stretches[0].sprayed == 12_000_000
}

test "a cart keeps back the water that's meant for a later stretch" {
  // It has just enough for either stretch, and the first would take it all.
  var plan = with_cart(out_and_back())
  plan.carts[0].capacity = 3000
  var mine = Mine.new(plan)
  mine.roads[0].activity.dust_risk = 1.0
  mine.tankers[0].assign(:spray([
    Pass { stretch: 0, millilitres: 600_000 },
    Pass { stretch: 1, millilitres: 2_400_000 },
  ]))
  mine.begin_pass(0, 0)
  expect mine.tankers[0].to_spray == 600_000
}
