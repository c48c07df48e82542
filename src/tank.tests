import ./plan { Ramp, Stretch }
import ./units { Microns }

// A thousand square metres, on which a litre is a micron deep.
fn ramp_with(water: Microns) -> Surface {
  ramp = Ramp { slippery_above: 200, crawl_at: 500, water_limit: 300 }
  Surface.new(Stretch { from: 0, to: 1, speed: 36, width: 10, water, ramp }, 100)
}

test "a tank sprays what it has, and then nothing" {
  var tank = Tank.new(150, 150), surface = ramp_with(0)
  for _ in 0..3 { tank.spray(edit surface, 100_000) }
  expect tank.level == 0 and tank.sprayed == 150_000 and surface.depth() == 150
}

test "spray stops at a ramp's limit, and the rest stays in the tank" {
  var tank = Tank.new(150, 150), surface = ramp_with(290)
  tank.spray(edit surface, 100_000)
  expect tank.level == 140_000 and surface.millilitres == 300_000
}

test "a ramp that's already over its limit gets no spray" {
  var tank = Tank.new(150, 150), surface = ramp_with(301)
  tank.spray(edit surface, 100_000)
  expect tank.is_full() and surface.depth() == 301
}

test "a tank fills to the top and no further" {
  var tank = Tank.new(150, 150), surface = ramp_with(0)
  tank.spray(edit surface, 100_000)
  for taken in [60_000, 40_000] { expect tank.fill(60_000) == taken }
  expect tank.level == 150_000 and tank.loaded == 250_000
}

test "a limit turns a wide spray down on its own ramp, and only shuts its side on the opposite" {
  (own_water, opposite_water, own_gets, opposite_gets) = each(
    (0, 0, 75_000, 25_000),
    (270, 0, 30_000, 10_000),
    (0, 290, 75_000, 10_000),
    (270, 295, 30_000, 5000),
    (301, 0, 0, 0),
    (0, 301, 75_000, 0),
  )
  var tank = Tank.new(150, 150), own = ramp_with(own_water), opposite = ramp_with(opposite_water)
  tank.spray_wide(edit own, edit opposite, 25, 100_000)
  expect own.sprayed == own_gets and opposite.sprayed == opposite_gets
  expect tank.level == 150_000 - own_gets - opposite_gets
}

test "with no overspray, a full ramp opposite holds nothing back" {
  var tank = Tank.new(150, 150), own = ramp_with(0), opposite = ramp_with(301)
  tank.spray_wide(edit own, edit opposite, 0, 100_000)
  expect own.sprayed == 100_000 and opposite.sprayed == 0
}

test "the last of a tank is shared too, even on the largest ramps that a plan can have" {
  ramp = Ramp { slippery_above: 0, crawl_at: 1, water_limit: 1_000_000 }
  var own = Surface.new(Stretch { from: 0, to: 1, speed: 36, width: 1000, ramp }, 69_282_032)
  var tank = Tank.new(150, 1), opposite = copy own
  tank.spray_wide(edit own, edit opposite, 1, 100_000)
  expect tank.level == 0 and own.sprayed == 990 and opposite.sprayed == 10
}
