import ./plan { Ramp, Stretch }
import ./units { Microns }

// A thousand square metres, on which a litre is a micron deep.
fn ramp_with(water: Microns) -> Surface {
  ramp = Ramp { slippery_above: 200, crawl_at: 500, water_limit: 300 }
  Surface.new(Stretch { from: 0, to: 1, speed: 36, width: 10, water, ramp }, 100)
}

test "a tank sprays what it has, and then nothing" {
  var tank = Tank.new(150, 150), surface = ramp_with(0)
  for _ in 0..3 { tank.spray(edit surface, 100_000) }
  expect tank.level == 0 and tank.sprayed == 150_000 and surface.depth() == 150
}

test "spray stops at a ramp's limit, and the rest stays in the tank" {
  var tank = Tank.new(150, 150), surface = ramp_with(290)
  tank.spray(edit surface, 100_000)
  expect tank.level == 140_000 and surface.millilitres == 300_000
}

test "a ramp that's already over its limit gets no spray" {
  var tank = Tank.new(150, 150), surface = ramp_with(301)
  tank.spray(edit surface, 100_000)
  expect tank.is_full() and surface.depth() == 301
}

test "a tank fills to the top and no further" {
  var tank = Tank.new(150, 150), surface = ramp_with(0)
  tank.spray(edit surface, 100_000)
  for taken in [60_000, 40_000] { expect tank.fill(60_000) == taken }
  expect tank.level == 150_000 and tank.loaded == 250_000
}
