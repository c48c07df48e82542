import ./plan { Ramp }

const flat = Stretch { from: 0, to: 1, speed: 45 }
const ramp = Stretch { ..flat, ramp: Ramp { slippery_above: 400, crawl_at: 800, water_limit: 600 } }

test "a truck eases down to a crawl as a ramp gets wetter" {
  speeds = [0, 400, 410, 600, 800, 3000].map(depth => speed_on_ground(Driving {}, ramp, depth))
  expect speeds == [45, 45, 44, 25, 5, 5]
}

test "flat ground is never slippery" { expect speed_on_ground(Driving {}, flat, 3000) == 45 }

test "a crawl is never faster than the stretch's own speed" {
  expect speed_on_ground(Driving {}, Stretch { ..ramp, speed: 3 }, 800) == 3
}

test "a truck slows in haze, and stops for a cloud" {
  speeds = [0.0, 25.0, 32.0, 59.9, 60.0, 1e30].map(dust => speed_in_dust(Driving {}, flat, dust))
  expect speeds == [45, 45, 37, 7, 0, 0]
}

fn on_ramp(depth: Int, dust: F64) -> Slowdown? { truck_slowdown(Driving {}, ramp, depth, dust) }

test "of dust and wet ground, the one that slows a truck more is the cause" {
  expect on_ramp(0, 0.0) is none
  expect on_ramp(600, 32.0) == Slowdown { speed: 25, cause: :slippery_ground }
  expect on_ramp(600, 60.0) == Slowdown { speed: 0, cause: :dust }
  expect on_ramp(480, 32.0) == Slowdown { speed: 37, cause: :dust }
}
