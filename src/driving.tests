import ./plan { Ramp }

const flat = Stretch { from: 0, to: 1, speed: 45 }
const ramp = Stretch { ..flat, ramp: Ramp { slippery_above: 400, crawl_at: 800, water_limit: 600 } }

test "a truck eases down to a crawl as a ramp gets wetter" {
  speeds = [0, 400, 410, 600, 800, 3000].map(depth => speed_on_ground(Driving {}, ramp, depth))
  expect speeds == [45, 45, 44, 25, 5, 5]
}

test "flat ground is never slippery" { expect speed_on_ground(Driving {}, flat, 3000) == 45 }

test "a crawl is never faster than the stretch's own speed" {
  expect speed_on_ground(Driving {}, Stretch { ..ramp, speed: 3 }, 800) == 3
}
