// How a driverless truck responds to what it meets.

import ./lane { Slowdown }
import ./plan { Driving, Stretch }
import ./units { KmPerHour }

// Returns the km/h that a truck can hold on a stretch with this many microns of water.
pub fn speed_on_ground(driving: Driving, stretch: Stretch, depth: Int) -> Size {
  ramp = stretch.ramp else return stretch.speed
  eased_speed(
    driving,
    stretch.speed,
    depth - ramp.slippery_above,
    ramp.crawl_at - ramp.slippery_above,
  )
}

// Falls evenly from full speed to a crawl, as `excess` goes from 0 to `span`.
fn eased_speed(driving: Driving, full_speed: KmPerHour, excess: Int, span: Int) -> Size {
  crawl = min(driving.crawl_speed, full_speed)
  if excess <= 0 { return full_speed }
  if excess >= span { return crawl }
  full_speed - (full_speed - crawl) * excess / span
}

pub fn truck_slowdown(driving: Driving, stretch: Stretch, depth: Int) -> Slowdown? {
  speed = speed_on_ground(driving, stretch, depth)
  if speed < stretch.speed { Slowdown { speed, cause: :slippery_ground } } else { none }
}
