// How trucks and carts respond to what they meet.

import ./lane { Slowdown }
import ./plan { Cart, Driving, Stretch }
import ./units { KmPerHour }

// A cart pulls off the road for this long after each trip, which lets the trucks behind it go by.
pub const rest_seconds = 20

spec fn is_slippery(stretch: Stretch, depth: Int) -> Bool {
  stretch.ramp is some(ramp) and depth > ramp.slippery_above
}

// Returns whichever of dust and ground slows a truck more. That one is charged for all of the
// delay, since the truck would go no faster without the other. A tie goes to dust.
pub fn truck_slowdown(driving: Driving, stretch: Stretch, depth: Int, dust: F64) -> Slowdown? {
  claim if dust >= F64(driving.blind_at) { result == Slowdown { speed: 0, cause: :dust } }
  claim if result is some(slow) {
    (slow.cause == :dust and dust > F64(driving.hazy_above))
      or (slow.cause == :slippery_ground and is_slippery(stretch, depth))
  }

  claim (result?.speed else stretch.speed)
    == min(speed_in_dust(driving, stretch, dust), speed_on_ground(driving, stretch, depth))
  claim (result?.cause == :slippery_ground)
    == (speed_on_ground(driving, stretch, depth) < speed_in_dust(driving, stretch, dust))

  in_dust = speed_in_dust(driving, stretch, dust)
  on_ground = speed_on_ground(driving, stretch, depth)
  if on_ground < in_dust {
    return Slowdown { speed: on_ground, cause: :slippery_ground }
  }

  if in_dust < stretch.speed { Slowdown { speed: in_dust, cause: :dust } } else { none }
}

// A cart has a driver, who isn't fooled by dust, but it needs grip as a truck does. The cause is
// what any trucks that it holds up are charged to.
pub fn cart_slowdown(driving: Driving, stretch: Stretch, depth: Int, cart: Cart) -> Slowdown? {
  claim (result?.speed else stretch.speed) <= cart.speed
  claim if result is some(slow) {
    (slow.cause == :following_cart and slow.speed == cart.speed)
      or (slow.cause == :slippery_ground
        and slow.speed < cart.speed
        and is_slippery(stretch, depth))
  }

  on_ground = speed_on_ground(driving, stretch, depth)
  if on_ground < min(cart.speed, stretch.speed) {
    return Slowdown { speed: on_ground, cause: :slippery_ground }
  }

  if cart.speed < stretch.speed {
    Slowdown { speed: cart.speed, cause: :following_cart }
  } else {
    none
  }
}

// Returns the km/h that a truck can hold on a stretch with this many microns of water.
pub fn speed_on_ground(driving: Driving, stretch: Stretch, depth: Int) -> Size {
  ramp = stretch.ramp else return stretch.speed
  eased_speed(
    driving,
    stretch.speed,
    depth - ramp.slippery_above,
    ramp.crawl_at - ramp.slippery_above,
  )
}

// Returns the km/h that a truck can hold with this level of dust ahead.
pub fn speed_in_dust(driving: Driving, stretch: Stretch, dust: F64) -> Size {
  if dust >= F64(driving.blind_at) { return 0 }
  level = dust.to_int() else panic("a level of dust is a number")
  eased_speed(
    driving,
    stretch.speed,
    level - driving.hazy_above,
    driving.blind_at - driving.hazy_above,
  )
}

// Returns the share of each second that a truck loses to this level of dust.
pub fn share_lost_to_dust(driving: Driving, stretch: Stretch, dust: F64) -> F64 {
  1.0 - F64(speed_in_dust(driving, stretch, dust)) / F64(stretch.speed)
}

// Falls evenly from full speed to a crawl, as `excess` goes from 0 to `span`.
fn eased_speed(driving: Driving, full_speed: KmPerHour, excess: Int, span: Int) -> Size {
  crawl = min(driving.crawl_speed, full_speed)
  if excess <= 0 { return full_speed }
  if excess >= span { return crawl }
  full_speed - (full_speed - crawl) * excess / span
}
