// Chooses the trip on which a cart saves the trucks the most time for each second of its own.

import ./routes { Routes }

// A cart pulls off the road for this long after each trip, which lets the trucks behind it go by.
pub const rest_seconds = 20

// What one stretch offers a particular cart.
pub data Prospect {
  from: Size,
  to: Size,
  // How long the cart would take to drive it.
  seconds: u32,
  // How much longer that is than a truck would take.
  lag: F64 = 0.0,
  trucks_per_second: F64 = 0.0,
  // The water that it should get, which is 0 if it should be left alone.
  millilitres: Size = 0,
  // The truck seconds that this water would save.
  saving: F64 = 0.0,
}

// The running totals for a trip.
data Tally { seconds: Int = rest_seconds, lag: F64 = 0.0, water_left: Size, saving: F64 = 0.0 }

fn Tally.then(self, prospect: Prospect) -> Tally {
  sprayed = min(prospect.millilitres, @water_left)
  share = if sprayed == 0 { 0.0 } else { F64(sprayed) / F64(prospect.millilitres) }

  // Every truck that has caught up with the cart so far is delayed by all of its further lag.
  convoy = prospect.trucks_per_second * (@lag + prospect.lag / 2.0)
  Tally {
    seconds: @seconds + prospect.seconds,
    lag: @lag + prospect.lag,
    water_left: @water_left - sprayed,
    saving: @saving + prospect.saving * share - convoy * prospect.lag,
  }
}

// Tries the quickest way to each stretch, spraying what's due along it, and returns the stretches
// of the best. Returns none if every trip would cost the trucks at least as much as it saves them.
pub fn best_trip(
  routes: Routes,
  prospects: [Prospect],
  start: Size,
  millilitres: Size,
) -> List<Size>? {
  if prospects.all(prospect => prospect.millilitres == 0) { return none }

  ways = routes.quickest_from(start, prospects.map(prospect => prospect.seconds))
  var tallies = List.filled(routes.junction_count(), Tally { water_left: millilitres })
  for junction in ways.nearest_first() {
    prospect = prospects[ways.last_stretch(junction) else continue]
    tallies[junction] = tallies[prospect.from].then(prospect)
  }

  var best: Size? = none, best_rate = 0.0
  for stretch, prospect in prospects {
    // A cart that couldn't come back would be stranded.
    is_safe =
      routes.has_round_trip(start, prospect.from) and routes.has_round_trip(start, prospect.to)
    tally = tallies[prospect.from].then(prospect)
    rate = tally.saving / F64(tally.seconds)
    if is_safe and rate > best_rate { (best, best_rate) = (stretch, rate) }
  }

  last = try best
  ways.stretches_to(prospects[last].from) + [last]
}

// Returns the stretches to the nearest standpipe that the cart can come back from.
pub fn trip_to_water(
  routes: Routes,
  seconds: [u32],
  start: Size,
  standpipes: [Size],
) -> List<Size> {
  ways = routes.quickest_from(start, seconds)
  junctions = ways.nearest_first()
  nearest = junctions.first_where(
    junction => standpipes.has(junction) and routes.has_round_trip(start, junction)
  )
  ways.stretches_to(nearest else panic("every cart was validated to have a standpipe"))
}
