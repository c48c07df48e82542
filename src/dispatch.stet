// Chooses the trip on which a cart saves the trucks the most time for each second of its own, and
// weighs a drive for water by the trips that the water is for.

import ./routes { Routes }
import ./units { Litres }

// A cart pulls off the road for this long after each trip, which lets the trucks behind it go by.
pub const rest_seconds = 20

// What one stretch offers a particular cart.
pub data Prospect {
  from: Size,
  to: Size,
  // How long the cart would take to drive it.
  seconds: u32,
  // How much longer that is than a truck would take.
  lag: F64 = 0.0,
  trucks_per_second: F64 = 0.0,
  // The water that it should get, which is 0 if it should be left alone.
  millilitres: Size = 0,
  // The truck seconds that this water would save, less its price.
  saving: F64 = 0.0,
}

fn Prospect.saving_per_millilitre(self) -> F64 {
  if @millilitres == 0 { 0.0 } else { @saving / F64(@millilitres) }
}

// One stretch of a trip, and the water that's meant for it.
pub data Pass { stretch: Size, millilitres: Size = 0 }

// Marks the stretches that these passes spray, so that no other cart sets out to.
pub fn book(edit is_booked: [Bool], passes: [Pass]) {
  for pass in passes {
    if pass.millilitres > 0 { is_booked[pass.stretch] = true }
  }
}

// The running totals for a trip.
data Tally {
  seconds: Int = rest_seconds,
  lag: F64 = 0.0,
  // The truck seconds that would be lost behind the cart.
  delay: F64 = 0.0,
  // What it would save if there were water for every stretch.
  full_saving: F64 = 0.0,
  best_per_millilitre: F64 = 0.0,
}

fn Tally.then(self, prospect: Prospect) -> Tally {
  // Every truck that has caught up with the cart so far is delayed by all of its further lag.
  convoy = prospect.trucks_per_second * (@lag + prospect.lag / 2.0)
  Tally {
    seconds: @seconds + prospect.seconds,
    lag: @lag + prospect.lag,
    delay: @delay + convoy * prospect.lag,
    full_saving: @full_saving + prospect.saving,
    best_per_millilitre: max(@best_per_millilitre, prospect.saving_per_millilitre()),
  }
}

fn Tally.benefit(self, saving: F64, filling_seconds: F64) -> Benefit {
  Benefit { gain: saving - @delay, seconds: F64(@seconds) + filling_seconds }
}

// What some work of a cart's is expected to do for the trucks.
pub data Benefit {
  // The truck seconds that it saves, less those that are lost behind the cart.
  gain: F64 = 0.0,
  // The cart's own seconds, including those that it takes to replace the water.
  seconds: F64 = F64(rest_seconds),
}

pub fn Benefit.rate(self) -> F64 { @gain / @seconds }

// The water that a cart has for a trip, and how fast it takes on more.
pub data Payload { millilitres: Size, fill_per_second: Litres }

pub data Trip { passes: List<Pass> = [], benefit: Benefit = Benefit {} }

// Gives a trip's water first to the stretches where it saves the most, wherever they come, and
// none to those where it saves too little for the time that it takes to replace.
fn share_water(stretches: [Size], tally: Tally, prospects: [Prospect], payload: Payload) -> Trip {
  var trip = Trip {
    passes: stretches.map(stretch => Pass { stretch }),
    benefit: tally.benefit(0.0, 0.0),
  }

  var used = 0, saving = 0.0
  places = List.filled_by(stretches.size, at => at)
  for at in places.sorted_by(place => -prospects[stretches[place]].saving_per_millilitre()) {
    prospect = prospects[stretches[at]]
    millilitres = min(prospect.millilitres, payload.millilitres - used)
    used += millilitres
    saving += prospect.saving_per_millilitre() * F64(millilitres)
    benefit = tally.benefit(saving, F64(used) / F64(payload.fill_per_second * 1000))
    if benefit.rate() <= trip.benefit.rate() { break }
    trip.passes[at].millilitres = millilitres
    trip.benefit = benefit
  }

  trip
}

// Tries the quickest way to each stretch that's due for water, and returns the best of those trips.
// Returns none if every one would cost the trucks at least as much as it saves them.
pub fn best_trip(routes: Routes, prospects: [Prospect], start: Size, payload: Payload) -> Trip? {
  claim if result is some(trip) { trip.benefit.gain > 0.0 }

  if prospects.all(prospect => prospect.millilitres == 0) { return none }

  ways = routes.quickest_from(start, prospects.map(prospect => prospect.seconds))
  var tallies = List.filled(routes.junction_count(), Tally {})
  for junction in ways.nearest_first() {
    prospect = prospects[ways.last_stretch(junction) else continue]
    tallies[junction] = tallies[prospect.from].then(prospect)
  }

  var best = Trip {}
  for stretch, prospect in prospects {
    // A cart that couldn't come back would be stranded.
    is_safe =
      routes.has_round_trip(start, prospect.from) and routes.has_round_trip(start, prospect.to)
    if prospect.millilitres == 0 or not is_safe { continue }

    // Sharing out the water is slow, so it's skipped for a trip that couldn't be the best.
    tally = tallies[prospect.from].then(prospect)
    most_saved = min(tally.full_saving, tally.best_per_millilitre * F64(payload.millilitres))
    if tally.benefit(most_saved, 0.0).rate() <= best.benefit.rate() { continue }

    trip = share_water(ways.stretches_to(prospect.from) + [stretch], tally, prospects, payload)
    if trip.benefit.rate() > best.benefit.rate() { best = trip }
  }

  if best.benefit.gain > 0.0 { best } else { none }
}

// Returns the benefit of driving this way to a standpipe and using the tankful, or none if the cart
// shouldn't go. The prospects are those of the tankful.
pub fn benefit_of_fetching(
  routes: Routes,
  prospects: [Prospect],
  way: [Size],
  tankful: Payload,
) -> Benefit? {
  require way.size > 0

  (start, standpipe) = (prospects[way[0]].from, prospects[way[way.size - 1]].to)
  ways_back = routes.quickest_from(standpipe, prospects.map(prospect => prospect.seconds))
  (out, back) = (tally_of(way, prospects), tally_of(ways_back.stretches_to(start), prospects))

  // The first of these trips is charged for the drive back to its work.
  var benefit = out.benefit(0.0, 0.0)
  for trip in trips_with(routes, prospects, standpipe, tankful) {
    benefit.gain += trip.benefit.gain
    benefit.seconds += trip.benefit.seconds
  }

  holds_up_nobody = out.delay + back.delay == 0.0
  if benefit.gain > 0.0 or holds_up_nobody { benefit } else { none }
}

fn tally_of(way: [Size], prospects: [Prospect]) -> Tally {
  var tally = Tally {}
  for stretch in way { tally = tally.then(prospects[stretch]) }
  tally
}

// Returns the trips that a cart would choose, one after another, until its water ran out or none
// paid. Each stretch is sprayed at most once.
fn trips_with(routes: Routes, prospects: [Prospect], start: Size, payload: Payload) -> List<Trip> {
  var trips = List<Trip>(), unsprayed = copy prospects, junction = start, left = payload
  while best_trip(routes, unsprayed, junction, left) is some(trip) {
    for pass in trip.passes {
      edit prospect = unsprayed[pass.stretch]
      if pass.millilitres > 0 { (prospect.millilitres, prospect.saving) = (0, 0.0) }
      left.millilitres -= pass.millilitres
      junction = prospect.to
    }

    trips.push(trip)
  }

  trips
}
