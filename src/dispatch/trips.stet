// Chooses the trip on which a cart saves the trucks the most time for each second of its own.

import ../driving { rest_seconds }
import ../routes { Routes, Way }
import ../units { Litres }
import ./prospects { LinkProspect, Need, neediest_first }

// What some work of a cart's is expected to do for the trucks.
pub data Benefit {
  // The truck seconds that it saves, less those that are lost behind the cart.
  gain: F64 = 0.0,
  // The cart's own seconds, including those that it takes to replace the water.
  seconds: F64 = F64(rest_seconds),
}

pub fn Benefit.rate(self) -> F64 { @gain / @seconds }

// The water that a cart has for a trip, and how fast it takes on more.
pub data Payload { millilitres: Size, fill_per_second: Litres }

fn Payload.seconds_to_replace(self, millilitres: F64) -> F64 {
  millilitres / F64(@fill_per_second * 1000)
}

pub data Trip {
  way: Way = Way {},
  // The water that's meant for each link of the way.
  millilitres: List<Size> = [],
  benefit: Benefit = Benefit {},
}

// Tries the quickest way to each link that's due for water. Returns the best trip, or none if every
// one would cost the trucks at least as much as it saves them.
pub fn best_trip(
  routes: Routes,
  prospects: [LinkProspect],
  start: Size,
  payload: Payload,
) -> Trip? {
  claim if result is some(trip) { trip.benefit.gain > 0.0 }

  if prospects.all(prospect => prospect.need.millilitres == 0) { return none }

  ways = routes.quickest_from(start, prospects.map(prospect => prospect.drive.seconds))
  var tallies = List.filled(routes.junction_count(), Tally {})
  for junction in ways.nearest_first() {
    prospect = prospects[ways.last_link(junction) else continue]
    tallies[junction] = tallies[prospect.from].then(prospect)
  }

  var candidates = List<(Size, F64)>()
  for link, prospect in prospects {
    // A cart that couldn't come back would be stranded.
    is_safe =
      routes.has_round_trip(start, prospect.from) and routes.has_round_trip(start, prospect.to)
    if prospect.need.millilitres == 0 or not is_safe { continue }
    highest_rate = tallies[prospect.from].then(prospect).highest_rate(payload)
    if highest_rate > 0.0 { candidates.push((link, highest_rate)) }
  }

  // Sharing out the water is slow, so the most promising go first, until no other could be better.
  candidates.sort_by(((_, highest_rate)) => -highest_rate)
  var best = Trip {}
  for (link, highest_rate) in candidates {
    if highest_rate <= best.benefit.rate() { break }
    last = prospects[link]
    var way = ways.way_to(last.from)
    way.links.push(link)
    trip = share_water(way, tallies[last.from].then(last), prospects, payload)
    if trip.benefit.rate() > best.benefit.rate() { best = trip }
  }

  if best.benefit.gain > 0.0 { best } else { none }
}

// Gives a trip's water first to the links where it saves the most, wherever they come, and none to
// those where it saves too little for the time that it takes to replace.
fn share_water(take way: Way, tally: Tally, prospects: [LinkProspect], payload: Payload) -> Trip {
  var shares = List.filled(way.links.size, Size(0)), best = tally.benefit(0.0, 0.0)
  var used = 0, saving = 0.0
  for place in neediest_first(way.links.size, place => prospects[way.links[place]].need) {
    need = prospects[way.links[place]].need
    millilitres = min(need.millilitres, payload.millilitres - used)
    used += millilitres
    saving += need.saving_per_millilitre() * F64(millilitres)
    benefit = tally.benefit(saving, payload.seconds_to_replace(F64(used)))
    if benefit.rate() <= best.rate() { break }
    shares[place] = millilitres
    best = benefit
  }

  Trip { way, millilitres: shares, benefit: best }
}

// Returns the trips that a cart would choose, one after another, until its water ran out or none
// paid. Each link is sprayed at most once.
pub fn trips_with(
  routes: Routes,
  prospects: [LinkProspect],
  start: Size,
  payload: Payload,
) -> List<Trip> {
  var trips = List<Trip>(), unsprayed = copy prospects, junction = start, left = payload
  while best_trip(routes, unsprayed, junction, left) is some(trip) {
    for place, link in trip.way.links {
      if trip.millilitres[place] > 0 { unsprayed[link].need = Need {} }
      left.millilitres -= trip.millilitres[place]
      junction = unsprayed[link].to
    }

    trips.push(trip)
  }

  trips
}

// The running totals along a way.
pub data Tally {
  seconds: Int = rest_seconds,
  lag: F64 = 0.0,
  // The truck seconds that would be lost behind the cart.
  delay: F64 = 0.0,
  // What it would save if there were water for every link.
  full_saving: F64 = 0.0,
  best_per_millilitre: F64 = 0.0,
}

pub fn Tally.along(way: Way, prospects: [LinkProspect]) -> Tally {
  var tally = Tally {}
  for link in way.links { tally = tally.then(prospects[link]) }
  tally
}

fn Tally.then(self, prospect: LinkProspect) -> Tally {
  (drive, need) = (prospect.drive, prospect.need)

  // Every truck that has caught up with the cart so far is delayed by all of its further lag.
  convoy = drive.trucks_per_second * (@lag + drive.lag / 2.0)
  Tally {
    seconds: @seconds + drive.seconds,
    lag: @lag + drive.lag,
    delay: @delay + convoy * drive.lag,
    full_saving: @full_saving + need.saving,
    best_per_millilitre: max(@best_per_millilitre, need.saving_per_millilitre()),
  }
}

pub fn Tally.benefit(self, saving: F64, filling_seconds: F64) -> Benefit {
  Benefit { gain: saving - @delay, seconds: F64(@seconds) + filling_seconds }
}

// Returns a rate that no sharing of this water could beat.
fn Tally.highest_rate(self, payload: Payload) -> F64 {
  saving = min(@full_saving, @best_per_millilitre * F64(payload.millilitres))
  @benefit(saving, payload.seconds_to_replace(saving / @best_per_millilitre)).rate()
}
