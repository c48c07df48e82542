// Weighs a drive for water by the trips that the water is for.

import ../routes { Routes, Way }
import ./prospects { LinkProspect }
import ./trips { Benefit, Payload, Tally, trips_with }

// Returns the benefit of driving this way to a standpipe and using the tankful, or none if the cart
// shouldn't go. The prospects are those of the tankful.
pub fn benefit_of_fetching(
  routes: Routes,
  prospects: [LinkProspect],
  way: Way,
  tankful: Payload,
) -> Benefit? {
  require way.links.size > 0

  (start, standpipe) = (prospects[way.links[0]].from, prospects[way.links[way.links.size - 1]].to)
  ways_back = routes.quickest_from(standpipe, prospects.map(prospect => prospect.drive.seconds))
  (out, back) = (Tally.along(way, prospects), Tally.along(ways_back.way_to(start), prospects))

  // The first of these trips is charged for the drive back to its work.
  var benefit = out.benefit(0.0, 0.0)
  for trip in trips_with(routes, prospects, standpipe, tankful) {
    benefit.gain += trip.benefit.gain
    benefit.seconds += trip.benefit.seconds
  }

  holds_up_nobody = out.delay + back.delay == 0.0
  if benefit.gain > 0.0 or holds_up_nobody { benefit } else { none }
}
