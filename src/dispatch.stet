// Chooses the trip on which a cart saves the trucks the most time for each second of its own, and
// weighs a drive for water by the trips that the water is for.

import ./layout/links { Link }
import ./routes { Routes }
import ./units { Litres }

// A cart pulls off the road for this long after each trip, which lets the trucks behind it go by.
pub const rest_seconds = 20

// What one stretch or link offers a particular cart.
pub data Prospect {
  from: Size,
  to: Size,
  // How long the cart would take to drive it.
  seconds: u32,
  // How much longer that is than a truck would take.
  lag: F64 = 0.0,
  trucks_per_second: F64 = 0.0,
  // The water that it should get, which is 0 if it should be left alone.
  millilitres: Size = 0,
  // The truck seconds that this water would save, less its price.
  saving: F64 = 0.0,
}

fn Prospect.saving_per_millilitre(self) -> F64 {
  if @millilitres == 0 { 0.0 } else { @saving / F64(@millilitres) }
}

// Adds up the prospects of a link's stretches.
fn prospect_of(link: Link, by_stretch: [Prospect]) -> Prospect {
  if link.stretches is [only] { return by_stretch[only] }
  var whole = Prospect {
    from: link.from,
    to: link.to,
    seconds: link.seconds(at => by_stretch[at].seconds),
  }

  var trucks_met = 0.0
  for at in link.stretches {
    part = by_stretch[at]
    whole.lag += part.lag
    whole.millilitres += part.millilitres
    whole.saving += part.saving
    trucks_met += part.trucks_per_second * part.lag
  }

  if whole.lag > 0.0 { whole.trucks_per_second = trucks_met / whole.lag }
  whole
}

// Returns the places in a list of stretches or links, with those where water saves the most first.
fn neediest_first(way: [Size], prospects: [Prospect]) -> List<Size> {
  places = List.filled_by(way.size, at => Size(at))
  places.sorted_by(at => -prospects[way[at]].saving_per_millilitre())
}

// One stretch of a trip, and the water that's meant for it.
pub data Pass { stretch: Size, millilitres: Size = 0 }

// Shares a link's water among its stretches.
fn passes_over(link: Link, millilitres: Size, by_stretch: [Prospect]) -> List<Pass> {
  var passes = link.stretches.map(stretch => Pass { stretch }), left = millilitres
  for at in neediest_first(link.stretches, by_stretch) {
    passes[at].millilitres = min(left, by_stretch[link.stretches[at]].millilitres)
    left -= passes[at].millilitres
  }

  passes
}

// Marks the stretches that these passes spray, so that no other cart sets out to.
pub fn book(edit is_booked: [Bool], passes: [Pass]) {
  for pass in passes {
    if pass.millilitres > 0 { is_booked[pass.stretch] = true }
  }
}

// The running totals for a trip.
data Tally {
  seconds: Int = rest_seconds,
  lag: F64 = 0.0,
  // The truck seconds that would be lost behind the cart.
  delay: F64 = 0.0,
  // What it would save if there were water for every link.
  full_saving: F64 = 0.0,
  best_per_millilitre: F64 = 0.0,
}

fn Tally.then(self, prospect: Prospect) -> Tally {
  // Every truck that has caught up with the cart so far is delayed by all of its further lag.
  convoy = prospect.trucks_per_second * (@lag + prospect.lag / 2.0)
  Tally {
    seconds: @seconds + prospect.seconds,
    lag: @lag + prospect.lag,
    delay: @delay + convoy * prospect.lag,
    full_saving: @full_saving + prospect.saving,
    best_per_millilitre: max(@best_per_millilitre, prospect.saving_per_millilitre()),
  }
}

fn Tally.benefit(self, saving: F64, filling_seconds: F64) -> Benefit {
  Benefit { gain: saving - @delay, seconds: F64(@seconds) + filling_seconds }
}

// What some work of a cart's is expected to do for the trucks.
pub data Benefit {
  // The truck seconds that it saves, less those that are lost behind the cart.
  gain: F64 = 0.0,
  // The cart's own seconds, including those that it takes to replace the water.
  seconds: F64 = F64(rest_seconds),
}

pub fn Benefit.rate(self) -> F64 { @gain / @seconds }

// The water that a cart has for a trip, and how fast it takes on more.
pub data Payload { millilitres: Size, fill_per_second: Litres }

fn Payload.seconds_to_replace(self, millilitres: F64) -> F64 {
  millilitres / F64(@fill_per_second * 1000)
}

pub data Trip { passes: List<Pass>, benefit: Benefit }

// A trip as it's chosen: its links, and the water that's meant for each.
data Course { way: List<Size> = [], millilitres: List<Size> = [], benefit: Benefit = Benefit {} }

// Gives a trip's water first to the links where it saves the most, wherever they come, and none to
// those where it saves too little for the time that it takes to replace.
fn share_water(way: [Size], tally: Tally, by_link: [Prospect], payload: Payload) -> Course {
  var course = Course {
    way,
    millilitres: List.filled(way.size, 0),
    benefit: tally.benefit(0.0, 0.0),
  }

  var used = 0, saving = 0.0
  for at in neediest_first(way, by_link) {
    prospect = by_link[way[at]]
    millilitres = min(prospect.millilitres, payload.millilitres - used)
    used += millilitres
    saving += prospect.saving_per_millilitre() * F64(millilitres)
    benefit = tally.benefit(saving, payload.seconds_to_replace(F64(used)))
    if benefit.rate() <= course.benefit.rate() { break }
    course.millilitres[at] = millilitres
    course.benefit = benefit
  }

  course
}

// Returns a rate that no sharing of this water could beat.
fn Tally.highest_rate(self, payload: Payload) -> F64 {
  saving = min(@full_saving, @best_per_millilitre * F64(payload.millilitres))
  @benefit(saving, payload.seconds_to_replace(saving / @best_per_millilitre)).rate()
}

// Returns the best trip, or none if every one would cost the trucks at least as much as it saves
// them.
pub fn best_trip(routes: Routes, by_stretch: [Prospect], start: Size, payload: Payload) -> Trip? {
  claim if result is some(trip) { trip.benefit.gain > 0.0 }

  by_link = routes.links.map(link => prospect_of(link, by_stretch))
  course = try best_course(routes, by_link, start, payload)
  var passes = List<Pass>()
  for at, link in course.way {
    passes += passes_over(routes.links[link], course.millilitres[at], by_stretch)
  }

  Trip { passes, benefit: course.benefit }
}

// Tries the quickest way to each link that's due for water.
fn best_course(routes: Routes, by_link: [Prospect], start: Size, payload: Payload) -> Course? {
  if by_link.all(prospect => prospect.millilitres == 0) { return none }

  ways = routes.quickest_from(start, by_link.map(prospect => prospect.seconds))
  var tallies = List.filled(routes.junction_count(), Tally {})
  for junction in ways.nearest_first() {
    prospect = by_link[ways.last_link(junction) else continue]
    tallies[junction] = tallies[prospect.from].then(prospect)
  }

  var candidates = List<(Size, F64)>()
  for link, prospect in by_link {
    // A cart that couldn't come back would be stranded.
    is_safe =
      routes.has_round_trip(start, prospect.from) and routes.has_round_trip(start, prospect.to)
    if prospect.millilitres == 0 or not is_safe { continue }
    highest_rate = tallies[prospect.from].then(prospect).highest_rate(payload)
    if highest_rate > 0.0 { candidates.push((link, highest_rate)) }
  }

  // Sharing out the water is slow, so the most promising go first, until no other could be better.
  candidates.sort_by(((_, highest_rate)) => -highest_rate)
  var best = Course {}
  for (link, highest_rate) in candidates {
    if highest_rate <= best.benefit.rate() { break }
    last = by_link[link]
    tally = tallies[last.from].then(last)
    course = share_water(ways.links_to(last.from) + [link], tally, by_link, payload)
    if course.benefit.rate() > best.benefit.rate() { best = course }
  }

  if best.benefit.gain > 0.0 { best } else { none }
}

// Returns the benefit of driving these links to a standpipe and using the tankful, or none if the
// cart shouldn't go. The prospects are those of the tankful.
pub fn benefit_of_fetching(
  routes: Routes,
  by_stretch: [Prospect],
  way: [Size],
  tankful: Payload,
) -> Benefit? {
  require way.size > 0

  by_link = routes.links.map(link => prospect_of(link, by_stretch))
  (start, standpipe) = (by_link[way[0]].from, by_link[way[way.size - 1]].to)
  ways_back = routes.quickest_from(standpipe, by_link.map(prospect => prospect.seconds))
  (out, back) = (tally_of(way, by_link), tally_of(ways_back.links_to(start), by_link))

  // The first of these trips is charged for the drive back to its work.
  var benefit = out.benefit(0.0, 0.0)
  for course in courses_with(routes, by_link, standpipe, tankful) {
    benefit.gain += course.benefit.gain
    benefit.seconds += course.benefit.seconds
  }

  holds_up_nobody = out.delay + back.delay == 0.0
  if benefit.gain > 0.0 or holds_up_nobody { benefit } else { none }
}

fn tally_of(way: [Size], by_link: [Prospect]) -> Tally {
  var tally = Tally {}
  for link in way { tally = tally.then(by_link[link]) }
  tally
}

// Returns the trips that a cart would choose, one after another, until its water ran out or none
// paid. Each link is sprayed at most once.
fn courses_with(
  routes: Routes,
  by_link: [Prospect],
  start: Size,
  payload: Payload,
) -> List<Course> {
  var courses = List<Course>(), unsprayed = copy by_link, junction = start, left = payload
  while best_course(routes, unsprayed, junction, left) is some(course) {
    for at, link in course.way {
      edit prospect = unsprayed[link]
      if course.millilitres[at] > 0 { (prospect.millilitres, prospect.saving) = (0, 0.0) }
      left.millilitres -= course.millilitres[at]
      junction = prospect.to
    }

    courses.push(course)
  }

  courses
}
