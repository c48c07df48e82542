// Gives each free cart its next job. Each bids for the one that suits it best, and the bids are
// taken in order of how much they'd help.

part of haulroad

data Bid {
  job: Job,
  // The truck seconds that it's expected to gain for each of the cart's own.
  rate: F64 = 0.0,
  // What the cart expects at a standpipe, if the job is to get water.
  errand: Errand? = none,
}

// What other carts have set out to do: the stretches to spray, and the supplies to fill at.
data Bookings { is_booked: List<Bool>, coming: List<Caller> }

fn Mine.dispatch_carts(edit self) {
  claim if has_none_ready(old @roads) { has_none_ready(@roads) }

  for (number, job) in @jobs_in_turn() {
    // Without this, the proof depends on a long search.
    invariant if has_none_ready(old @roads) { has_none_ready(@roads) }

    @tankers[number].assign(job)
    @begin_pass(number, 0)
  }
}

// Returns each free cart's number and job, in the order that they choose and set off.
fn Mine.jobs_in_turn(self) -> List<(Size, Job)> {
  var jobs = List<(Size, Job)>(), free = List<Size>()
  for number, tanker in @tankers {
    if tanker.is_free() { free.push(number) }
  }

  if free.is_empty() { return jobs }
  var bookings = @bookings()
  while not free.is_empty() {
    // Once a cart takes some of the work or the water, the rest bid again, unless they saw nothing
    // worth doing.
    var is_any_taken = false
    for (number, bid) in @bids_in_turn(free, bookings) {
      if is_any_taken and bid.job is not :rest { continue }
      jobs.push((number, bid.job))
      free.retain(other => other != number)
      if @book(edit bookings, bid) { is_any_taken = true }
    }
  }

  jobs
}

// Carts that fill where they stand come first, so that the rest can allow for them.
fn Mine.bids_in_turn(self, free: [Size], bookings: Bookings) -> List<(Size, Bid)> {
  var bids = free.map(number => (number, @best_bid(@tankers[number], bookings)))
  bids.sort_by(
    ((number, bid)) => (bid.job is not :fill_here, -bid.rate, @tankers[number].cart.tie_breaker())
  )
  bids
}

// A cart takes the first of these that it can:
//
// 1. Water that it wants, unless there's too little to put off spraying for.
// 2. A trip to spray what it carries.
// 3. That water after all.
// 4. Water for a trip that only pays with a full tank.
// 5. A rest.
fn Mine.best_bid(self, tanker: Tanker, bookings: Bookings) -> Bid {
  refill = @refill_bid(tanker, bookings)
  if refill is some(bid) and @comes_before_spraying(bid, tanker) { return bid }
  @spraying_bid(tanker, tanker.tank.level, bookings)
    else refill
    else @full_tank_bid(tanker, bookings)
    else Bid { job: :rest }
}

// A cart wants water if it's low, or has the chance to top up.
fn Mine.refill_bid(self, tanker: Tanker, bookings: Bookings) -> Bid? {
  if tanker.is_low() { return @water_bid(tanker, tanker.tank.level, bookings) }

  // The water that a cart could spray without a drive is no reason to go and top it up.
  if @can_top_up(tanker) { @water_bid(tanker, 0, bookings) } else { none }
}

fn Mine.can_top_up(self, tanker: Tanker) -> Bool {
  find_standpipe(@standpipes, tanker.junction) is not none
    and not tanker.tank.is_full()
    and not tanker.is_left_short
}

// A cart tops up where it stands however little it gets. Any other refill has to promise as much as
// it already carries, or it could sit at a trickle all shift and never use what it has.
fn Mine.comes_before_spraying(self, refill: Bid, tanker: Tanker) -> Bool {
  errand = refill.errand else panic("a bid for water has an errand")
  (refill.job is :fill_here and @can_top_up(tanker))
    or @most_to_collect(errand) >= tanker.tank.level
}

// A low cart has already made this bid as its refill.
fn Mine.full_tank_bid(self, tanker: Tanker, bookings: Bookings) -> Bid? {
  tank = tanker.tank
  if tanker.is_low() or tank.is_full() { return none }
  if @spraying_bid(tanker, tank.capacity, bookings) is none { return none }
  @water_bid(tanker, tank.level, bookings)
}

// Returns the cart's best trip if it had this much water.
fn Mine.spraying_bid(self, tanker: Tanker, millilitres: Size, bookings: Bookings) -> Bid? {
  prospects = @prospects(tanker.cart, millilitres, bookings.is_booked, outlook => outlook)
  payload = Payload { millilitres, fill_per_second: tanker.cart.fill_per_second }
  trip = try best_trip(@routes, joined(@routes.links, prospects), tanker.junction, payload)
  Bid { job: :spray(passes_of(trip, @routes.links, prospects)), rate: trip.benefit.rate() }
}

// Returns what each road offers a cart with this much water. `when_sprayed` turns a road's present
// outlook into the one to judge it by.
fn Mine.prospects(
  self,
  cart: Cart,
  millilitres: Size,
  is_booked: [Bool],
  when_sprayed: fn(Outlook) -> Outlook,
) -> List<StretchProspect> {
  forecast = @sky.forecast(@seconds)
  @roads.map(road => {
    dose = if is_booked[road.index] {
      none
    } else {
      road.best_dose(cart, millilitres, when_sprayed(road.outlook(@driving, forecast)))
    }

    road.prospect(cart, dose)
  })
}

fn Mine.bookings(self) -> Bookings {
  var bookings = Bookings {
    is_booked: List.filled(@roads.size, false),
    coming: @coming_to_supplies(),
  }

  for tanker in @tankers { bookings.add_passes(tanker.passes) }
  bookings
}

// Books the work or the water that a bid takes from the other carts, and returns whether there's
// any.
fn Mine.book(self, edit bookings: Bookings, bid: Bid) -> Bool {
  if bid.job is :spray(passes) {
    bookings.add_passes(passes)
    return true
  }

  errand = bid.errand else return false
  if not @has_supply(errand.caller.junction) { return false }
  bookings.coming.push(errand.caller)
  true
}

// Marks the stretches that these passes spray, so that no other cart sets out to.
fn Bookings.add_passes(edit self, passes: [Pass]) {
  for pass in passes {
    if pass.millilitres > 0 { @is_booked[pass.stretch] = true }
  }
}
