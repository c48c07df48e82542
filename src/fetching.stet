// Chooses where a cart goes for water, and fills it there.

part of haulroad

// A cart's call at a standpipe, and what it expects there.
data Errand { caller: Caller, offer: Offer }

// Bids to fetch from the best standpipe if the drive is worth making, or else to fill where the
// cart stands. The drive is weighed by what it gets there, and these millilitres of its own.
fn Mine.water_bid(self, tanker: Tanker, own_water: Size, bookings: Bookings) -> Bid? {
  seconds = @routes.links.map(link => link.seconds(at => @roads[at].seconds_for(tanker.cart)))
  ways = @routes.quickest_from(tanker.junction, seconds)
  errand = try @best_errand(tanker, ways, bookings.coming)
  way = ways.way_to(errand.caller.junction)
  if not way.links.is_empty() and @benefit_of(errand, way, own_water, bookings) is some(benefit) {
    return Bid { job: :fetch(@routes.stretches_along(way)), rate: benefit.rate(), errand }
  }

  caller = tanker.caller()
  offer = try @offer_to(caller, bookings.coming)
  Bid { job: :fill_here, errand: Errand { caller, offer } }
}

// Of the standpipes that the cart can come back from, picks the one that gives the most for each
// second, and the nearest on a tie.
fn Mine.best_errand(self, tanker: Tanker, ways: Ways, coming: [Caller]) -> Errand? {
  var best: Errand? = none
  for junction in ways.nearest_first() {
    if not @routes.has_round_trip(tanker.junction, junction) { continue }
    caller = Caller { ..tanker.caller(), junction, arrives_in: ways.seconds_to(junction) }
    offer = @offer_to(caller, coming) else continue
    if best is some(errand) and errand.offer.rate() >= offer.rate() { continue }
    best = Errand { caller, offer }
  }

  best
}

// Returns none if there's no standpipe at the caller's junction, or no water to expect from it.
fn Mine.offer_to(self, caller: Caller, coming: [Caller]) -> Offer? {
  standpipe = @standpipes[try find_standpipe(@standpipes, caller.junction)]
  store = standpipe.store else return unlimited_offer(caller)
  var joining = coming.filter(other => other.junction == caller.junction)

  // A cart that's there now goes before any that have just come, if the tie rule says so.
  if caller.arrives_in == 0 {
    joining.retain(other => other.cart.tie_breaker() <= caller.cart.tie_breaker())
  }

  joining.sort_by(other => (other.arrives_in, other.cart.tie_breaker()))
  offer_from(store, standpipe.queue.map(number => @tankers[number].caller()) + joining, caller)
}

fn Mine.benefit_of(
  self,
  errand: Errand,
  way: Way,
  own_water: Size,
  bookings: Bookings,
) -> Benefit? {
  (cart, offer) = (errand.caller.cart, errand.offer)
  tankful = Payload {
    millilitres: own_water + offer.millilitres,
    fill_per_second: cart.fill_per_second,
  }

  // A cart runs low just when it has wetted the roads, so it has to look ahead to see any use for
  // more water. If it waited for dust, the trucks would be in it all the time that it was away.
  prospects = @prospects(
    cart,
    tankful.millilitres,
    bookings.is_booked,
    outlook => outlook.when_due_after(offer.seconds),
  )
  var benefit = try benefit_of_fetching(@routes, joined(@routes.links, prospects), way, tankful)

  // That counts the drive, and filling at the cart's own rate, but not what a supply adds.
  benefit.seconds += F64(
    offer.seconds - errand.caller.arrives_in - cart.seconds_to_load(offer.millilitres)
  )
  benefit
}

// Many small loads save less than a few large ones, so a cart is willing to collect for this long.
const hours_of_patience = 12

// Returns the millilitres that a cart could add from its turn, and the inflow after it.
fn Mine.most_to_collect(self, errand: Errand) -> Size {
  store = @standpipes[standpipe_at(@standpipes, errand.caller.junction)].store
  later = (store?.supply.inflow else 0) * 1000 * hours_of_patience
  min(errand.offer.millilitres + later, errand.caller.room)
}

// Returns the carts that are going to a supply for water, and aren't yet in its queue.
fn Mine.coming_to_supplies(self) -> List<Caller> {
  var coming = List<Caller>()
  for number, tanker in @tankers {
    if not tanker.is_fetching() { continue }
    var caller = tanker.caller()
    for at, pass in tanker.passes {
      road = @roads[pass.stretch]
      position = if at == 0 { road.lane.vehicle(:cart(number)).position } else { 0 }
      caller.arrives_in += road.seconds_left(tanker.cart, position)
      caller.junction = road.stretch.to
    }

    if @has_supply(caller.junction) and not @is_queueing(number) { coming.push(caller) }
  }

  coming
}

fn Mine.has_supply(self, junction: Size) -> Bool {
  @standpipes[standpipe_at(@standpipes, junction)].store is not none
}

fn Mine.is_queueing(self, number: Size) -> Bool {
  @standpipes.any(standpipe => standpipe.queue.has(number))
}

// Puts the carts that have become ready in this second at the back of their supplies' queues.
fn Mine.join_queues(edit self) {
  var ready = List<Size>()
  for number, tanker in @tankers {
    if tanker.is_ready_to_fill() and @has_supply(tanker.junction) and not @is_queueing(number) {
      ready.push(number)
    }
  }

  ready.sort_by(number => @tankers[number].cart.tie_breaker())
  for number in ready {
    // Others may have taken the water since it chose to come.
    caller = @tankers[number].caller()
    if @offer_to(caller, []) is none {
      @tankers[number].leave_short()
    } else {
      @standpipes[standpipe_at(@standpipes, caller.junction)].join(number)
    }
  }
}

// Passes one second at every standpipe.
fn Mine.fill_carts(edit self) {
  claim is_filled_within(old @tankers, @tankers, 1)
  claim is_supplied_for(old @standpipes, @standpipes, 1)

  // **In turn.**
  claim every number, was in old @tankers {
    @tankers[number].tank.loaded == was.tank.loaded or may_fill(number, was, old @standpipes)
  }

  for edit standpipe in @standpipes { standpipe.flow_in() }
  for number, edit tanker in @tankers {
    invariant is_served_up_to(number, old @standpipes, @standpipes)
    invariant @tankers.size == (old @tankers).size
    invariant every later in number..@tankers.size {
      identical(@tankers[later], (old @tankers)[later])
    }

    invariant every done in 0..number {
      was = (old @tankers)[done]
      @tankers[done].tank.loaded == was.tank.loaded or may_fill(done, was, old @standpipes)
    }

    if tanker.is_ready_to_fill() {
      @standpipes[standpipe_at(@standpipes, tanker.junction)].serve(number, edit tanker)
    }
  }

  // This waits until every cart has been served, so that a supply fills just one in a second.
  for edit standpipe in @standpipes { standpipe.pass_turn(@tankers) }
}

fn standpipe_at(standpipes: [Standpipe], junction: Size) -> Size {
  find_standpipe(standpipes, junction) else panic("carts are only sent to fill at standpipes")
}
