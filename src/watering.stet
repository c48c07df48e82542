// Sends the mine's carts out, and has them spray.

part of haulroad

fn Mine.work_carts(edit self) {
  var spraying = List<Size>()
  for number, edit tanker in @tankers {
    if tanker.passes.is_empty() {
      tanker.rest()
    } else if tanker.to_spray > 0 {
      spraying.push(number)
    }
  }

  // Overspray lets two carts wet one ramp at once, and the first gets the last of its room.
  spraying.sort_by(number => @tankers[number].cart.tie_breaker())
  for number in spraying { @spray_step(number) }
}

// Has a cart that's on the road spray the step that it has just taken, if it took one.
fn Mine.spray_step(edit self, number: Size) {
  // **Overspray.** What leaves this cart's tank is on its own stretch or the opposite one.
  claim is_sprayed_by(old @tankers[number], @tankers[number], old @roads, @roads)

  // What its own stretch gets never depends on the opposite one's water or limit.
  claim has_watered_own_stretch(old @tankers[number], @tankers[number], old @roads, @roads)
  claim every other, tanker in @tankers {
    other == number or identical(tanker, (old @tankers)[other])
  }

  edit tanker = @tankers[number]
  at = tanker.passes[0].stretch
  vehicle = @roads[at].lane.vehicle(:cart(number))
  if vehicle.outcome is not some(:drove(_)) { return }

  steps_left = @roads[at].lane.length - vehicle.position
  if @roads[at].opposite is some(across) {
    @roads.edit_two(at, across, (own, opposite) => {
      tanker.spray_wide_step(edit own.surface, edit opposite.surface, steps_left)
    })
  } else {
    tanker.spray_step(edit @roads[at].surface, steps_left)
  }
}

fn Mine.dispatch_carts(edit self) {
  claim if has_none_ready(old @roads) { has_none_ready(@roads) }

  for (number, job) in @jobs_in_turn() {
    // Without this, the proof depends on a long search.
    invariant if has_none_ready(old @roads) { has_none_ready(@roads) }

    @tankers[number].assign(job)
    @begin_pass(number, 0)
  }
}

// A job, and the truck seconds that it's expected to gain for each of the cart's own.
data Bid { job: Job, rate: F64 = 0.0, errand: Errand? = none }

// What other carts have set out to do: the stretches to spray, and the supplies to fill at.
data Bookings { is_booked: List<Bool>, coming: List<Caller> }

// Marks the stretches that these passes spray, so that no other cart sets out to.
fn book(edit is_booked: [Bool], passes: [Pass]) {
  for pass in passes {
    if pass.millilitres > 0 { is_booked[pass.stretch] = true }
  }
}

// Returns each free cart's number and job, in the order that they choose and set off.
fn Mine.jobs_in_turn(self) -> List<(Size, Job)> {
  var jobs = List<(Size, Job)>(), is_booked = List.filled(@roads.size, false), free = List<Size>()
  for number, tanker in @tankers {
    if tanker.is_free() { free.push(number) } else { book(edit is_booked, tanker.passes) }
  }

  if free.is_empty() { return jobs }
  var bookings = Bookings { is_booked, coming: @coming_to_supplies() }
  while not free.is_empty() {
    var bids = free.map(number => (number, @best_bid(@tankers[number], bookings)))

    // Those that fill where they stand come first, so that the rest can allow for them.
    bids.sort_by(
      ((number, bid)) => (bid.job != :fill([]), -bid.rate, @tankers[number].cart.tie_breaker())
    )

    // Once a cart takes some of the work or the water, the rest bid again, unless they saw nothing
    // worth doing.
    var is_any_taken = false
    for (number, bid) in bids {
      if is_any_taken and bid.job is not :wait { continue }
      jobs.push((number, bid.job))
      free.retain(other => other != number)
      if bid.job is :spray(passes) {
        book(edit bookings.is_booked, passes)
        is_any_taken = true
      } else if bid.errand is some(errand) and @has_supply(errand.caller.junction) {
        bookings.coming.push(errand.caller)
        is_any_taken = true
      }
    }
  }

  jobs
}

fn Mine.best_bid(self, tanker: Tanker, bookings: Bookings) -> Bid {
  (tank, is_booked, wait) = (tanker.tank, bookings.is_booked, Bid { job: :wait })
  is_due_to_fill = find_standpipe(@standpipes, tanker.junction) is not none
    and not tank.is_full()
    and not tanker.is_left_short

  // The water that a cart could spray without a drive is no reason to go and top it up.
  counted = if tanker.is_low() { tank.level } else { 0 }
  if (is_due_to_fill or tanker.is_low()) and @fetching_bid(tanker, counted, bookings) is some(bid) {
    is_sure_to_fill = is_due_to_fill and bid.job == :fill([])
    if is_sure_to_fill or not @is_scant(bid, tank.level) { return bid }
    return @spraying_bid(tanker, tank.level, is_booked) else bid
  }

  if @spraying_bid(tanker, tank.level, is_booked) is some(bid) { return bid }

  // It may be that a trip only pays with more water.
  if tanker.is_low() or tank.is_full() or @spraying_bid(tanker, tank.capacity, is_booked) is none {
    return wait
  }

  @fetching_bid(tanker, tank.level, bookings) else wait
}

// Returns the cart's best trip if it had this much water.
fn Mine.spraying_bid(self, tanker: Tanker, millilitres: Size, is_booked: [Bool]) -> Bid? {
  prospects = @prospects(tanker.cart, millilitres, is_booked, outlook => outlook)
  payload = Payload { millilitres, fill_per_second: tanker.cart.fill_per_second }
  trip = try best_trip(@routes, joined(@routes.links, prospects), tanker.junction, payload)
  Bid { job: :spray(passes_of(trip, @routes.links, prospects)), rate: trip.benefit.rate() }
}

// Returns what each road offers a cart with this much water. `when_sprayed` turns a road's present
// outlook into the one to judge it by.
fn Mine.prospects(
  self,
  cart: Cart,
  millilitres: Size,
  is_booked: [Bool],
  when_sprayed: fn(Outlook) -> Outlook,
) -> List<StretchProspect> {
  forecast = @sky.forecast(@seconds)
  @roads.map(road => {
    dose = if is_booked[road.index] {
      none
    } else {
      road.best_dose(cart, millilitres, when_sprayed(road.outlook(@driving, forecast)))
    }

    road.prospect(cart, dose)
  })
}

// Puts a cart on the next stretch of its trip, if there is one. The dose is chosen afresh, since
// the weather may have changed on the way.
fn Mine.begin_pass(edit self, number: Size, head_start: HeadStart) {
  // It sets aside no more than it carries, and no more than its heaviest spray over the stretch.
  claim if @tankers[number].passes.first() is some(pass) {
    now = @tankers[number]
    now.to_spray <= min(now.tank.level, now.cart.heaviest_spray * @roads[pass.stretch].surface.area)
  }

  edit tanker = @tankers[number]
  pass = tanker.passes.first() else return
  edit road = @roads[pass.stretch]
  dose = if pass.millilitres > 0 {
    outlook = road.outlook(@driving, @sky.forecast(@seconds))
    road.best_dose(tanker.cart, tanker.water_for_pass(), outlook)
  } else {
    none
  }

  tanker.begin_pass(road.millilitres_for(dose))
  road.lane.enter(:cart(number), head_start: head_start)
}
