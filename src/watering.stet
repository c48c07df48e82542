// Sends the mine's carts out, and has them spray.

part of haulroad

fn Mine.work_carts(edit self) {
  claim is_filled_within(old @tankers, @tankers, 1)

  for number, edit tanker in @tankers {
    pass = tanker.passes.first() else {
      tanker.do_chore()
      continue
    }

    edit road = @roads[pass.stretch]
    vehicle = road.lane.vehicle(:cart(number))
    if vehicle.outcome is some(:drove(_)) {
      tanker.spray_step(edit road.surface, road.lane.length - vehicle.position)
    }
  }
}

fn Mine.dispatch_carts(edit self) {
  claim if has_none_ready(old @roads) { has_none_ready(@roads) }

  for number in 0..@tankers.size {
    // Without this, the proof depends on a long search.
    invariant if has_none_ready(old @roads) { has_none_ready(@roads) }

    if not @tankers[number].is_free() { continue }
    job = @next_job(@tankers[number])
    @tankers[number].assign(job)
    @begin_pass(number, 0)
  }
}

fn Mine.next_job(self, tanker: Tanker) -> Job {
  tank = tanker.tank
  if @standpipes.has(tanker.junction) and not tank.is_full() { return :fill([]) }
  if tanker.is_low() {
    return @fetching_job(tanker) else @spraying_job(tanker, tank.level) else :wait
  }

  if @spraying_job(tanker, tank.level) is some(job) { return job }

  // It may be that a trip only pays with more water.
  if tank.is_full() or @spraying_job(tanker, tank.capacity) is none { return :wait }
  @fetching_job(tanker) else :wait
}

// Returns the cart's best trip if it had this much water.
fn Mine.spraying_job(self, tanker: Tanker, millilitres: Size) -> Job? {
  prospects = @prospects(tanker.cart, millilitres, outlook => outlook)
  supply = Supply { millilitres, fill_per_second: tanker.cart.fill_per_second }
  trip = try best_trip(@routes, prospects, tanker.junction, supply)
  :spray(trip.passes)
}

// Returns the drive to the nearest standpipe, if it's worth making.
fn Mine.fetching_job(self, tanker: Tanker) -> Job? {
  seconds = @roads.map(road => road.seconds_for(tanker.cart))
  way = trip_to_water(@routes, seconds, tanker.junction, @standpipes)

  // A cart runs low just when it has wetted the roads, so it has to look ahead to see any use for
  // more water. If it waited for dust, the trucks would be in it all the time that it was away.
  full_in = way.sum(stretch => Int(seconds[stretch])) + tanker.seconds_to_fill()
  tankful = Supply {
    millilitres: tanker.tank.capacity,
    fill_per_second: tanker.cart.fill_per_second,
  }

  prospects =
    @prospects(tanker.cart, tankful.millilitres, outlook => outlook.when_due_after(full_in))
  if is_worth_fetching(@routes, prospects, way, tankful) { :fill(way) } else { none }
}

// Returns what each road offers a cart with this much water. `when_sprayed` turns a road's present
// outlook into the one to judge it by.
fn Mine.prospects(
  self,
  cart: Cart,
  millilitres: Size,
  when_sprayed: fn(Outlook) -> Outlook,
) -> List<Prospect> {
  is_booked = @booked_stretches()
  forecast = @sky.forecast(@seconds)
  @roads.map(road => {
    dose = if is_booked[road.index] {
      none
    } else {
      road.best_dose(cart, millilitres, when_sprayed(road.outlook(@driving, forecast)))
    }

    road.prospect(cart, dose)
  })
}

// Marks the stretches that a cart is spraying, or is on its way to spray.
fn Mine.booked_stretches(self) -> List<Bool> {
  var is_booked = List.filled(@roads.size, false)
  for tanker in @tankers {
    for pass in tanker.passes {
      if pass.millilitres > 0 { is_booked[pass.stretch] = true }
    }
  }

  is_booked
}

// Puts a cart on the next stretch of its trip, if there is one. The dose is chosen afresh, since
// the weather may have changed on the way.
fn Mine.begin_pass(edit self, number: Size, head_start: HeadStart) {
  // It sets aside no more than it carries, and no more than its heaviest spray over the stretch.
  claim if @tankers[number].passes.first() is some(pass) {
    now = @tankers[number]
    now.to_spray <= min(now.tank.level, now.cart.heaviest_spray * @roads[pass.stretch].surface.area)
  }

  edit tanker = @tankers[number]
  pass = tanker.passes.first() else return
  edit road = @roads[pass.stretch]
  dose = if pass.millilitres > 0 {
    outlook = road.outlook(@driving, @sky.forecast(@seconds))
    road.best_dose(tanker.cart, tanker.water_for_pass(), outlook)
  } else {
    none
  }

  tanker.begin_pass(road.millilitres_for(dose))
  road.lane.enter(:cart(number), head_start: head_start)
}
