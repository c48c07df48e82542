// Follows each cart through reports that are a second apart, and holds it to its numbers in the
// plan. Which trip it takes is left to it.

import /src/plan { Cart, Plan }
import /src/report { CartPlace, CartReport, Report }
import ./plain_plan { area_of, weather_in }

const rest_seconds = 20

pub type CartLog {
  number: Size,
  // The millilitres that it has laid since it joined the stretch that it's on.
  laid: Int = 0,
  // It has no trip to rest from at the start.
  seconds_parked: Int = rest_seconds,
  // Whether it has been due to refill, and hasn't yet.
  needs_water: Bool = false,
}

pub fn CartLog.new(plan: Plan, number: Size, start: Report) -> CartLog {
  cart = plan.carts[number]
  load = (cart.load else cart.capacity) * 1000
  expect start.carts[number] == CartReport {
    place: :parked(cart.start),
    loaded: load,
    sprayed: 0,
    carrying: load,
    waiting_seconds: 0,
  }

  CartLog { number }
}

pub fn stretch_of(place: CartPlace) -> Size? {
  if place is :driving(stretch) | :spraying(stretch) { stretch } else { none }
}

pub fn CartLog.check(edit self, plan: Plan, before: Report, after: Report) {
  (cart, was, now) = (plan.carts[@number], before.carts[@number], after.carts[@number])
  check_filling(plan, cart, was, now)
  @check_parking(plan, was, now)
  check_way(plan, was.place, now.place)

  if stretch_of(was.place) is some(at) {
    @laid += now.sprayed - was.sprayed
    expect @laid <= cart.heaviest_spray * area_of(plan, plan.stretches[at])
  }

  if stretch_of(now.place) != stretch_of(was.place) { @laid = 0 }
  if now.place is :spraying(at) and now.place != was.place {
    expect not @needs_water
    expect after.carts.count(other => other.place == now.place) == 1
    expect depth_in_five_minutes(plan, after, at) < plan.stretches[at].damp_at
  }
}

fn has_endless_water(plan: Plan, junction: Size) -> Bool {
  plan.standpipes.has(junction) and plan.supplies.all(supply => supply.junction != junction)
}

// With no supply, it fills at the plan's rate, and stays until it's full.
fn check_filling(plan: Plan, cart: Cart, was: CartReport, now: CartReport) {
  :filling(junction) = was.place else return
  if not has_endless_water(plan, junction) { return }
  full = cart.capacity * 1000
  expect now.carrying == min(was.carrying + cart.fill_per_second * 1000, full)
  expect (now.place == was.place) == (now.carrying < full)
}

// Whether there's a stretch where some truck drives faster than the cart can.
fn can_hold_up_trucks(plan: Plan, cart: Cart) -> Bool {
  plan.trucks.any(truck => {
    plan.circuits[truck.circuit].legs.any(leg => plan.stretches[leg.stretch].speed > cart.speed)
  })
}

// It rests after a trip, or a turn that leaves it short. Then it fills if it's at a standpipe, and
// goes to one if it's low and the drive is sure to cost nothing. A supply may have no water for it.
fn CartLog.check_parking(edit self, plan: Plan, was: CartReport, now: CartReport) {
  full = plan.carts[@number].capacity * 1000
  if now.carrying == full { @needs_water = false }
  :parked(junction) = was.place else {
    @seconds_parked = 0
    return
  }

  @seconds_parked += 1
  must_fetch = plan.supplies.is_empty()
    and now.carrying * 4 < full
    and not can_hold_up_trucks(plan, plan.carts[@number])
  @needs_water = must_fetch or (has_endless_water(plan, junction) and now.carrying < full)
  if @seconds_parked < rest_seconds {
    expect now.place == was.place
  } else if @needs_water {
    expect now.place != was.place
  }
}

// It goes on from where it was, and never down a dead end.
fn check_way(plan: Plan, was: CartPlace, now: CartPlace) {
  if stretch_of(now) is some(at) and stretch_of(was) == at { return }
  reached = match was {
    :parked(junction) | :filling(junction) | :waiting(junction) => junction
    :driving(at) | :spraying(at) => plan.stretches[at].to
  }

  match now {
    :parked(junction) | :filling(junction) | :waiting(junction) => expect junction == reached
    :driving(at) | :spraying(at) => {
      expect plan.stretches[at].from == reached
      expect plan.stretches.any(next => next.from == plan.stretches[at].to)
    }
  }
}

fn depth_in_five_minutes(plan: Plan, report: Report, at: Size) -> Int {
  var wetting = 0
  for second in report.seconds..report.seconds + 300 {
    weather = weather_in(plan, second)
    wetting += weather.rain - weather.evaporation
  }

  report.stretches[at].water + wetting / 3600
}
