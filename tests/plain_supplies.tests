// Works out each supply's level and queue, a second at a time. It shares no code with the library.
// From the reports it takes only when each cart comes to fill.

import /src/plan { Plan, Supply }
import /src/report { Report, SupplyReport }
import ./plain_plan { rank_of }

data PlainSupply {
  supply: Supply,
  level: Int,
  inflow: Int = 0,
  spilled: Int = 0,
  queue: List<Size> = [],
  // The millilitres that the cart at the front has had in its turn.
  given: Int = 0,
}

pub type PlainSupplies { supplies: List<PlainSupply> }

pub fn PlainSupplies.new(plan: Plan) -> PlainSupplies {
  PlainSupplies {
    supplies: plan.supplies.map(supply => PlainSupply {
      supply,
      level: (supply.level else supply.capacity) * 1000,
    }),
  }
}

// Passes the second between two reports.
pub fn PlainSupplies.check(edit self, plan: Plan, before: Report, after: Report) {
  for number, was in before.carts {
    waited = after.carts[number].waiting_seconds - was.waiting_seconds
    expect waited == if was.place is :waiting(_) { 1 } else { 0 }
    if was.place is :waiting(junction) {
      expect @supplies.any(plain => plain.supply.junction == junction)
    }
  }

  for at, edit plain in @supplies {
    plain.flow_in(after.seconds)
    plain.serve(plan, before, after)
    plain.line_up(plan, after)
    expect after.supplies[at]
      == SupplyReport { level: plain.level, inflow: plain.inflow, spilled: plain.spilled }
  }
}

fn PlainSupply.flow_in(edit self, seconds: Int) {
  so_far = @supply.inflow * 1000 * seconds / 3600
  @level += so_far - @inflow
  @inflow = so_far
  over = max(0, @level - @supply.capacity * 1000)
  @level -= over
  @spilled += over
}

fn PlainSupply.serve(edit self, plan: Plan, before: Report, after: Report) {
  number = @queue.first() else return
  (cart, was, now) = (plan.carts[number], before.carts[number], after.carts[number])
  rate = min(cart.fill_per_second, @supply.fill_per_second) * 1000
  room = cart.capacity * 1000 - was.carrying
  taken = min(min(rate, room), @level)
  expect now.carrying == was.carrying + taken
  @level -= taken
  @given += taken
  if taken == rate and taken < room { return }

  // No cart queues for nothing, and one that's left short goes to rest.
  expect @given > 0
  if taken < room { expect now.place == :parked(@supply.junction) }
  _ = @queue.remove(0)
  @given = 0
}

fn PlainSupply.line_up(edit self, plan: Plan, after: Report) {
  junction = @supply.junction
  var ready = List<Size>()
  for number, cart in after.carts {
    is_here = cart.place == :filling(junction) or cart.place == :waiting(junction)
    if is_here and not @queue.has(number) { ready.push(number) }
  }

  @queue += ready.sorted_by(number => rank_of(plan.carts[number]))

  for place, number in @queue {
    expect after.carts[number].place
      == if place == 0 { :filling(junction) } else { :waiting(junction) }
  }
}
