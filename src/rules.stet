// The terms that the mine's claims are stated in. None of this is built.

part of haulroad

// Whether each cart has taken on no more than it could in this many seconds.
spec fn is_filled_within(before: [Tanker], after: [Tanker], seconds: Int) -> Bool {
  before.size == after.size and every number, tanker in after {
    tanker.tank.loaded <= before[number].tank.loaded + tanker.cart.fill_per_second * 1000 * seconds
  }
}

// Whether each supply has had just this many seconds of inflow, and given no more than it could in
// them.
spec fn is_supplied_for(before: [Standpipe], after: [Standpipe], seconds: Int) -> Bool {
  before.size == after.size and every at, now in after {
    was = before[at]
    now.junction == was.junction
      and now.store?.supply == was.store?.supply
      and if now.store is some(store) and was.store is some(earlier) {
        store.seconds == earlier.seconds + seconds
          and now.drawn <= was.drawn + store.supply.fill_per_second * 1000 * seconds
      }
  }
}

// Whether each supply has had a second's inflow, and has only given water to the first cart in its
// queue, if that's among this many carts.
spec fn is_served_up_to(carts: Int, before: [Standpipe], after: [Standpipe]) -> Bool {
  before.size == after.size and every at, now in after {
    was = before[at]
    is_served = was.queue.first() is some(number) and number < carts
    now.junction == was.junction
      and now.queue == was.queue
      and now.store?.supply == was.store?.supply
      and if now.store is some(store) and was.store is some(earlier) {
        store.seconds == earlier.seconds + 1
          and now.drawn
            <= was.drawn + if is_served { store.supply.fill_per_second * 1000 } else { 0 }
      }
  }
}

// Whether this cart has come to fill at a standpipe that either has no supply, or has the cart
// first in its queue.
spec fn may_fill(number: Size, tanker: Tanker, standpipes: [Standpipe]) -> Bool {
  tanker.is_fetching() and tanker.passes.is_empty() and any at, standpipe in standpipes {
    standpipe.junction == tanker.junction
      and every earlier in 0..at { standpipes[earlier].junction != tanker.junction }
      and (standpipe.store is none or standpipe.queue.first() == number)
  }
}

// Whether the opposite of the cart's stretch has gained its share of what left the tank, as far as
// it had room, its own has gained all the rest, and no other has gained any.
spec fn is_sprayed_by(was: Tanker, now: Tanker, before: [Road], after: [Road]) -> Bool {
  pass = was.passes.first() else return false
  road = before.get(pass.stretch) else return false
  lost = was.tank.level - now.tank.level
  across = if road.opposite is some(at) and before.get(at) is some(opposite) {
    opposite.surface.fitting(share_of(lost, was.cart.overspray))
  } else {
    0
  }

  before.size == after.size and every at in 0..after.size {
    after[at].surface.sprayed - before[at].surface.sprayed
      == if at == pass.stretch { lost - across } else if road.opposite == at { across } else { 0 }
  }
}

// Whether the cart's stretch has gained its whole part of the step's water, or all that its own
// limit left room for.
spec fn has_watered_own_stretch(was: Tanker, now: Tanker, before: [Road], after: [Road]) -> Bool {
  pass = was.passes.first() else return false
  road = before.get(pass.stretch) else return false
  water = min(was.to_spray - now.to_spray, was.tank.level)
  part = if road.opposite is none { water } else { water - share_of(water, was.cart.overspray) }
  before.size == after.size
    and after[pass.stretch].surface.sprayed - road.surface.sprayed == road.surface.fitting(part)
}

spec fn has_no_new_spray(before: [Road], after: [Road]) -> Bool {
  before.size == after.size
    and every at in 0..after.size { after[at].surface.sprayed == before[at].surface.sprayed }
}

spec fn is_watered_within_limits(before: [Road], after: [Road]) -> Bool {
  before.size == after.size and every at in 0..after.size {
    surface = after[at].surface
    surface.millilitres <= before[at].surface.millilitres
      or surface.is_within_limit(surface.millilitres)
  }
}

// Whether no ramp is above both its limit and its earlier depth by more than this much rain, which
// is in 3,600ths of a micron. The 1 is for the part of a millilitre that had already fallen.
spec fn is_only_over_by_rain(before: [Road], after: [Road], rainfall: Int) -> Bool {
  before.size == after.size and every at in 0..after.size {
    surface = after[at].surface
    if surface.limit is some(microns) {
      allowed = max(before[at].surface.millilitres, microns * surface.area)
      surface.fine_water() < (allowed + 1) * 3600 + rainfall * surface.area
    }
  }
}

spec fn are_on_their_lanes(haulers: [Hauler], roads: [Road]) -> Bool {
  every at, road in roads {
    every number: Size {
      belongs = number < haulers.size and haulers[number].stretch() == at
      road.lane.times_listed(:truck(number)) == if belongs { 1 } else { 0 }
    }
  }
}

// Whether no truck has longer left to stand than its leg's stop, and no cart has any time at all.
spec fn has_only_planned_stops(haulers: [Hauler], roads: [Road]) -> Bool {
  every road in roads {
    every vehicle in road.lane.vehicles {
      match vehicle.id {
        :truck(number) => number < haulers.size
          and vehicle.stop_seconds
            <= haulers[number].leg_after(haulers[number].legs_done).stop_seconds
        :cart(_) => vehicle.stop_seconds == 0
      }
    }
  }
}

spec fn has_none_ready(roads: [Road]) -> Bool {
  every road in roads { not road.lane.has_one_ready() }
}

spec fn keeps_order(before: [Road], after: [Road]) -> Bool {
  before.size == after.size
    and every at, road in after { road.lane.keeps_order_of(before[at].lane) }
}

// Whether the trucks that have left each lane have finished a leg, and those still on it haven't.
spec fn leaves_by_finishing(
  old_haulers: [Hauler],
  old_roads: [Road],
  haulers: [Hauler],
  roads: [Road],
) -> Bool {
  old_haulers.size == haulers.size
    and every number, hauler in haulers { hauler.legs_done >= old_haulers[number].legs_done }
    and old_roads.size == roads.size
    and every at, road in old_roads {
      gone = roads[at].lane.departures - road.lane.departures
      every place, vehicle in road.lane.vehicles {
        if vehicle.id is :truck(number) and number < haulers.size {
          finished = haulers[number].legs_done - old_haulers[number].legs_done
          if place < gone { finished > 0 } else { finished == 0 }
        }
      }
    }
}

// Whether a truck's account has changed by just how it spent its latest second on this lane.
spec fn is_charged(number: Size, before: Hauler, after: Hauler, lane: Lane) -> Bool {
  lane.vehicles.first_where(vehicle => vehicle.id == :truck(number))?.outcome is some(outcome)
    and after.has_spent(outcome, before)
}

spec fn has_same_layout(before: [Road], after: [Road]) -> Bool {
  before.size == after.size and every at in 0..after.size {
    (was, now) = (before[at], after[at])
    now.stretch == was.stretch
      and now.opposite == was.opposite
      and now.surface.limit == was.surface.limit
      and now.surface.area == was.surface.area
      and now.lane.speed == was.lane.speed
      and now.lane.length == was.lane.length
      and now.lane.gap == was.lane.gap
  }
}

spec fn has_same_carts(before: [Tanker], after: [Tanker]) -> Bool {
  before.size == after.size
    and every number in 0..after.size { after[number].cart == before[number].cart }
}

spec fn has_same_circuits(before: [Hauler], after: [Hauler]) -> Bool {
  before.size == after.size and every number, hauler in after {
    hauler.legs == before[number].legs and hauler.first_leg == before[number].first_leg
  }
}
