// Refuses a plan whose parts don't fit together.

import ./plan { Leg, Plan, Stretch, Supply }
import ./routes { Routes }
import ./layout { Layout }
import ./layout/too_fine { too_short_in }
import ./weather { are_in_order }

// Why a plan was refused. Each number is an index into one of its lists.
pub type BadPlan =
  | unknown_junction(stretch: Size)
  | no_length(stretch: Size)
  | empty_circuit(circuit: Size)
  | unknown_stretch(circuit: Size, leg: Size)
  | broken_circuit(circuit: Size, leg: Size)
  | unknown_start(truck: Size)
  | unknown_standpipe(standpipe: Size)
  | unknown_cart_start(cart: Size)
  | no_standpipe(cart: Size)
  | weather_out_of_order(change: Size)
  | drawn_too_finely(circuit: Size, leg: Size)
  | overfull_cart(cart: Size)
  | supply_without_standpipe(supply: Size)
  | second_supply(supply: Size)
  | overfull_store(supply: Size)
  | service_road_too_fine(stretch: Size)

pub BadPlan is Shown {
  fn text(self) -> Text {
    match self {
      :unknown_junction(stretch) => "stretch {stretch} names a junction that isn't in the plan"
      :no_length(stretch) => "stretch {stretch} ends where it begins"
      :empty_circuit(circuit) => "circuit {circuit} has no legs"
      :unknown_stretch(circuit, leg) =>
        "leg {leg} of circuit {circuit} names a stretch that isn't in the plan"
      :broken_circuit(circuit, leg) =>
        "leg {leg} of circuit {circuit} doesn't end where the next begins"
      :unknown_start(truck) => "truck {truck} starts on a circuit or a leg that isn't in the plan"
      :unknown_standpipe(standpipe) =>
        "standpipe {standpipe} is at a junction that isn't in the plan"
      :unknown_cart_start(cart) => "cart {cart} starts at a junction that isn't in the plan"
      :no_standpipe(cart) => "cart {cart} can't drive to any standpipe and back"
      :weather_out_of_order(change) => "weather change {change} isn't later than the one before it"
      :drawn_too_finely(circuit, leg) =>
        "circuit {circuit} has too many legs under a second, starting with leg {leg}: "
          + "draw longer stretches"
      :overfull_cart(cart) => "cart {cart} starts with more than its capacity"
      :supply_without_standpipe(supply) => "supply {supply} is at a junction that has no standpipe"
      :second_supply(supply) => "supply {supply} is at a junction that already has one"
      :overfull_store(supply) => "the store of supply {supply} starts with more than its capacity"
      :service_road_too_fine(stretch) =>
        "a service road has too many stretches under a second, starting with stretch {stretch}: "
          + "draw longer stretches"
    }
  }
}

// Returns the plan's layout, which some of the checks need, if it passes them all.
pub fn validated_layout(plan: Plan) -> Layout fails BadPlan {
  claim if succeeds { are_in_order(plan.weather_changes) }
  claim if succeeds { are_apart(plan.supplies) }
  claim if succeeds { result.is_as_planned(plan) }

  // Callers rely on which of several faults is given, so the order of these checks matters.
  validate_stretches(plan)
  for index, circuit in plan.circuits { validate_circuit(index, circuit.legs, plan.stretches) }
  validate_trucks(plan)

  layout = Layout.of(plan)
  validate_carts(plan, layout.routes)
  validate_weather(plan)
  validate_leg_times(plan, layout)
  validate_supplies(plan)
  validate_loads(plan)
  validate_service_roads(plan, layout)
  layout
}

fn validate_stretches(plan: Plan) fails BadPlan {
  for index, stretch in plan.stretches {
    from = plan.junctions.get(stretch.from) else fail :unknown_junction(index)
    to = plan.junctions.get(stretch.to) else fail :unknown_junction(index)
    if from == to { fail :no_length(index) }
  }
}

fn validate_circuit(index: Size, legs: [Leg], stretches: [Stretch]) fails BadPlan {
  if legs.is_empty() { fail :empty_circuit(index) }
  if legs.find_where(leg => leg.stretch >= stretches.size) is some(at) {
    fail :unknown_stretch(index, at)
  }

  for at, leg in legs {
    next = legs[(at + 1) % legs.size]
    if stretches[leg.stretch].to != stretches[next.stretch].from { fail :broken_circuit(index, at) }
  }
}

fn validate_trucks(plan: Plan) fails BadPlan {
  for index, truck in plan.trucks {
    circuit = plan.circuits.get(truck.circuit) else fail :unknown_start(index)
    if truck.first_leg >= circuit.legs.size { fail :unknown_start(index) }
  }
}

fn validate_carts(plan: Plan, routes: Routes) fails BadPlan {
  if plan.standpipes.find_where(junction => junction >= plan.junctions.size) is some(index) {
    fail :unknown_standpipe(index)
  }

  for index, cart in plan.carts {
    if cart.start >= plan.junctions.size { fail :unknown_cart_start(index) }
    if not plan.standpipes.any(junction => routes.has_round_trip(cart.start, junction)) {
      fail :no_standpipe(index)
    }
  }
}

fn validate_weather(plan: Plan) fails BadPlan {
  claim succeeds == are_in_order(plan.weather_changes)

  changes = plan.weather_changes
  for index in 1..changes.size {
    if changes[index].at <= changes[index - 1].at { fail :weather_out_of_order(index) }
  }
}

fn validate_leg_times(plan: Plan, layout: Layout) fails BadPlan {
  for index, circuit in plan.circuits {
    if too_short_in(circuit.stretches(), plan, layout).first() is some(leg) {
      fail :drawn_too_finely(index, leg)
    }
  }
}

spec fn are_apart(supplies: [Supply]) -> Bool {
  every index, supply in supplies {
    every earlier in 0..index { supplies[earlier].junction != supply.junction }
  }
}

fn validate_supplies(plan: Plan) fails BadPlan {
  claim if succeeds { are_apart(plan.supplies) }

  for index, supply in plan.supplies {
    if not plan.standpipes.has(supply.junction) { fail :supply_without_standpipe(index) }
    if plan.supplies[..index].any(earlier => earlier.junction == supply.junction) {
      fail :second_supply(index)
    }

    if supply.starting_litres() > supply.capacity { fail :overfull_store(index) }
  }
}

fn validate_loads(plan: Plan) fails BadPlan {
  for index, cart in plan.carts {
    if cart.starting_litres() > cart.capacity { fail :overfull_cart(index) }
  }
}

// A crossing may be all that there is of a service road between two branches.
const stretches_in_a_crossing = 5

fn validate_service_roads(plan: Plan, layout: Layout) fails BadPlan {
  // With no carts, nothing drives them.
  if plan.carts.is_empty() { return }
  for road in layout.service_roads {
    short = too_short_in(road, plan, layout)
    if short.size > stretches_in_a_crossing { fail :service_road_too_fine(road[short[0]]) }
  }
}
