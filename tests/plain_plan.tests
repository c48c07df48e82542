// Reads facts from a plan, for the plain model. It shares no code with the library.

import /src/plan { Cart, Plan, Stretch }
import /src/weather { Weather }

pub fn metres_of(plan: Plan, stretch: Stretch) -> F64 {
  (from, to) = (plan.junctions[stretch.from], plan.junctions[stretch.to])
  F64(
    (to.east - from.east).pow(2) + (to.north - from.north).pow(2) + (to.height - from.height).pow(2)
  ).sqrt()
}

pub fn whole(number: F64) -> Int { number.round().to_int() else panic("pits are small") }

pub fn area_of(plan: Plan, stretch: Stretch) -> Int {
  whole(metres_of(plan, stretch)) * stretch.width
}

pub fn opposite_of(plan: Plan, at: Size) -> Size? {
  stretch = plan.stretches[at]
  plan.stretches.find_where(other => (other.to, other.from) == (stretch.from, stretch.to))
}

// The lower wins a tie between carts.
pub fn rank_of(cart: Cart) -> [Int; 7] {
  [
    cart.start,
    cart.capacity,
    cart.speed,
    cart.heaviest_spray,
    cart.fill_per_second,
    cart.load else cart.capacity,
    cart.overspray,
  ]
}

// Whether the second stretch carries on from the first, and any other at their junction is the
// opposite of one of them, with both or neither having one.
fn carries_on(plan: Plan, first: Stretch, second: Stretch) -> Bool {
  if first.to != second.from or first.from == second.to { return false }
  here = plan.stretches.filter(other => other.from == first.to or other.to == first.to)
  ends = here.map(other => (other.from, other.to))
  here.size == 2
    or (here.size == 4 and ends.has((first.to, first.from)) and ends.has((second.to, second.from)))
}

// Returns each service road's stretches. It leaves out rings, which these pits lack.
fn service_roads(plan: Plan) -> List<List<Size>> {
  unused = List
    .filled_by(plan.stretches.size, at => Size(at))
    .filter(at => plan.circuits.all(circuit => circuit.legs.all(leg => leg.stretch != at)))
  firsts = unused.filter(at => {
    unused.all(other => not carries_on(plan, plan.stretches[other], plan.stretches[at]))
  })

  firsts.map(first => {
    var road: List<Size> = [first], last = plan.stretches[first]
    while unused.first_where(at => carries_on(plan, last, plan.stretches[at])) is some(next) {
      road.push(next)
      last = plan.stretches[next]
    }

    road
  })
}

// Returns the whole seconds for each stretch. It gets whichever of the two next to its exact time
// keeps its first circuit, or else its service road, closer to the clock.
pub fn driving_seconds(plan: Plan) -> List<Int> {
  micros =
    plan.stretches.map(stretch => whole(metres_of(plan, stretch)) * 3_600_000 / stretch.speed)
  var seconds = micros.map(exact => max(1, whole(F64(exact) / 1e6))), settled = Set<Size>()
  for road in plan.circuits.map(circuit => circuit.legs.map(leg => leg.stretch))
      + service_roads(plan) {
    var clock = 0, counted = 0
    for at in road {
      clock += micros[at]
      if not settled.has(at) {
        settled.add(at)
        (fewer, more) = (micros[at] / 1_000_000, (micros[at] + 999_999) / 1_000_000)
        seconds[at] =
          max(1, if clock - (counted + fewer) * 1_000_000 < 500_000 { fewer } else { more })
      }

      counted += seconds[at]
    }
  }

  seconds
}

// Returns the first circuit that's drawn too finely to accept, and its first leg under a second.
pub fn too_fine_at(plan: Plan) -> (Size, Size)? {
  // Every leg takes a whole number of ticks.
  var second: i128 = 1
  for stretch in plan.stretches {
    divisor = 5 * stretch.speed
    second *= divisor / Int(second % divisor).gcd(divisor)
  }

  for index, circuit in plan.circuits {
    var lap: i128 = 0, counted: i128 = 0, first: Size? = none
    for at, leg in reverse circuit.legs {
      stretch = plan.stretches[leg.stretch]
      ticks = second / (5 * stretch.speed) * 18 * whole(metres_of(plan, stretch))
      lap += ticks
      counted += max(ticks, second)
      if ticks < second { first = at }
    }

    if counted > lap + 2 * second and counted * 100 > lap * 101 { return (index, try first) }
  }

  none
}

pub fn weather_in(plan: Plan, second: Int) -> Weather {
  plan.weather_changes.last_where(change => change.at <= second)?.weather else plan.weather
}
