// Finds a circuit that's drawn too finely. A leg under a second still takes a whole one, so many of
// them would make its trucks far too slow.

import big { Integer }
import ./geometry { Line }
import ./plan { Leg, Plan }
import ./units { seconds_per_hour }

// Returns the first leg under a second, if together they fall short by more than two seconds, and
// by more than 1% of the circuit's true time.
pub fn first_of_too_many(legs: [Leg], plan: Plan) -> Size? {
  // A plan may be exactly on either limit, so time is counted in ticks so small that no leg's needs
  // rounding. With many different speeds, there are more in a second than an Int can hold.
  var second = Integer.from_int(1000)
  for speed in Set.of(legs.map(leg => plan.stretches[leg.stretch].speed)) {
    second = second.mul_int(speed)
  }

  var lap = Integer.from_int(0), shortfall = Integer.from_int(0), first: Size? = none
  for at, leg in legs {
    ticks = true_time(leg, plan, second)
    lap = lap.add(ticks)
    if ticks.compare(second) < 0 {
      shortfall = shortfall.add(second.sub(ticks))
      first = first else at
    }
  }

  is_too_much = shortfall.compare(second.mul_int(2)) > 0 and shortfall.mul_int(100).compare(lap) > 0
  if is_too_much { first } else { none }
}

fn true_time(leg: Leg, plan: Plan, second: Integer) -> Integer {
  stretch = plan.stretches[leg.stretch]
  metres = Line.of(stretch, plan.junctions).whole_metres
  metres_per_hour = Integer.from_int(stretch.speed * 1000)
  division = second.mul_int(metres * seconds_per_hour).div_rem_floor(metres_per_hour)
  division?.quotient else panic("no speed is 0")
}
