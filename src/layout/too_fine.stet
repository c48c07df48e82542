// Finds a circuit or a service road that's drawn too finely. A stretch under a second still takes a
// whole one, so many of them would make a vehicle far too slow.

import big { Integer }
import ../layout { Layout }
import ../plan { Plan }
import ../units { KmPerHour, seconds_per_hour }

// Returns the places along a road of its stretches under a second, if together they fall short by
// more than two seconds, and by more than 1% of its true time. Otherwise it returns none of them.
pub fn too_short_in(road: [Size], plan: Plan, layout: Layout) -> List<Size> {
  // A plan may be exactly on either limit, so time is counted in ticks so small that no stretch's
  // needs rounding. With many different speeds, there are more in a second than an Int can hold.
  var second = Integer.from_int(1000)
  for speed in Set.of(road.map(at => plan.stretches[at].speed)) { second = second.mul_int(speed) }

  var whole = Integer.from_int(0), shortfall = Integer.from_int(0), short = List<Size>()
  for place, at in road {
    ticks = true_time(layout.stretches[at].line.whole_metres, plan.stretches[at].speed, second)
    whole = whole.add(ticks)
    if ticks.compare(second) < 0 {
      shortfall = shortfall.add(second.sub(ticks))
      short.push(place)
    }
  }

  is_too_much =
    shortfall.compare(second.mul_int(2)) > 0 and shortfall.mul_int(100).compare(whole) > 0
  if is_too_much { short } else { [] }
}

fn true_time(metres: Int, speed: KmPerHour, second: Integer) -> Integer {
  metres_per_hour = Integer.from_int(speed * 1000)
  division = second.mul_int(metres * seconds_per_hour).div_rem_floor(metres_per_hour)
  division?.quotient else panic("no speed is 0")
}
