// Gives each stretch a whole number of seconds to drive. Rounding each to the nearest would let the
// errors add up, so that a road drawn in many short stretches was driven at the wrong speed.

import ./geometry { Line }
import ./plan { Plan }
import ./units { KmPerHour, is_driving_time, micros_per_second }

// Returns, for each stretch, the microseconds that were rounded off the legs before it, in the
// first circuit that uses it.
pub fn micros_owed(plan: Plan) -> List<Int> {
  var owed_at = List<Int?>.filled(plan.stretches.size, none)
  for circuit in plan.circuits {
    var owed = 0
    for leg in circuit.legs {
      stretch = plan.stretches[leg.stretch]
      metres = Line.of(stretch, plan.junctions).whole_metres
      first_owed = owed_at[leg.stretch] else owed
      owed_at[leg.stretch] = first_owed
      seconds = seconds_allowed(metres, stretch.speed, first_owed)
      owed += micros_to_drive(metres, stretch.speed) - seconds * micros_per_second
    }
  }

  owed_at.map(owed => owed else 0)
}

// Whether this is less than a second from the exact time.
pub spec fn is_near_driving_time(seconds: Int, metres: Int, speed: Int) -> Bool {
  (seconds == 1 or (seconds - 1) * speed * 1000 < metres * 3600)
    and metres * 3600 < (seconds + 1) * speed * 1000
}

// Rounds a stretch's time up or down, whichever better makes up for what's owed, but never to none.
pub fn seconds_allowed(metres: Int, speed: KmPerHour, owed: Int) -> Int {
  claim is_near_driving_time(result, metres, speed)
  claim if owed == 0 { is_driving_time(result, metres, speed) }

  exact = micros_to_drive(metres, speed)
  nearest = (exact + owed + micros_per_second / 2).floor_div(micros_per_second)
  max(1, nearest.clamp(exact.floor_div(micros_per_second), exact.ceil_div(micros_per_second)))
}

fn micros_to_drive(metres: Int, speed: KmPerHour) -> Int { metres * 3_600_000 / speed }

test seconds_allowed {
  1004, 36, 0         => 100
  1004, 36, 100_000   => 101
  1009, 36, -400_001  => 100
  1000, 36, 9_000_000 => 100
  1, 200, -9_000_000  => 1
}
