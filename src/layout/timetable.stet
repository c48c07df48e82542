// Gives each stretch a whole number of seconds to drive. Rounding each to the nearest would let the
// errors add up, so that a road drawn in many short stretches was driven at the wrong speed.

import ../geometry { Line }
import ../plan { Plan }
import ./service_roads { service_roads_of }
import ../units { KmPerHour, is_driving_time, micros_per_second }

// Returns, for each stretch, the microseconds that were rounded off those before it, in the first
// circuit that uses it, or else on its service road.
pub fn micros_owed(plan: Plan) -> List<Int> {
  var owed_at = List<Int?>.filled(plan.stretches.size, none)
  for run in plan.circuits.map(circuit => circuit.stretches()) + service_roads_of(plan) {
    var owed = 0
    for at in run {
      stretch = plan.stretches[at]
      metres = Line.of(stretch, plan.junctions).whole_metres
      first_owed = owed_at[at] else owed
      owed_at[at] = first_owed
      seconds = seconds_allowed(metres, stretch.speed, first_owed)
      owed += micros_to_drive(metres, stretch.speed) - seconds * micros_per_second
    }
  }

  owed_at.map(owed => owed else panic("a stretch is in a circuit or a service road"))
}

// Whether this is less than a second from the exact time.
pub spec fn is_near_driving_time(seconds: Int, metres: Int, speed: Int) -> Bool {
  (seconds == 1 or (seconds - 1) * speed * 1000 < metres * 3600)
    and metres * 3600 < (seconds + 1) * speed * 1000
}

// Rounds a stretch's time up or down, whichever better makes up for what's owed, but never to none.
pub fn seconds_allowed(metres: Int, speed: KmPerHour, owed: Int) -> Int {
  claim is_near_driving_time(result, metres, speed)
  claim if owed == 0 { is_driving_time(result, metres, speed) }

  exact = micros_to_drive(metres, speed)
  nearest = (exact + owed + micros_per_second / 2).floor_div(micros_per_second)
  max(1, nearest.clamp(exact.floor_div(micros_per_second), exact.ceil_div(micros_per_second)))
}

// Rounds a stretch's time so that it makes up for what was rounded off the metres before it.
pub fn seconds_after(metres_before: Int, metres: Int, speed: KmPerHour) -> Int {
  half = micros_per_second / 2
  owed = (micros_to_drive(metres_before, speed) + half) % micros_per_second - half
  seconds_allowed(metres, speed, owed)
}

fn micros_to_drive(metres: Int, speed: KmPerHour) -> Int { metres * 3_600_000 / speed }

test seconds_allowed {
  1004, 36, 0         => 100
  1004, 36, 100_000   => 101
  1009, 36, -400_001  => 100
  1000, 36, 9_000_000 => 100
  1, 200, -9_000_000  => 1
}

test seconds_after {
  0, 20, 50  => 1
  20, 20, 50 => 2
  40, 20, 50 => 1
}
