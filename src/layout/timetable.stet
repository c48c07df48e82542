// Gives each stretch a whole number of seconds to drive. Rounding each to the nearest would let the
// errors add up, so that a road drawn in many short stretches was driven at the wrong speed.
//
// So `seconds_allowed` makes up for what's owed, which is what was rounded off the stretches
// before. There are two ways to find that. A lane has one time for every vehicle, so `timetable_of`
// adds up what's owed just once, along whole circuits and service roads. What a cart expects
// depends on its own speed, and on no circuit, so `owed_after` works it out on the spot, from the
// start of a link.

import ../plan { Plan }
import ../units { KmPerHour, is_driving_time, micros_per_second }

// Returns an unhindered truck's seconds for each stretch.
pub fn timetable_of(plan: Plan, service_roads: [List<Size>], metres: [Int]) -> List<Int> {
  claim result.size == plan.stretches.size and every at, stretch in plan.stretches {
    is_near_driving_time(result[at], metres[at], stretch.speed)
  }

  owed = owed_along(plan.circuits.map(circuit => circuit.stretches()) + service_roads, plan, metres)
  List.filled_by(
    plan.stretches.size,
    at => seconds_allowed(metres[at], plan.stretches[at].speed, owed[at]),
  )
}

// Returns the microseconds that are owed at each stretch, on the first of these roads that has it.
fn owed_along(roads: [List<Size>], plan: Plan, metres: [Int]) -> List<Int> {
  var owed_at = List<Int?>.filled(plan.stretches.size, none)
  for road in roads {
    var owed = 0
    for at in road {
      speed = plan.stretches[at].speed
      first_owed = owed_at[at] else owed
      owed_at[at] = first_owed
      seconds = seconds_allowed(metres[at], speed, first_owed)
      owed += micros_to_drive(metres[at], speed) - seconds * micros_per_second
    }
  }

  owed_at.map(owed => owed else panic("a stretch is in a circuit or a service road"))
}

// Returns the microseconds that are owed after driving this far at one speed.
pub fn owed_after(metres: Int, speed: KmPerHour) -> Int {
  half = micros_per_second / 2
  (micros_to_drive(metres, speed) + half) % micros_per_second - half
}

// Whether this is less than a second from the exact time.
pub spec fn is_near_driving_time(seconds: Int, metres: Int, speed: Int) -> Bool {
  (seconds == 1 or (seconds - 1) * speed * 1000 < metres * 3600)
    and metres * 3600 < (seconds + 1) * speed * 1000
}

// Rounds a stretch's time up or down, whichever better makes up for what's owed, but never to none.
pub fn seconds_allowed(metres: Int, speed: KmPerHour, owed: Int) -> Int {
  claim is_near_driving_time(result, metres, speed)
  claim if owed == 0 { is_driving_time(result, metres, speed) }

  exact = micros_to_drive(metres, speed)
  nearest = (exact + owed + micros_per_second / 2).floor_div(micros_per_second)
  max(1, nearest.clamp(exact.floor_div(micros_per_second), exact.ceil_div(micros_per_second)))
}

fn micros_to_drive(metres: Int, speed: KmPerHour) -> Int { metres * 3_600_000 / speed }

test seconds_allowed {
  1004, 36, 0         => 100
  1004, 36, 100_000   => 101
  1009, 36, -400_001  => 100
  1000, 36, 9_000_000 => 100
  1, 200, -9_000_000  => 1
}

test "what's rounded off earlier stretches is made up by a later one" {
  expect [0, 20, 40].map(before => seconds_allowed(20, 50, owed_after(before, 50))) == [1, 2, 1]
}
