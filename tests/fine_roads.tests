// Every stretch takes at least a second, so a road that's drawn too finely has to be refused.

import random
import /haulroad { Mine }
import /src/plan { Plan, Truck }
import ./pits { level_road, metres_of, shift_seconds, too_fine_at, whole }

// Returns the laps that a lone truck makes, or none if the plan is refused.
fn laps_in(seconds: u32, plan: Plan) -> Int? {
  var mine = Mine.new(Plan { ..plan, trucks: [Truck { circuit: 0 }] }) catch _ { return none }
  mine.run(seconds)
  mine.report().trucks[0].laps
}

fn two_kilometres(spacing: Int) -> Plan {
  level_road(List.filled_by(2000.ceil_div(spacing), at => at * spacing) + [2000], 50)
}

test "a road that's drawn every 10 metres is refused, and one drawn every 14 makes its laps" {
  expect laps_in(shift_seconds, two_kilometres(14)) == 150
  expect laps_in(shift_seconds, two_kilometres(10)) == none
}

// Short links at mixed speeds, among long ones that may or may not make up for them.
fn random_road(seed: u64) -> Plan {
  var rng = random.new(seed), metres_east: List<Int> = [0]
  for at in 0..rng.between(2, 10) {
    longest = if rng.below(4) == 0 { 2000 } else { 12 }
    metres_east.push(metres_east[at] + rng.between(1, longest))
  }

  var plan = level_road(metres_east, 36)
  for edit stretch in plan.stretches { stretch.speed = rng.between(15, 60) }
  plan
}

test "a road is refused just when it's too fine, and is otherwise driven at about its speed" (
  seed: u64,
) {
  set_time_limit(120s)
  plan = random_road(seed)
  lap = plan.stretches.sum(stretch => 3.6 * metres_of(plan, stretch) / F64(stretch.speed))
  laps = laps_in(u32(whole((lap + max(2.0, lap / 100.0)).ceil())), plan)
  expect laps != 0
  expect (laps is none) == (too_fine_at(plan) is not none)
}
