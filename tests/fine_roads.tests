// Every stretch takes at least a second, so a road that's drawn too finely has to be refused.

import /haulroad { Mine }
import /src/plan { Plan, Truck }
import ./pits { level_road, shift_seconds }

// Returns the laps that a lone truck makes, or none if the plan is refused.
fn laps_in(seconds: u32, plan: Plan) -> Int? {
  var mine = Mine.new(Plan { ..plan, trucks: [Truck { circuit: 0 }] }) catch _ { return none }
  mine.run(seconds)
  mine.report().trucks[0].laps
}

fn two_kilometres(spacing: Int) -> Plan {
  level_road(List.filled_by(2000.ceil_div(spacing), at => at * spacing) + [2000], 50)
}

test "a road that's drawn every 10 metres is refused, and one drawn every 14 makes its laps" {
  expect laps_in(shift_seconds, two_kilometres(14)) == 150
  expect laps_in(shift_seconds, two_kilometres(10)) == none
}
