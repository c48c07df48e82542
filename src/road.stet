// A stretch while the mine runs, with its water and its traffic.

import ./geometry { Line }
import ./lane { Lane }
import ./losses { Losses }
import ./plan { Plan, Stretch }
import ./report { StretchReport }
import ./surface { Surface }
import ./units { seconds_to_drive }

pub data Road {
  stretch: Stretch,
  line: Line,
  surface: Surface,
  lane: Lane,
  lost: Losses = Losses {},
}

pub fn Road.new(stretch: Stretch, plan: Plan) -> Road {
  line = Line.of(stretch, plan.junctions)
  metres = line.whole_metres()
  length = seconds_to_drive(metres, stretch.speed)
  gap = seconds_to_drive(plan.driving.gap, stretch.speed)
  Road {
    stretch,
    line,
    surface: Surface.new(stretch, metres),
    lane: Lane.new(stretch.speed, length, gap),
  }
}

// Returns the length of that many steps of the lane.
pub fn Road.metres(self, steps: Int) -> F64 { @line.length * F64(steps) / F64(@lane.length) }

pub fn Road.report(self) -> StretchReport {
  StretchReport {
    water: @surface.depth(),
    lost: @lost,
    traffic: @lane.vehicles.map(vehicle => vehicle.id),
  }
}
