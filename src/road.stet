// A stretch while the mine runs, with its water and its traffic.

import ./air { Air, Wisp }
import ./geometry { Line }
import ./lane { Lane }
import ./losses { Losses }
import ./plan { Plan, Stretch }
import ./report { StretchReport }
import ./surface { Surface, dryness }
import ./units { seconds_to_drive }

// How far ahead of a truck its sensor looks. In still air, that's beyond the reach of its own dust.
const sensor_metres = 30.0

// The dust from a metre of dry road, for each km/h and each percent of silt. This sets the scale of
// a DustLevel.
const dust_per_metre = 2.25

pub data Road {
  index: Size,
  stretch: Stretch,
  line: Line,
  surface: Surface,
  lane: Lane,
  lost: Losses = Losses {},
}

pub fn Road.new(plan: Plan, index: Size) -> Road {
  stretch = plan.stretches[index]
  line = Line.of(stretch, plan.junctions)
  metres = line.whole_metres()
  length = seconds_to_drive(metres, stretch.speed)
  gap = seconds_to_drive(plan.driving.gap, stretch.speed)
  Road {
    index,
    stretch,
    line,
    surface: Surface.new(stretch, metres),
    lane: Lane.new(stretch.speed, length, gap),
  }
}

// Returns the length of that many steps of the lane.
pub fn Road.metres(self, steps: Int) -> F64 { @line.length * F64(steps) / F64(@lane.length) }

// Returns the dust that's seen by a truck at this position on the lane.
pub fn Road.wisps_ahead(self, position: Size, air: Air) -> List<Wisp> {
  air.wisps_at(@line.point_at(@metres(position) + sensor_metres))
}

// Leaves a puff behind each vehicle that has just taken a step.
pub fn Road.raise_dust(self, edit air: Air) {
  for vehicle in @lane.vehicles {
    some(:drove(speed)) = vehicle.outcome else continue
    behind = @line.point_at(@metres(vehicle.position - 1))
    dry_mass = dust_per_metre * @metres(1) * F64(speed * @stretch.silt)
    air.raise(@index, behind, dry_mass, dryness(@stretch, @surface.depth()))
  }
}

pub fn Road.report(self) -> StretchReport {
  StretchReport {
    water: @surface.depth(),
    lost: @lost,
    traffic: @lane.vehicles.map(vehicle => vehicle.id),
  }
}
