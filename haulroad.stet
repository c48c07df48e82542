// Dries and waters a mine's haul roads as driverless trucks pass, and counts the time that the
// trucks lose.

import ./src/geometry { Line }
import ./src/plan { Plan }
import ./src/report { Report, StretchReport }
import ./src/surface { Surface }
import ./src/validation { BadPlan, validate }
import ./src/weather { Weather }

// A mine at work, which runs a second at a time.
pub type Mine { seconds: Int = 0, surfaces: List<Surface> }

// Sets up the mine as it is at the start of a shift.
export fn Mine.new(plan: Plan) -> Mine fails BadPlan {
  validate(plan)
  lines = plan.stretches.map(stretch => Line.of(stretch, plan.junctions))
  Mine {
    surfaces: List.filled_by(
      lines.size,
      at => Surface.new(plan.stretches[at], lines[at].whole_metres()),
    ),
  }
}

// Runs the mine on through a spell of steady weather.
export fn Mine.run(edit self, weather: Weather, seconds: u32) {
  for _ in 0..seconds { @tick(weather) }
}

fn Mine.tick(edit self, weather: Weather) {
  for edit surface in @surfaces { surface.expose(weather) }
  @seconds += 1
}

// Returns the totals so far, and how things stand now.
export fn Mine.report(self) -> Report {
  Report {
    seconds: @seconds,
    stretches: @surfaces.map(surface => StretchReport { water: surface.depth() }),
  }
}
