// Where the stretches lie.

import vectors { Vec3, vec3 }
import ./plan { Junction, Stretch }

// Metres east, north and up.
pub type Point = Vec3<F64>

// The centre line of a stretch.
pub data Line { start: Point, heading: Point, length: F64 }

pub fn Line.of(stretch: Stretch, junctions: [Junction]) -> Line {
  start = point_of(junctions[stretch.from])
  span = point_of(junctions[stretch.to]) - start
  length = span.length()
  Line { start, heading: span.scale(1.0 / length), length }
}

fn point_of(junction: Junction) -> Point {
  vec3(F64(junction.east), F64(junction.north), F64(junction.height))
}

pub fn Line.whole_metres(self) -> Int {
  @length.round().to_int() else panic("coordinates are bounded")
}

// Returns the point that's this far along. Past the end, it carries straight on.
pub fn Line.point_at(self, metres: F64) -> Point { @start + @heading.scale(metres) }
