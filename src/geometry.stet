// Where the stretches lie.

import vectors { Vec3, vec3 }
import ./plan { Junction, Stretch }

// Metres east, north and up.
pub type Point = Vec3<F64>

// The centre line of a stretch.
pub data Line { start: Point, heading: Point, length: F64, whole_metres: Int }

pub fn Line.of(stretch: Stretch, junctions: [Junction]) -> Line {
  claim is_distance(result.whole_metres, junctions[stretch.from], junctions[stretch.to])

  (from, to) = (junctions[stretch.from], junctions[stretch.to])
  start = point_of(from)
  span = point_of(to) - start
  length = span.length()
  Line {
    start,
    heading: span.scale(1.0 / length),
    length,
    whole_metres: whole_metres_between(from, to),
  }
}

fn point_of(junction: Junction) -> Point {
  vec3(F64(junction.east), F64(junction.north), F64(junction.height))
}

// Whether this is within half a metre of the distance along the slope between two junctions.
pub spec fn is_distance(metres: Int, from: Junction, to: Junction) -> Bool {
  squared = (to.east - from.east) * (to.east - from.east)
    + (to.north - from.north) * (to.north - from.north)
    + (to.height - from.height) * (to.height - from.height)
  (shortest, longest) = (max(0, 2 * metres - 1), 2 * metres + 1)  // In half metres.
  metres >= 0 and shortest * shortest <= 4 * squared < longest * longest
}

// A ramp's area comes from this, so it's worked out in integers, which the prover can follow.
fn whole_metres_between(from: Junction, to: Junction) -> Int {
  claim is_distance(result, from, to)

  (east, north, up) = (to.east - from.east, to.north - from.north, to.height - from.height)
  half_metres = (4 * (east * east + north * north + up * up)).isqrt()
  (half_metres + 1) / 2
}

// Returns the point that's this far along. Past the end, it carries straight on.
pub fn Line.point_at(self, metres: F64) -> Point { @start + @heading.scale(metres) }
