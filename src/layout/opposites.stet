// Finds the lane across the centre line from each stretch.

import ../plan { Stretch }

// Whether this is the first of the stretches to join the same junctions in the other direction, or
// is none because none does.
pub spec fn is_opposite(found: Size?, stretch: Stretch, stretches: [Stretch]) -> Bool {
  found == stretches.find_where(other => other.from == stretch.to and other.to == stretch.from)
}

pub fn opposites_of(stretches: [Stretch]) -> List<Size?> {
  claim result.size == stretches.size
    and every at, stretch in stretches { is_opposite(result[at], stretch, stretches) }

  var first_between = Map<(Size, Size), Size>()
  for at, stretch in stretches {
    invariant every from: Size, to: Size {
      first_between.get((from, to))
        == stretches[..at].find_where(other => other.from == from and other.to == to)
    }

    _ = first_between.get_or_insert((stretch.from, stretch.to), at)
  }

  stretches.map(stretch => first_between.get((stretch.to, stretch.from)))
}
