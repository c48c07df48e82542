// Finds the chains of stretches that go from one branch or end of the road to the next.

import ../plan { Plan }

// Returns each chain's stretches in driving order. Every stretch is in just one. A ring with no
// branch begins with the first of its stretches in the plan.
pub fn chains_of(plan: Plan) -> List<List<Size>> {
  next = ways_on(plan)
  continued = Set.of(next.filter_map(way => way))
  stretches = List.filled_by(next.size, at => at)
  var chains = List<List<Size>>(), taken = Set<Size>()
  for first in stretches.sorted_by(at => continued.has(at)) {
    var chain = List<Size>(), way: Size? = first
    while way is some(at) and not taken.has(at) {
      taken.add(at)
      chain.push(at)
      way = next[at]
    }

    if not chain.is_empty() { chains.push(chain) }
  }

  chains
}

// Returns the stretch that carries on from each one, if no other joins or leaves there.
fn ways_on(plan: Plan) -> List<Size?> {
  var into = List.filled(plan.junctions.size, List<Size>()), out_of = copy into
  for at, stretch in plan.stretches {
    into[stretch.to].push(at)
    out_of[stretch.from].push(at)
  }

  var next = List<Size?>.filled(plan.stretches.size, none)
  for junction in 0..plan.junctions.size {
    comes_from = into[junction].map(at => plan.stretches[at].from).sorted()
    goes_to = out_of[junction].map(at => plan.stretches[at].to).sorted()
    is_one_way = comes_from.size == 1 and goes_to.size == 1
    is_two_way = comes_from.size == 2 and goes_to == comes_from
    if not (is_one_way or is_two_way) { continue }
    for at in into[junction] {
      next[at] =
        out_of[junction].first_where(way => plan.stretches[way].to != plan.stretches[at].from)
    }
  }

  next
}
