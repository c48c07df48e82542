// Joins short stretches into links, which a cart drives whole. The work of choosing a trip grows
// with the cube of the places where one may end, so it mustn't depend on how finely a road is
// drawn.

import ../plan { Plan }
import ../units { capped_seconds }

// A single stretch may be longer.
const longest_metres = 250

// One or more stretches in a row, with no branch, standpipe or cart's start between them.
pub data Link { from: Size, to: Size, stretches: List<Size> }

pub fn Link.seconds(self, seconds_on: fn(Size) -> u32) -> u32 {
  capped_seconds(@stretches.sum(at => Int(seconds_on(at))))
}

// Returns them in the order of their first stretches.
pub fn links_of(plan: Plan, chains: [List<Size>], metres: [Int]) -> List<Link> {
  ends = link_ends(plan, chains, metres)
  var links = List<Link>()
  for at in chains.flat_map(chain => chain) {
    stretch = plan.stretches[at]
    if ends.has(stretch.from) {
      links.push(Link { from: stretch.from, to: stretch.to, stretches: [at] })
    } else {
      edit link = links[links.size - 1]
      link.to = stretch.to
      link.stretches.push(at)
    }
  }

  links.sort_by_int(link => link.stretches[0])
  links
}

// Both ways along a road are cut at the same junctions, so a cart can turn round after any link.
fn link_ends(plan: Plan, chains: [List<Size>], metres: [Int]) -> Set<Size> {
  var ends = Set.of(plan.standpipes + plan.carts.map(cart => cart.start))
  for chain in chains { ends.add(plan.stretches[chain[0]].from) }
  for chain in chains {
    var so_far = 0
    for at in chain {
      from = plan.stretches[at].from
      if so_far + metres[at] > longest_metres { ends.add(from) }
      so_far = if ends.has(from) { metres[at] } else { so_far + metres[at] }
    }
  }

  ends
}
