// Joins short stretches into links, which a cart drives whole. The work of choosing a trip grows
// with the cube of the places where one may end, so it mustn't depend on how finely a road is
// drawn.

import ./chains { chains_of }
import ../geometry { Line }
import ../plan { Plan }

// A single stretch may be longer.
const longest_metres = 250

// One or more stretches in a row, with no branch, standpipe or cart's start between them.
pub data Link { from: Size, to: Size, stretches: List<Size> }

pub fn Link.seconds(self, seconds_on: fn(Size) -> u32) -> u32 {
  // For choosing a way, a wait of over a century is as good as forever.
  u32.of(@stretches.sum(at => Int(seconds_on(at)))) else u32.max_value()
}

// Returns them in the order of their first stretches.
pub fn links_of(plan: Plan) -> List<Link> {
  chains = chains_of(plan)
  ends = link_ends(plan, chains)
  var links = List<Link>()
  for at in chains.flat_map(chain => chain) {
    stretch = plan.stretches[at]
    if ends.has(stretch.from) {
      links.push(Link { from: stretch.from, to: stretch.to, stretches: [at] })
    } else {
      edit link = links[links.size - 1]
      link.to = stretch.to
      link.stretches.push(at)
    }
  }

  links.sort_by_int(link => link.stretches[0])
  links
}

// Returns, for each stretch, the metres of its link that come before it.
pub fn metres_into_links(plan: Plan, links: [Link]) -> List<Int> {
  var before = List.filled(plan.stretches.size, 0)
  for link in links {
    var metres = 0
    for at in link.stretches {
      before[at] = metres
      metres += Line.of(plan.stretches[at], plan.junctions).whole_metres
    }
  }

  before
}

// Both ways along a road are cut at the same junctions, so a cart can turn round after any link.
fn link_ends(plan: Plan, chains: [List<Size>]) -> Set<Size> {
  var ends = Set.of(plan.standpipes + plan.carts.map(cart => cart.start))
  for chain in chains { ends.add(plan.stretches[chain[0]].from) }
  for chain in chains {
    var so_far = 0
    for at in chain {
      stretch = plan.stretches[at]
      metres = Line.of(stretch, plan.junctions).whole_metres
      if so_far + metres > longest_metres { ends.add(stretch.from) }
      so_far = if ends.has(stretch.from) { metres } else { so_far + metres }
    }
  }

  ends
}
