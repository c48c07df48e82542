// Turns a trip, which is chosen by links, into the stretches that a cart drives.

import ../layout/links { Link }
import ./prospects { StretchProspect, neediest_first }
import ./trips { Trip }

// One stretch of a trip, and the water that's meant for it.
pub data Pass { stretch: Size, millilitres: Size = 0 }

pub fn passes_of(trip: Trip, links: [Link], prospects: [StretchProspect]) -> List<Pass> {
  var passes = List<Pass>()
  for place, link in trip.way.links {
    passes += passes_over(links[link], trip.millilitres[place], prospects)
  }

  passes
}

// Shares a link's water among its stretches.
fn passes_over(link: Link, millilitres: Size, prospects: [StretchProspect]) -> List<Pass> {
  var passes = link.stretches.map(stretch => Pass { stretch }), left = millilitres
  for place in neediest_first(passes.size, place => prospects[link.stretches[place]].need) {
    edit pass = passes[place]
    pass.millilitres = min(left, prospects[pass.stretch].need.millilitres)
    left -= pass.millilitres
  }

  passes
}
