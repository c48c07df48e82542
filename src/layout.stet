// Works out all that follows from how a plan's roads are drawn, once, before the mine runs.
//
// A plan gives only stretches, and the circuits that trucks drive. The library groups stretches
// that follow one another in four more ways:
//
// - A **chain** goes one way from a branch or end of the road to the next. Each stretch is in just
//   one. Chains are only used to find links and service roads.
// - A **link** is a piece of a chain that a cart drives whole, so it only stops or turns where one
//   ends. It's up to 250 metres, or a single longer stretch. Each stretch is in just one.
// - A **service road** is a piece of a chain that no circuit uses. It stands in for a circuit when
//   driving times are rounded, and when a plan is judged to be too fine.
// - A **section** is a piece of a circuit whose stretches are each under a kilometre, and share
//   their risk of dust. It follows the trucks, so it can carry on through a branch.

import ./geometry { Line, is_distance }
import ./layout/chains { chains_of }
import ./layout/links { links_of }
import ./layout/opposites { is_opposite, opposites_of }
import ./layout/sections { Section, sections_of }
import ./layout/service_roads { service_roads_of }
import ./layout/timetable { is_near_driving_time, timetable_of }
import ./plan { Plan, Stretch }
import ./routes { Routes }

// Where one stretch lies, and how it stands to the others.
pub data StretchLayout {
  line: Line,
  // How long an unhindered truck takes to drive it.
  seconds: Int,
  // The stretch across the centre line, if there is one.
  opposite: Size?,
  // The length of those that come before it in its link.
  metres_into_link: Int = 0,
  // Its share of its section's length, which is 1 if it's judged alone.
  share_of_section: F64 = 1.0,
}

// Whether its length, its time and its opposite are those that the plan gives for the stretch.
pub spec fn StretchLayout.is_as_planned(self, plan: Plan, stretch: Stretch) -> Bool {
  stretch.from < plan.junctions.size
    and stretch.to < plan.junctions.size
    and is_distance(@line.whole_metres, plan.junctions[stretch.from], plan.junctions[stretch.to])
    and is_near_driving_time(@seconds, @line.whole_metres, stretch.speed)
    and is_opposite(@opposite, stretch, plan.stretches)
}

pub data Layout {
  // In the plan's order.
  stretches: List<StretchLayout>,
  // The links, and the ways through them.
  routes: Routes,
  service_roads: List<List<Size>>,
  sections: List<Section>,
}

pub spec fn Layout.is_as_planned(self, plan: Plan) -> Bool {
  @stretches.size == plan.stretches.size
    and every at, stretch in plan.stretches { @stretches[at].is_as_planned(plan, stretch) }
}

// The plan's stretches, circuits and trucks have to have been validated.
pub fn Layout.of(plan: Plan) -> Layout {
  claim result.is_as_planned(plan)

  lines = plan.stretches.map(stretch => Line.of(stretch, plan.junctions))
  metres = lines.map(line => line.whole_metres)
  chains = chains_of(plan)
  links = links_of(plan, chains, metres)
  service_roads = service_roads_of(plan, chains)
  sections = sections_of(plan, metres)
  seconds = timetable_of(plan, service_roads, metres)
  opposites = opposites_of(plan.stretches)

  var stretches = List.filled_by(plan.stretches.size, at => StretchLayout {
    line: lines[at],
    seconds: seconds[at],
    opposite: opposites[at],
  })

  for link in links {
    var so_far = 0
    for at in link.stretches {
      stretches[at].metres_into_link = so_far
      so_far += metres[at]
    }
  }

  for section in sections {
    for part in section.parts { stretches[part.stretch].share_of_section = part.length_share }
  }

  Layout { stretches, routes: Routes.new(plan.junctions.size, links), service_roads, sections }
}
