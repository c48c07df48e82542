// Spreads the risk of dust along a road that's drawn in short stretches.
//
// Dust costs the most where trucks meet, and that spot moves whenever one of them is delayed. A
// long stretch evens that out. Short ones would each be judged by luck, and carts would chase the
// last meeting over dry road.

import ../activity { Activity }
import ../geometry { Line }
import ../plan { Plan }

// A stretch of this length is long enough to be judged alone.
const long_metres = 1000

// The rest of a stretch's risk stays with it, since some places, such as a busy junction, really
// are worse than their neighbours.
const share_spread = 0.5

// A stretch, with its share of its section's length, and of the dust that it would raise when dry.
data Part { stretch: Size, length_share: F64, dust_share: F64 }

// Short stretches that trucks drive one after another.
pub type Section { parts: List<Part> }

// Returns the sections that have dust, and more than one stretch to spread it over.
pub fn sections_of(plan: Plan) -> List<Section> {
  metres = plan.stretches.map(stretch => Line.of(stretch, plan.junctions).whole_metres)
  trucks = trucks_using(plan)
  var sections = List<Section>()
  for run in runs_of(plan, metres) {
    dust = run.map(
      at => F64(trucks[at] * metres[at] * plan.stretches[at].speed * plan.stretches[at].silt)
    )
    (all_dust, all_metres) = (dust.sum(), run.sum(at => metres[at]))
    if run.size == 1 or all_dust == 0.0 { continue }
    parts = List.filled_by(run.size, place => Part {
      stretch: run[place],
      length_share: F64(metres[run[place]]) / F64(all_metres),
      dust_share: dust[place] / all_dust,
    })

    sections.push(Section { parts })
  }

  sections
}

// Returns each stretch's share of its section's length, which is 1 if it's judged alone.
pub fn length_shares(plan: Plan, sections: [Section]) -> List<F64> {
  var shares = List.filled(plan.stretches.size, 1.0)
  for section in sections {
    for part in section.parts { shares[part.stretch] = part.length_share }
  }

  shares
}

fn trucks_using(plan: Plan) -> List<Int> {
  var trucks = List.filled(plan.stretches.size, 0)
  for truck in plan.trucks {
    for leg in plan.circuits[truck.circuit].legs { trucks[leg.stretch] += 1 }
  }

  trucks
}

// Cuts up each circuit that has trucks. A short stretch goes with the first that uses it.
fn runs_of(plan: Plan, metres: [Int]) -> List<List<Size>> {
  var runs = List<List<Size>>(), taken = Set<Size>()
  for index, circuit in plan.circuits {
    if plan.trucks.all(truck => truck.circuit != index) { continue }
    var previous: Size? = none
    for at in circuit.stretches() {
      if taken.has(at) or metres[at] >= long_metres {
        previous = none
        continue
      }

      carries_on = previous is some(last) and plan.stretches[last].from != plan.stretches[at].to
      if not carries_on { runs.push([]) }
      runs[runs.size - 1].push(at)
      taken.add(at)
      previous = at
    }
  }

  runs
}

pub fn Section.spread_risk(self, edit stretches: [Activity]) {
  spread = share_spread * @parts.sum(part => stretches[part.stretch].dust_risk)
  if spread == 0.0 { return }
  for part in @parts {
    edit activity = stretches[part.stretch]
    activity.dust_risk = (1.0 - share_spread) * activity.dust_risk + spread * part.dust_share
  }
}
