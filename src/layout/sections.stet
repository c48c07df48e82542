// Spreads the risk of dust along a road that's drawn in short stretches.
//
// Dust costs the most where trucks meet, and that spot moves whenever one of them is delayed. A
// long stretch evens that out. Short ones would each be judged by luck, and carts would chase the
// last meeting over dry road.

import ../activity { Activity }
import ../plan { Plan }

// A stretch of this length is long enough to be judged alone.
const long_metres = 1000

// The rest of a stretch's risk stays with it, since some places, such as a busy junction, really
// are worse than their neighbours.
const share_spread = 0.5

// A stretch, with its share of its section's length, and of the dust that it would raise when dry.
pub data Part { stretch: Size, length_share: F64, dust_share: F64 }

// Short stretches that trucks drive one after another.
pub type Section { pub readonly parts: List<Part> }

// Returns the sections that have dust, and more than one stretch to spread it over.
pub fn sections_of(plan: Plan, metres: [Int]) -> List<Section> {
  trucks = trucks_using(plan)
  var sections = List<Section>()
  for piece in pieces_of_circuits(plan, metres) {
    dust = piece.map(
      at => F64(trucks[at] * metres[at] * plan.stretches[at].speed * plan.stretches[at].silt)
    )
    (all_dust, all_metres) = (dust.sum(), piece.sum(at => metres[at]))
    if piece.size == 1 or all_dust == 0.0 { continue }
    parts = List.filled_by(piece.size, place => Part {
      stretch: piece[place],
      length_share: F64(metres[piece[place]]) / F64(all_metres),
      dust_share: dust[place] / all_dust,
    })

    sections.push(Section { parts })
  }

  sections
}

fn trucks_using(plan: Plan) -> List<Int> {
  var trucks = List.filled(plan.stretches.size, 0)
  for truck in plan.trucks {
    for leg in plan.circuits[truck.circuit].legs { trucks[leg.stretch] += 1 }
  }

  trucks
}

// Cuts up each circuit that has trucks. A short stretch goes with the first that uses it.
fn pieces_of_circuits(plan: Plan, metres: [Int]) -> List<List<Size>> {
  var pieces = List<List<Size>>(), taken = Set<Size>()
  for index, circuit in plan.circuits {
    if plan.trucks.all(truck => truck.circuit != index) { continue }
    var previous: Size? = none
    for at in circuit.stretches() {
      if taken.has(at) or metres[at] >= long_metres {
        previous = none
        continue
      }

      carries_on = previous is some(last) and plan.stretches[last].from != plan.stretches[at].to
      if not carries_on { pieces.push([]) }
      pieces[pieces.size - 1].push(at)
      taken.add(at)
      previous = at
    }
  }

  pieces
}

pub fn Section.spread_risk(self, edit stretches: [Activity]) {
  spread = share_spread * @parts.sum(part => stretches[part.stretch].dust_risk)
  if spread == 0.0 { return }
  for part in @parts {
    edit activity = stretches[part.stretch]
    activity.dust_risk = (1.0 - share_spread) * activity.dust_risk + spread * part.dust_share
  }
}
