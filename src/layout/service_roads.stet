// Finds the roads that only carts drive.

import ./chains { chains_of }
import ../plan { Plan }

// Returns each run of stretches that no circuit uses, from one branch or end to the next.
pub fn service_roads_of(plan: Plan) -> List<List<Size>> {
  in_circuits = Set.of(plan.circuits.flat_map(circuit => circuit.stretches()))
  var roads = List<List<Size>>()
  for chain in chains_of(plan) {
    for road in chain.split_where(at => in_circuits.has(at)) {
      if not road.is_empty() { roads.push(road) }
    }
  }

  roads
}
