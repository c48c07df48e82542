// Finds the roads that only carts drive.

import ../plan { Plan }

// Returns the stretches of each piece of a chain that no circuit uses.
pub fn service_roads_of(plan: Plan, chains: [List<Size>]) -> List<List<Size>> {
  in_circuits = Set.of(plan.circuits.flat_map(circuit => circuit.stretches()))
  var roads = List<List<Size>>()
  for chain in chains {
    for road in chain.split_where(at => in_circuits.has(at)) {
      if not road.is_empty() { roads.push(road) }
    }
  }

  roads
}
