import /tests/pits { oversprayed_pit, straight_road }
import ../layout { Layout }
import ../plan { Circuit, Leg, Truck }

fn stretches_in(plan: Plan) -> List<List<Size>> {
  Layout.of(plan).sections.map(section => section.parts.map(part => part.stretch))
}

fn risks_after(plan: Plan, risks: [F64]) -> List<F64> {
  var stretches = risks.map(dust_risk => Activity { dust_risk })
  for section in Layout.of(plan).sections { section.spread_risk(edit stretches) }
  stretches.map(stretch => stretch.dust_risk)
}

test "a section ends where its circuit turns back" {
  plan = straight_road([0, 750, 1500, 2250], 1)
  expect stretches_in(plan) == [[0, 1, 2], [3, 4, 5]]
}

test "a stretch of a kilometre is judged alone" {
  plan = straight_road([0, 20, 1020, 1353, 2352], 1)
  expect stretches_in(plan) == [[2, 3], [4, 5]]
  expect Layout.of(plan).stretches.map(stretch => stretch.share_of_section)
    == [1.0, 1.0, 0.25, 0.75, 0.75, 0.25, 1.0, 1.0]
}

test "no risk is spread along a circuit that has no trucks" {
  var plan = straight_road([0, 100, 200, 300], 0)
  plan.circuits.push(Circuit { legs: [0, 1, 4, 5].map(stretch => Leg { stretch }) })
  plan.trucks = [Truck { circuit: 1 }]
  expect stretches_in(plan) == [[0, 1], [4, 5]]
}

test "half of the risk stays where it was seen, and half goes by the dust that each would raise" {
  var plan = straight_road([0, 100, 400, 500], 1)
  plan.stretches[2].silt = 0
  expect risks_after(plan, [8.0, 0.0, 0.0, 0.0, 0.0, 0.0]) == [5.0, 3.0, 0.0, 0.0, 0.0, 0.0]
}

test "a section shares its risk by speed" {
  var plan = straight_road([0, 100, 200], 1)
  (plan.stretches[0].speed, plan.stretches[1].speed) = (20, 60)
  expect risks_after(plan, [8.0, 0.0, 0.0, 0.0]) == [5.0, 3.0, 0.0, 0.0]
}

test "a section shares its risk by the number of trucks" {
  var plan = straight_road([0, 100, 200], 1)
  plan.circuits.push(Circuit { legs: [1, 2].map(stretch => Leg { stretch }) })
  plan.trucks += List.filled(2, Truck { circuit: 1 })
  expect risks_after(plan, [8.0, 0.0, 0.0, 0.0]) == [5.0, 3.0, 0.0, 0.0]
}

test "spreading neither adds risk nor loses any, and puts none on a stretch with no silt" (
  seed: u64,
) {
  plan = oversprayed_pit(seed)
  before = plan.stretches.map(stretch => F64(stretch.silt * stretch.width))
  after = risks_after(plan, before)
  expect (after.sum() - before.sum()).abs() < 1e-9
  for at, risk in after { expect (risk > 0.0) == (before[at] > 0.0) }
}
