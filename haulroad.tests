import ./src/plan { Junction, Stretch }

// A kilometre of road, out to the east and back. Each way takes 100 seconds, at 10 metres a second.
fn out_and_back() -> Plan {
  Plan {
    junctions: [Junction { east: 0, north: 0 }, Junction { east: 1000, north: 0 }],
    stretches: [Stretch { from: 0, to: 1, speed: 36 }, Stretch { from: 1, to: 0, speed: 36 }],
  }
}

test "each stretch dries from its own depth, through changing weather" {
  var plan = out_and_back()
  plan.stretches[0].water = 500
  var mine = Mine.new(plan)
  mine.run(Weather { evaporation: 1200 }, 600)
  mine.run(Weather { evaporation: 0, rain: 600 }, 60)
  expect mine.report().seconds == 660
  expect mine.report().stretches.map(stretch => stretch.water) == [310, 10]
}

test "a stretch has to join two places on the map" {
  var plan = out_and_back()
  plan.stretches[1].to = 2
  expect Mine.new(plan) fails :unknown_junction(1)
  plan.junctions.push(plan.junctions[1])
  expect Mine.new(plan) fails :no_length(1)
}
