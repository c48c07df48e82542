// Sends an empty cart for water along a road that no circuit uses.

import /haulroad { Mine }
import /src/plan { Cart, Junction, Plan, Stretch }
import ./pits { straight_road }

// Five trucks haul along two kilometres. The cart is at junction 0, and there's no standpipe yet.
fn pit_without_water() -> Plan {
  Plan {
    ..straight_road([0, 500, 1000, 1500, 2000], 5),
    carts: [Cart { start: 0, capacity: 75_000, speed: 50, load: 0 }],
    standpipes: [],
  }
}

// Adds a two-way road from junction 0, in stretches of these metres north, with a standpipe at its
// far end.
fn add_service_road(edit plan: Plan, pieces: [Int]) {
  var from: Size = 0
  for metres in pieces {
    to = plan.junctions.size
    plan.junctions.push(Junction { east: 0, north: plan.junctions[from].north + metres })
    plan.stretches += [Stretch { from, to, speed: 50 }, Stretch { from: to, to: from, speed: 50 }]
    from = to
  }

  plan.standpipes.push(from)
}

fn with_service_road(pieces: [Int]) -> Plan {
  var plan = pit_without_water()
  add_service_road(edit plan, pieces)
  plan
}

// Returns the seconds that the cart drives before it fills, and the junction where it does.
fn first_drive(plan: Plan) -> (Int, Size) {
  var mine = Mine.new(plan), seconds = 0
  loop {
    mine.run(1)
    match mine.report().carts[0].place {
      :filling(junction) => return (seconds, junction)
      :driving(_) => seconds += 1
      else => expect seconds == 0 and mine.report().seconds < 60
    }
  }
}

test "4,200 metres of service road take 302 seconds, however the map divides them" {
  metres = each(4200, 100, 21, 20)
  expect first_drive(with_service_road(List.filled(4200 / metres, metres))).0 == 302
}
