// Makes pits to test with.

import random { Rng }
import /src/plan { Cart, Circuit, Driving, Junction, Leg, Plan, Ramp, Stretch, Supply, Truck }
import /src/units { PercentUpToHalf }
import /src/weather { Weather, WeatherChange }

pub const still = Weather { evaporation: 0 }
pub const hot = Weather { evaporation: 1200 }

// Level junctions in a line from west to east, with a stretch between each of these pairs. It has
// no circuits, and nothing dries.
pub fn roads_between(metres_east: [Int], ends: [(Size, Size)], speed: Int) -> Plan {
  Plan {
    junctions: metres_east.map(east => Junction { east, north: 0 }),
    stretches: ends.map(((from, to)) => Stretch { from, to, speed }),
    weather: still,
  }
}

// A level road with no trucks. It has a stretch each way between neighbours, numbered in the order
// that its circuit drives them, from the first junction to the last and back.
pub fn level_road(metres_east: [Int], speed: Int, silt: Int = 0) -> Plan {
  out = List.filled_by(metres_east.size - 1, at => (Size(at), Size(at + 1)))
  var plan = roads_between(metres_east, out + out.reversed().map(((from, to)) => (to, from)), speed)
  for edit stretch in plan.stretches { stretch.silt = silt }
  plan.circuits = [Circuit { legs: List.filled_by(2 * out.size, stretch => Leg { stretch }) }]
  plan
}

// A kilometre of dusty road. Each way takes 100 seconds, at 10 metres a second.
pub fn out_and_back() -> Plan { level_road([0, 1000], 36, silt: 8) }

// The same road, damp enough to raise no dust, with trucks that set off together.
pub fn damp_haul(trucks: Size) -> Plan {
  var plan = out_and_back()
  for edit stretch in plan.stretches { stretch.water = 500 }
  plan.trucks = List.filled(trucks, Truck { circuit: 0 })
  plan
}

// The same road, dry, with a truck starting from each end.
pub fn dusty_haul() -> Plan {
  Plan { ..out_and_back(), trucks: [Truck { circuit: 0 }, Truck { circuit: 0, first_leg: 1 }] }
}

// Two roads side by side, each with a truck. The southern one is all silt, and the one that's 60
// metres north of it has none.
pub fn neighbours() -> Plan {
  var plan = out_and_back()
  for edit stretch in plan.stretches { stretch.silt = 100 }
  plan.junctions += [Junction { east: 0, north: 60 }, Junction { east: 1000, north: 60 }]
  plan.stretches += [
    Stretch { from: 2, to: 3, speed: 36, silt: 0 },
    Stretch { from: 3, to: 2, speed: 36, silt: 0 },
  ]
  plan.circuits.push(Circuit { legs: [Leg { stretch: 3 }, Leg { stretch: 2 }] })
  plan.trucks = [Truck { circuit: 0 }, Truck { circuit: 1 }]
  plan
}

pub fn with_cart(plan: Plan) -> Plan {
  Plan { ..plan, carts: plan.carts + [Cart { start: 0, capacity: 30_000 }], standpipes: [0] }
}

pub const clay_ramp = Ramp { slippery_above: 200, crawl_at: 500, water_limit: 300 }

// It's never slippery below the limit.
pub fn ramp_up_to(water_limit: Int) -> Ramp {
  Ramp { slippery_above: 2999, crawl_at: 3000, water_limit }
}

// A level road at 50 km/h with a stop at each end, a standpipe at junction 0, and trucks that are
// spread evenly over its legs.
pub fn straight_road(metres_east: [Int], trucks: Size) -> Plan {
  var plan = level_road(metres_east, 50, silt: 8)
  legs = plan.stretches.size
  plan.circuits[0].legs[legs / 2 - 1].stop_seconds = 45
  plan.circuits[0].legs[legs - 1].stop_seconds = 60
  Plan {
    ..plan,
    weather: Weather { evaporation: 900 },
    trucks: List.filled_by(trucks, number => Truck {
      circuit: 0,
      first_leg: number * legs / trucks,
    }),
    standpipes: [0],
  }
}

// Half a kilometre that's dusty on the way out, and clean on the way back.
pub fn short_road(overspray: PercentUpToHalf) -> Plan {
  var plan = Plan {
    ..level_road([0, 500], 36),
    weather: Weather { evaporation: 1000 },
    trucks: [0, 1].map(first_leg => Truck { circuit: 0, first_leg }),
    carts: [Cart { start: 0, capacity: 20_000, speed: 36, overspray }],
    standpipes: [0],
  }

  plan.stretches[0].silt = 12
  plan.circuits[0].legs[0].stop_seconds = 45
  plan.circuits[0].legs[1].stop_seconds = 60
  plan
}

pub fn empty_cart(start: Size, capacity: Int) -> Cart { Cart { start, capacity, load: 0 } }

// Half a kilometre of dusty road from junction 0, and then five of clean road to junction 2. The
// long stretches are 1 and 2.
pub fn long_pit(trucks: Size, carts: [Cart], standpipes: [Size]) -> Plan {
  var plan = Plan {
    ..level_road([0, 500, 5500], 40),
    weather: Weather { evaporation: 1000 },
    trucks: List.filled_by(trucks, number => Truck { circuit: 0, first_leg: number % 4 }),
    carts,
    standpipes,
  }

  for short in [0, 3] { plan.stretches[short].silt = 12 }
  plan.circuits[0].legs[1].stop_seconds = 45
  plan.circuits[0].legs[3].stop_seconds = 60
  plan
}

// The long pit with twelve trucks, and a standpipe and a quick cart beside its dust.
pub fn busy_long_pit() -> Plan {
  long_pit(12, [Cart { start: 0, capacity: 20_000, speed: 40 }], [0])
}

pub const shift_seconds: u32 = 12 * 3600

fn random_weather(edit rng: Rng) -> Weather {
  Weather {
    evaporation: rng.below(9000),
    rain: if rng.below(4) == 0 { rng.below(30_000) } else { 0 },
    wind_east: F64(rng.below(9) - 4),
    wind_north: F64(rng.below(9) - 4),
  }
}

fn random_stretch(edit rng: Rng, from: Size, to: Size) -> Stretch {
  slippery_above = rng.below(400)
  ramp = Ramp {
    slippery_above,
    crawl_at: slippery_above + 1 + rng.below(900),
    water_limit: rng.below(400),
  }

  Stretch {
    from,
    to,
    speed: 10 + rng.below(50),
    width: 1 + rng.below(20),
    ramp: if rng.below(2) == 0 { ramp } else { none },
    silt: rng.below(40),
    water: if rng.below(4) == 0 { rng.below(600) } else { 0 },
  }
}

// A two-way ring road with a circuit in each direction, small tanks and fast-changing weather.
pub fn random_pit(seed: u64) -> Plan {
  var rng = random.new(seed)
  size = 2 + rng.below(4)
  var plan = Plan {
    junctions: [],
    stretches: [],
    weather: random_weather(edit rng),
    circuits: [Circuit { legs: [] }, Circuit { legs: [] }],
    standpipes: [rng.below(size)],
    driving: Driving { gap: 1 + rng.below(60) },
  }

  for at in 0..size {
    plan.junctions.push(Junction { east: at * 40, north: rng.below(300), height: rng.below(30) })
    plan.stretches.push(random_stretch(edit rng, at, (at + 1) % size))
    plan.stretches.push(random_stretch(edit rng, (at + 1) % size, at))
    plan.circuits[0].legs.push(Leg {
      stretch: 2 * at,
      stop_seconds: u32(rng.below(2) * rng.below(20)),
    })

    plan.circuits[1].legs.insert(0, Leg { stretch: 2 * at + 1 })
    plan.weather_changes.push(WeatherChange {
      at: 100 * (at + 1),
      weather: random_weather(edit rng),
    })
  }

  // This one shares a stretch with each of the others, so that trucks merge.
  plan.circuits.push(Circuit { legs: [Leg { stretch: 0 }, Leg { stretch: 1 }] })
  for _ in 0..rng.below(9) {
    plan.trucks.push(Truck { circuit: rng.below(3), first_leg: rng.below(2) })
  }

  for _ in 0..rng.below(4) {
    plan.carts.push(Cart {
      start: rng.below(size),
      capacity: 1 + rng.below(3000),
      speed: 10 + rng.below(40),
    })
  }

  plan
}

// Draws the numbers that `random_pit` leaves at their defaults, adds a road with no way back, and
// has the weather go on changing for an hour.
pub fn varied_pit(seed: u64) -> Plan {
  var plan = random_pit(seed), rng = random.new(~seed)
  hazy_above = rng.below(60)
  plan.driving = Driving {
    gap: plan.driving.gap,
    crawl_speed: rng.between(1, 25),
    hazy_above,
    blind_at: hazy_above + rng.between(1, 90),
  }

  for edit stretch in plan.stretches {
    stretch.damp_at = rng.below(500)
    stretch.soaked_at = rng.between(100, 1500)
  }

  for edit cart in plan.carts {
    cart.heaviest_spray = rng.below(600)
    cart.fill_per_second = rng.between(1, 300)
  }

  plan.standpipes.push(rng.below(plan.junctions.size))
  plan.standpipes.push(plan.junctions.size)
  plan.stretches.push(random_stretch(edit rng, 0, plan.junctions.size))
  plan.junctions.push(Junction { east: -20, north: rng.below(300) })

  for period in 1..6 {
    plan.weather_changes.push(WeatherChange {
      at: 600 * period + rng.below(600),
      weather: random_weather(edit rng),
    })
  }

  // A ramp that dries while it's sprayed never quite reaches its limit.
  if rng.below(4) == 0 { plan.weather.evaporation = 0 }
  plan
}

// Puts a supply behind most of the plan's standpipes. Some are ample, and some are a trickle or
// dry.
pub fn random_supplies(plan: Plan, edit rng: Rng) -> List<Supply> {
  var supplies = List<Supply>()
  for junction in Set.of(plan.standpipes) {
    if rng.below(5) == 0 { continue }
    capacity = rng.below(1 << rng.between(6, 15))
    supplies.push(Supply {
      junction,
      capacity,
      fill_per_second: rng.between(1, 1 << rng.between(3, 9)),
      level: if rng.below(2) == 0 { none } else { rng.below(2) * rng.below(capacity + 1) },
      inflow: rng.below([1, 5, 5000, 100_000, 1_000_000][rng.below(5)]),
    })
  }

  rng.shuffle(edit supplies)
  supplies
}

// A varied pit with supplies, more carts to share them, starting loads and sometimes a price.
pub fn scarce_pit(seed: u64) -> Plan {
  var plan = varied_pit(seed), rng = random.new(seed +% 1)
  plan.supplies = random_supplies(plan, edit rng)
  plan.carts += plan.carts
  for edit cart in plan.carts {
    if rng.below(3) > 0 { cart.load = rng.below(2) * rng.below(cart.capacity + 1) }
  }

  if rng.below(3) == 0 { plan.water_price = rng.float() * 200.0 }
  plan
}

// A varied or a scarce pit with overspray, in which a stretch may have a second lane beside it, or
// no way straight back.
pub fn oversprayed_pit(seed: u64) -> Plan {
  var rng = random.new(seed +% 2)
  var plan = if rng.below(2) == 0 { varied_pit(seed) } else { scarce_pit(seed) }
  for edit cart in plan.carts {
    cart.overspray = [0, 50, rng.below(51), rng.below(51)][rng.below(4)]
  }

  // Each new lane has a truck, which comes back round the ring. The last junction is the dead end.
  ring = plan.junctions.size - 1
  for _ in 0..rng.below(4) {
    (to, steps) = (rng.below(ring), 1 + rng.below(ring - 1))
    back = List.filled_by(steps, step => Leg { stretch: 2 * ((to + step) % ring) })
    plan.trucks.push(Truck { circuit: plan.circuits.size })
    plan.circuits.push(Circuit { legs: [Leg { stretch: plan.stretches.size }] + back })
    plan.stretches.push(random_stretch(edit rng, (to + steps) % ring, to))
  }

  plan
}

// A varied pit whose only standpipe is at the end of a service road of short stretches, which may
// have a branch.
pub fn serviced_pit(seed: u64) -> Plan {
  var plan = varied_pit(seed), rng = random.new(seed +% 3), from: Size = 1
  for step in 1..=rng.between(2, 12) {
    to = plan.junctions.size
    plan.junctions.push(Junction { east: 40, north: -30 * step - rng.below(14) })
    plan.stretches += [random_stretch(edit rng, from, to), random_stretch(edit rng, to, from)]
    if rng.below(6) > 0 { from = to }
  }

  Plan { ..plan, standpipes: [from] }
}
