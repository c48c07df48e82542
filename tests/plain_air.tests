// The dust in the air as one list of puffs, each of which is moved every second. It shares no code
// with the library.

import /src/plan { Plan, Stretch }
import /src/weather { Weather }
import ./plain_plan { metres_of }

pub data Spot { east: F64, north: F64, height: F64 }

data Puff { centre: Spot, mass: F64, age: F64 = 0.0 }

pub type PlainAir { puffs: List<Puff> = [] }

pub fn PlainAir.new() -> PlainAir { PlainAir {} }

pub fn spot_along(plan: Plan, stretch: Stretch, metres: F64) -> Spot {
  (from, to) = (plan.junctions[stretch.from], plan.junctions[stretch.to])
  share = metres / metres_of(plan, stretch)
  Spot {
    east: F64(from.east) + share * F64(to.east - from.east),
    north: F64(from.north) + share * F64(to.north - from.north),
    height: F64(from.height) + share * F64(to.height - from.height),
  }
}

pub fn PlainAir.raise(edit self, centre: Spot, mass: F64) {
  if mass > 0.0 { @puffs.push(Puff { centre, mass }) }
}

pub fn PlainAir.blow(edit self, weather: Weather) {
  for edit puff in @puffs {
    puff.centre.east += weather.wind_east
    puff.centre.north += weather.wind_north
    puff.age += 1.0
  }

  @puffs.retain(puff => puff.age < 60.0)
}

pub fn PlainAir.level_at(self, spot: Spot) -> F64 {
  var level = 0.0
  for puff in @puffs {
    east = spot.east - puff.centre.east
    north = spot.north - puff.centre.north
    up = spot.height - puff.centre.height
    radius = 12.0 + puff.age / 2.0
    shape = 1.0 - (east * east + north * north + up * up) / (radius * radius)
    if shape > 0.0 {
      level += puff.mass / (radius * radius) * shape * (1.0 - puff.age / 60.0)
    }
  }

  level
}
