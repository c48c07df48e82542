// The dust in the air, as round puffs that drift, spread and settle.
//
// The wind is the same everywhere, so puffs never move relative to each other. They're stored in
// coordinates that drift with the air, and so none of them has to be touched as time passes.

import vectors { vec3 }
import ./geometry { Point }
import ./weather { Weather }

const settling_seconds = 60

// A puff's radius, in metres, when it's raised and when the last of it settles.
const first_radius = 12.0
const last_radius = 42.0

data Puff {
  source: Size,
  centre: Point,
  raised_at: Int,
  dry_mass: F64,
  dryness: F64,
  is_from_cart: Bool,
}

// What one puff adds to the dust at a point.
pub data Wisp {
  // The stretch that it rose from.
  source: Size,
  level: F64,
  // What the level would have been if that stretch had been left dry. That's 0 for a cart's dust,
  // or each trip would be the reason for the next.
  dry_level: F64,
}

pub fn level_of(wisps: [Wisp]) -> F64 { wisps.sum(wisp => wisp.level) }

pub type Air {
  seconds: Int = 0,
  // How far the wind has carried the air since the start.
  drift: Point = vec3(0.0, 0.0, 0.0),
  // The puffs in each square of a grid.
  squares: Map<(Int, Int), List<Puff>> = Map(),
}

pub fn Air.new() -> Air { Air {} }

// A square is as wide as the largest puff, so only four of them can reach any point.
fn square_of(metres: F64) -> Int {
  (metres / (2.0 * last_radius)).floor().to_int() else panic("coordinates and wind are bounded")
}

// Adds a puff. `dry_mass` is what a dry road would give, and `dryness` is the share that really
// rose.
pub fn Air.raise(
  edit self,
  source: Size,
  point: Point,
  dry_mass: F64,
  dryness: F64,
  is_from_cart: Bool = false,
) {
  centre = point - @drift
  square = (square_of(centre.x), square_of(centre.y))
  @squares.get_or_insert(square, [])
    .push(Puff { source, centre, raised_at: @seconds, dry_mass, dryness, is_from_cart })
}

// Passes one second.
pub fn Air.blow(edit self, weather: Weather) {
  @seconds += 1
  @drift = @drift + vec3(weather.wind_east, weather.wind_north, 0.0)
  if @seconds % 10 == 0 { @forget_settled() }
}

fn Air.forget_settled(edit self) {
  for _, edit puffs in @squares {
    puffs.retain(puff => @seconds - puff.raised_at < settling_seconds)
  }

  @squares.retain((_, puffs) => not puffs.is_empty())
}

pub fn Air.wisps_at(self, point: Point) -> List<Wisp> {
  here = point - @drift
  var wisps = List<Wisp>()
  for column in square_of(here.x - last_radius)..=square_of(here.x + last_radius) {
    for row in square_of(here.y - last_radius)..=square_of(here.y + last_radius) {
      puffs = @squares.get((column, row)) else continue
      for puff in puffs {
        if puff.wisp_at(here, @seconds - puff.raised_at) is some(wisp) { wisps.push(wisp) }
      }
    }
  }

  wisps
}

// A puff is thickest at its centre, and thins as it spreads and as it settles.
fn Puff.wisp_at(self, point: Point, age: Int) -> Wisp? {
  if age >= settling_seconds { return none }
  settled = F64(age) / F64(settling_seconds)
  radius = first_radius + (last_radius - first_radius) * settled
  spread = radius * radius
  offset = (point - @centre).length_squared()
  if offset >= spread { return none }

  dry_level = @dry_mass / spread * (1.0 - offset / spread) * (1.0 - settled)
  Wisp {
    source: @source,
    level: dry_level * @dryness,
    dry_level: if @is_from_cart { 0.0 } else { dry_level },
  }
}
