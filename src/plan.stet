// What the planner supplies. Its parts refer to each other by their indexes in the plan's lists.

import ./units {
  Coordinate, DustLevel, KmPerHour, Litres, LitresHeld, LitresPerHour, Metres, Microns, Percent,
  PercentUpToHalf, SecondsPerKilolitre,
}
import ./weather { Weather, WeatherChange }

// A place where stretches begin or end.
pub data Junction { east: Coordinate, north: Coordinate, height: Coordinate = 0 }

// How water affects a steep stretch.
pub data Ramp {
  // Trucks begin to slow down when it's wetter than this.
  slippery_above: Microns,
  // They're down to a crawl when it's this wet.
  crawl_at: Microns,
  // No cart makes it wetter than this, though rain may.
  water_limit: Microns,
} where slippery_above < crawl_at, "a ramp's crawl_at has to be more than its slippery_above"

// One straight lane, driven one way. A two-way road is two stretches, and a bend is several.
pub data Stretch {
  // The junction where it begins.
  from: Size,
  // The junction where it ends.
  to: Size,
  // How fast trucks drive it when nothing hinders them.
  speed: KmPerHour,
  width: Metres = 15,
  // A stretch that isn't a ramp is never slippery.
  ramp: Ramp? = none,
  // The share of its surface that's fine enough to blow away. Dust is in proportion to this.
  silt: Percent = 8,
  // The water that's on it at the start.
  water: Microns = 0,
  // It raises no dust when it's this wet.
  damp_at: Microns = 200,
  // The most water that it holds. Any more runs off.
  soaked_at: Microns = 3000,
}

pub data Leg {
  stretch: Size,
  // How long a truck stands at the stretch's end, to load or tip. It blocks the lane meanwhile.
  stop_seconds: u32 = 0,
}

// A closed loop, in which each leg begins where the one before it ends.
pub data Circuit { legs: List<Leg> }

pub fn Circuit.stretches(self) -> List<Size> { @legs.map(leg => leg.stretch) }

pub data Truck {
  circuit: Size,
  // The leg of its circuit that it starts on.
  first_leg: Size = 0,
}

// A water cart.
pub data Cart {
  // The junction where it starts.
  start: Size,
  capacity: Litres,
  speed: KmPerHour = 30,
  // The most that it can lay in one pass.
  heaviest_spray: Microns = 800,
  // How fast it fills at a standpipe.
  fill_per_second: Litres = 200,
  // The water that it starts with. If this is left out, it starts full.
  load: LitresHeld? = none,
  // The share of its spray that lands on the opposite stretch, which is the first in the plan that
  // joins the same junctions the other way. If there's none, all of it lands on its own.
  overspray: PercentUpToHalf = 0,
}

pub fn Cart.starting_litres(self) -> LitresHeld { @load else @capacity }

pub fn Cart.seconds_to_load(self, millilitres: Size) -> Size {
  millilitres.ceil_div(@fill_per_second * 1000)
}

// Ties between carts go by their fields, so that the order of the plan's list doesn't matter.
pub fn Cart.tie_breaker(self) -> [Int; 7] {
  [@start, @capacity, @speed, @heaviest_spray, @fill_per_second, @starting_litres(), @overspray]
}

// The water behind one standpipe: a store, and the bore that feeds it. It fills one cart at a time.
pub data Supply {
  // The junction where its standpipe is.
  junction: Size,
  // The most that the store holds. Inflow that doesn't fit spills.
  capacity: LitresHeld,
  // The most that it delivers to a cart.
  fill_per_second: Litres,
  // The water that's in the store at the start. If this is left out, it starts full.
  level: LitresHeld? = none,
  inflow: LitresPerHour = 0,
}

pub fn Supply.starting_litres(self) -> LitresHeld { @level else @capacity }

// Returns the millilitres a second that it gives this cart, while the store keeps up.
pub fn Supply.rate_for(self, cart: Cart) -> Size {
  min(@fill_per_second, cart.fill_per_second) * 1000
}

// How the trucks are set to drive.
pub data Driving {
  // The distance that each keeps from the vehicle ahead.
  gap: Metres = 50,
  crawl_speed: KmPerHour = 5,
  // A truck begins to slow down when the dust ahead is thicker than this.
  hazy_above: DustLevel = 25,
  // It takes dust this thick for an obstacle, and stops.
  blind_at: DustLevel = 60,
} where hazy_above < blind_at, "blind_at has to be more than hazy_above"

pub data Plan {
  junctions: List<Junction>,
  stretches: List<Stretch>,
  // The weather at the start.
  weather: Weather,
  // In order of time. Carts plan for what's coming, so they go easy on a ramp before rain.
  weather_changes: List<WeatherChange> = [],
  circuits: List<Circuit> = [],
  trucks: List<Truck> = [],
  carts: List<Cart> = [],
  // The junctions where carts can fill.
  standpipes: List<Size> = [],
  // A standpipe with no supply never runs dry, and fills any number of carts at once.
  supplies: List<Supply> = [],
  driving: Driving = Driving {},
  // Carts only spray water that they expect to save more than this. It isn't counted as lost time.
  water_price: SecondsPerKilolitre = 0.0,
}
