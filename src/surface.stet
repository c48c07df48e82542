// The water on one stretch. It's counted in whole millilitres, each of which is a micron deep on a
// square metre, so that limits are exact.

import ./plan { Stretch }
import ./units { Microns, seconds_per_hour }
import ./weather { Weather }

pub type SquareMetres = Int where it >= 1

pub type Surface {
  pub readonly area: SquareMetres,
  soaked_at: Microns,
  // A ramp's limit on spraying.
  pub readonly limit: Microns?,
  pub readonly millilitres: Size,
  // All the millilitres that carts have put on it.
  pub readonly sprayed: Size = 0,
  // What the weather has added or removed that isn't yet a whole millilitre, in 3,600ths of one.
  remainder: Int = 0,
}
  claim -3600 < @remainder < 3600
  // **Ramp limit.** Only the weather can add water that leaves a ramp over its limit.
  claim every method except [expose] {
    @millilitres <= old @millilitres or @is_within_limit(@millilitres)
  }
  claim every method except [expose] { @millilitres - old @millilitres == @sprayed - old @sprayed }
  claim every method except [expose] { @remainder == old @remainder }
  claim every method { @limit == old @limit and @area == old @area }

pub spec fn Surface.is_within_limit(self, millilitres: Int) -> Bool {
  if @limit is some(microns) { millilitres <= microns * @area } else { true }
}

// The most of this spray that its limit leaves room for.
pub spec fn Surface.fitting(self, spray: Int) -> Int {
  if @limit is some(microns) { min(spray, max(0, microns * @area - @millilitres)) } else { spray }
}

// Its water in 3,600ths of a millilitre, including any rain that isn't yet a whole one.
pub spec fn Surface.fine_water(self) -> Int { @millilitres * 3600 + max(0, @remainder) }

pub fn Surface.new(stretch: Stretch, metres: Int) -> Surface {
  claim result.limit == stretch.ramp?.water_limit and result.area == metres * stretch.width

  area = metres * stretch.width
  Surface {
    area,
    soaked_at: stretch.soaked_at,
    limit: stretch.ramp?.water_limit,
    millilitres: stretch.water * area,
  }
}

// Returns the depth in microns, rounded up so that it never understates the water.
pub fn Surface.depth(self) -> Int { @millilitres.ceil_div(@area) }

// Applies one second of sun and rain.
pub fn Surface.expose(edit self, weather: Weather) {
  // It gains no more than the rain that doesn't evaporate.
  claim @fine_water() <= (old self).fine_water() + weather.net_rain() * @area

  change = @remainder + weather.wetting_rate() * @area
  @remainder = change % seconds_per_hour

  // A dry road has nothing more to lose, and a soaked one sheds the rest.
  @millilitres = (@millilitres + change / seconds_per_hour).clamp(0, @soaked_at * @area)
}

// Returns how many more millilitres carts may put on it, or none if there's no limit.
pub fn Surface.room(self) -> Size? { max(0, (try @limit) * @area - @millilitres) }

// Takes as much of the offered water as its limit allows, and returns how much that was.
pub fn Surface.accept_spray(edit self, offered: Size) -> Size {
  amount = min(offered, @room() else offered)
  @millilitres += amount
  @sprayed += amount
  amount
}

// Returns the share of a dry road's dust that a stretch gives at this depth of water.
pub fn dryness(stretch: Stretch, depth: Int) -> F64 {
  if depth >= stretch.damp_at { 0.0 } else { 1.0 - F64(depth) / F64(stretch.damp_at) }
}
