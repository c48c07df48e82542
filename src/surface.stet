// The water on one stretch. It's counted in whole millilitres, each of which is a micron deep on a
// square metre, so that limits are exact.

import ./plan { Stretch }
import ./units { Microns, seconds_per_hour }
import ./weather { Weather }

pub type SquareMetres = Int where it >= 1

pub type Surface {
  pub readonly area: SquareMetres,
  soaked_at: Microns,
  pub readonly millilitres: Size,
  // What the weather has added or removed that isn't yet a whole millilitre, in 3,600ths of one.
  remainder: Int = 0,
}

pub fn Surface.new(stretch: Stretch, metres: Int) -> Surface {
  area = metres * stretch.width
  Surface { area, soaked_at: stretch.soaked_at, millilitres: stretch.water * area }
}

// Returns the depth in microns, rounded up so that it never understates the water.
pub fn Surface.depth(self) -> Int { @millilitres.ceil_div(@area) }

// Applies one second of sun and rain.
pub fn Surface.expose(edit self, weather: Weather) {
  change = @remainder + weather.wetting_rate() * @area
  @remainder = change % seconds_per_hour

  // A dry road has nothing more to lose, and a soaked one sheds the rest.
  @millilitres = (@millilitres + change / seconds_per_hour).clamp(0, @soaked_at * @area)
}

// Returns the share of a dry road's dust that a stretch gives at this depth of water.
pub fn dryness(stretch: Stretch, depth: Int) -> F64 {
  if depth >= stretch.damp_at { 0.0 } else { 1.0 - F64(depth) / F64(stretch.damp_at) }
}
