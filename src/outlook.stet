// Weighs the dust that a spray would lay against the grip that it would cost.

import ./activity { Activity }
import ./driving { speed_on_ground }
import ./plan { Driving, Stretch }
import ./surface { dryness }
import ./units { seconds_per_hour }
import ./weather { Weather }

// A forecast looks an hour ahead, in periods of five minutes.
const periods = 12
const period_seconds = 300

// A stretch isn't due for water until it's this close to raising dust. Topping it up sooner always
// seems to save a little, but the same water saves more later, and each pass holds up trucks.
const notice_seconds = 300

const doses_tried = 16

// All that a forecast for one stretch depends on. It takes the weather and traffic to be steady.
pub data Outlook {
  stretch: Stretch,
  driving: Driving,
  weather: Weather,
  activity: Activity,
  depth: Int,
}

// A depth of spray, and the truck seconds that it's expected to save.
pub data Dose { microns: Size, saving: F64 }

// Returns the spray of up to `most` microns that saves the most time, or none if none would help.
pub fn Outlook.best_dose(self, most: Size) -> Dose? {
  if @activity.dust_risk == 0.0 or @depth_after(0, notice_seconds) >= @stretch.damp_at {
    return none
  }

  heaviest = min(most, @room())
  unsprayed = @loss_with(0)
  var best = Dose { microns: 0, saving: 0.0 }
  for step in 1..=doses_tried {
    microns = heaviest * step / doses_tried
    saving = unsprayed - @loss_with(microns)
    if saving > best.saving { best = Dose { microns, saving } }
  }

  // Less than a second isn't worth the water.
  if best.saving >= 1.0 { best } else { none }
}

// Returns how many more microns the stretch can hold, and may be given.
fn Outlook.room(self) -> Size {
  deepest = min(@stretch.soaked_at, @stretch.ramp?.water_limit else @stretch.soaked_at)
  max(0, deepest - @depth)
}

fn Outlook.depth_after(self, dose: Size, seconds: Int) -> Int {
  change = @weather.wetting_rate() * seconds / seconds_per_hour
  (@depth + dose + change).clamp(0, @stretch.soaked_at)
}

// Returns the truck seconds that the stretch would cost over the forecast, if it got this dose now.
fn Outlook.loss_with(self, dose: Size) -> F64 {
  var loss = 0.0

  // This is the trapezoid rule, which counts the moment after the spray, when a ramp is wettest.
  for period in 0..=periods {
    weight = if period == 0 or period == periods { 0.5 } else { 1.0 }
    loss += @loss_rate(@depth_after(dose, period * period_seconds)) * weight * F64(period_seconds)
  }

  loss
}

fn Outlook.loss_rate(self, depth: Int) -> F64 {
  // Sensors ignore thin dust, so half the dust costs much less than half the time.
  to_dust = @activity.dust_risk * dryness(@stretch, depth).powi(2)
  slowness = F64(@stretch.speed) / F64(speed_on_ground(@driving, @stretch, depth))
  to_dust + @activity.traffic * (slowness - 1.0)
}
