// Weighs the dust that a spray would lay against the grip that it would cost.

import ./activity { Activity }
import ./driving { speed_on_ground }
import ./plan { Driving, Stretch }
import ./surface { dryness }
import ./weather { Forecast, period_seconds }

const dose_steps = 16

// All that a forecast for one stretch depends on. It takes the wind and traffic to be steady.
pub data Outlook {
  stretch: Stretch,
  driving: Driving,
  forecast: Forecast,
  activity: Activity,
  depth: Int,
  // The truck seconds that the water for each micron of spray is worth.
  price_per_micron: F64 = 0.0,
}

// A depth of spray, and the truck seconds that it's expected to save beyond its water's price.
pub data Dose { microns: Size, saving: F64 }

// Returns the spray of up to `most` microns that saves the most time, or none if none would help.
pub fn Outlook.best_dose(self, most: Size) -> Dose? {
  claim if result is some(dose) { dose.microns <= most }

  if most == 0 or not @is_due() { return none }

  unsprayed = @loss_with(0)
  var best = Dose { microns: 0, saving: 0.0 }
  for microns in @doses_to_try(min(most, @room())) {
    // If even laying all of the dust wouldn't repay this dose, no heavier one can do better.
    price = @price_per_micron * F64(microns)
    if unsprayed - price <= best.saving { break }
    saving = unsprayed - @loss_with(microns) - price
    if saving > best.saving { best = Dose { microns, saving } }
  }

  // Less than a second isn't worth the water.
  if best.saving >= 1.0 { best } else { none }
}

// Returns them lightest first, so that a tie saves water.
fn Outlook.doses_to_try(self, heaviest: Size) -> List<Size> {
  var doses = List.filled_by(dose_steps, step => Size(heaviest * (step + 1) / dose_steps))

  // Even steps can skip over every dose that leaves a ramp its grip.
  if @stretch.ramp is some(ramp) {
    doses.push((ramp.slippery_above - @depth).clamp(0, heaviest))
  }

  doses.sort()
  doses.dedup()
  doses
}

// A stretch isn't due for water until it's within a period of raising dust. Topping it up sooner
// always seems to save a little, but the same water saves more later, and each pass holds up
// trucks.
fn Outlook.is_due(self) -> Bool {
  @activity.dust_risk > 0.0 and @depth + @forecast[0] < @stretch.damp_at
}

// Returns the outlook for when the stretch is next due for water, if it gets none for this many
// seconds. It looks no further than the forecast does.
pub fn Outlook.when_due_after(self, seconds: Int) -> Outlook {
  var later = self
  for period in 0..@forecast.size {
    if period >= seconds / period_seconds and later.is_due() { break }
    later.pass_period()
  }

  later
}

// The forecast's last period is taken to go on.
fn Outlook.pass_period(edit self) {
  @depth = (@depth + @forecast[0]).clamp(0, @stretch.soaked_at)
  for period in 1..@forecast.size { @forecast[period - 1] = @forecast[period] }
}

// Returns how many more microns the stretch can hold, and may be given.
fn Outlook.room(self) -> Size {
  deepest = min(@stretch.soaked_at, @stretch.ramp?.water_limit else @stretch.soaked_at)
  max(0, deepest - @depth)
}

// Returns the truck seconds that the stretch would cost over the forecast, if it got this dose now.
fn Outlook.loss_with(self, dose: Size) -> F64 {
  var depth = @depth + dose, rate = @loss_rate(depth), loss = 0.0
  for wetting in @forecast {
    depth = (depth + wetting).clamp(0, @stretch.soaked_at)

    // Both ends of a period count, since a ramp is at its wettest right after the spray.
    end_rate = @loss_rate(depth)
    loss += (rate + end_rate) / 2.0 * F64(period_seconds)
    rate = end_rate
  }

  loss
}

fn Outlook.loss_rate(self, depth: Int) -> F64 {
  // Sensors ignore thin dust, so half the dust costs much less than half the time.
  to_dust = @activity.dust_risk * dryness(@stretch, depth).powi(2)
  slowness = F64(@stretch.speed) / F64(speed_on_ground(@driving, @stretch, depth))
  to_dust + @activity.traffic * (slowness - 1.0)
}
