// Weighs the dust that a spray would lay against the grip that it would cost.

import ./activity { Activity }
import ./driving { speed_on_ground }
import ./plan { Driving, Stretch }
import ./weather { Forecast, period_seconds }

const dose_steps = 16

// That's no spray, each of the steps, and one for a ramp's grip.
const dose_count = dose_steps + 2

// All that a forecast for one stretch depends on. It takes the wind and traffic to be steady.
pub data Outlook {
  stretch: Stretch,
  driving: Driving,
  forecast: Forecast,
  activity: Activity,
  depth: Int,
  // The truck seconds that the water for each micron of spray is worth.
  price_per_micron: F64 = 0.0,
  // Saving fewer truck seconds than this isn't worth the water. The stretches of a section
  // share one second between them, or a road would be left dry for being drawn finely.
  least_saving: F64 = 1.0,
}

// A depth of spray, and the truck seconds that it's expected to save beyond its water's price.
pub data Dose { microns: Size, saving: F64 }

// Returns the spray of up to `most` microns that saves the most time, or none if none would help.
pub fn Outlook.best_dose(self, most: Size) -> Dose? {
  claim if result is some(dose) { dose.microns <= most }

  if most == 0 or not @is_due() { return none }

  doses = @doses_to_try(min(most, @room()))
  to_dust = @losses_to_dust(doses)
  unsprayed = to_dust[0] + @loss_to_ground(0)
  var best = Dose { microns: 0, saving: 0.0 }
  for at, microns in doses {
    // The ground is slow to weigh, and can only take away from this.
    most_saved = unsprayed - to_dust[at] - @price_per_micron * F64(microns)
    if most_saved < best.saving { continue }
    saving = most_saved - @loss_to_ground(microns)

    // A tie saves water.
    if saving > best.saving or (saving == best.saving and microns < best.microns) {
      best = Dose { microns, saving }
    }
  }

  if best.saving >= @least_saving { best } else { none }
}

// The first is no spray at all.
fn Outlook.doses_to_try(self, heaviest: Size) -> [Size; dose_count] {
  var doses = [Size(0); dose_count]
  for step in 1..=dose_steps { doses[step] = heaviest * step / dose_steps }

  // Even steps can skip over every dose that leaves a ramp its grip.
  if @stretch.ramp is some(ramp) {
    doses[dose_count - 1] = (ramp.slippery_above - @depth).clamp(0, heaviest)
  }

  doses
}

// A stretch isn't due for water until it's within a period of raising dust. Topping it up sooner
// always seems to save a little, but the same water saves more later, and each pass holds up
// trucks.
fn Outlook.is_due(self) -> Bool {
  @activity.dust_risk > 0.0 and max(0, @depth + @forecast[0]) < @stretch.damp_at
}

// Returns the outlook for when the stretch is next due for water, if it gets none for this many
// seconds. It looks no further than the forecast does.
pub fn Outlook.when_due_after(self, seconds: Int) -> Outlook {
  var later = self
  for period in 0..@forecast.size {
    if period >= seconds / period_seconds and later.is_due() { break }
    later.pass_period()
  }

  later
}

// The forecast's last period is taken to go on.
fn Outlook.pass_period(edit self) {
  @depth = (@depth + @forecast[0]).clamp(0, @stretch.soaked_at)
  for period in 1..@forecast.size { @forecast[period - 1] = @forecast[period] }
}

// Returns how many more microns the stretch can hold, and may be given.
fn Outlook.room(self) -> Size {
  deepest = min(@stretch.soaked_at, @stretch.ramp?.water_limit else @stretch.soaked_at)
  max(0, deepest - @depth)
}

// Returns the truck seconds that the stretch's dust would cost over the forecast, if it got each of
// these doses now. Idle carts keep weighing every dry stretch, so the doses go side by side.
simd fn Outlook.losses_to_dust(self, doses: [Size; dose_count]) -> [F64; dose_count] {
  (damp_at, soaked_at) = (F64(@stretch.damp_at), F64(@stretch.soaked_at))
  var depths = [0.0; dose_count], rates = [0.0; dose_count], sums = [0.0; dose_count]
  for at in 0..dose_count {
    depths[at] = F64(@depth + doses[at])
    rates[at] = dust_rate(depths[at], damp_at)
  }

  for wetting in @forecast {
    for at in 0..dose_count {
      depth = positive_part(depths[at] + F64(wetting))
      depths[at] = if depth < soaked_at { depth } else { soaked_at }
      end_rate = dust_rate(depths[at], damp_at)
      sums[at] += rates[at] + end_rate
      rates[at] = end_rate
    }
  }

  // The risk is the rate for a dry road. Each period is the mean of its two ends.
  scale = @activity.dust_risk * F64(period_seconds) / 2.0 / dust_rate(0.0, damp_at)
  for edit sum in sums { sum *= scale }
  sums
}

// Sensors ignore thin dust, so half the dust costs much less than half the time.
fn dust_rate(depth: F64, damp_at: F64) -> F64 { positive_part(damp_at - depth).powi(2) }

// This is one vector instruction, where `max` takes several to allow for NaN.
fn positive_part(number: F64) -> F64 {
  if number > 0.0 { number } else { 0.0 }
}

// Returns the truck seconds that its wet ground would cost over the forecast, after this dose.
fn Outlook.loss_to_ground(self, dose: Size) -> F64 {
  ramp = @stretch.ramp else return 0.0
  if @depth + dose <= ramp.slippery_above and @forecast.all(wetting => wetting <= 0) { return 0.0 }

  var depth = @depth + dose, rate = @ground_rate(depth), loss = 0.0
  for wetting in @forecast {
    depth = (depth + wetting).clamp(0, @stretch.soaked_at)

    // Both ends of a period count, since a ramp is at its wettest right after the spray.
    end_rate = @ground_rate(depth)
    loss += (rate + end_rate) / 2.0 * F64(period_seconds)
    rate = end_rate
  }

  loss
}

fn Outlook.ground_rate(self, depth: Int) -> F64 {
  speed = speed_on_ground(@driving, @stretch, depth)
  if speed == @stretch.speed { return 0.0 }
  @activity.traffic * (F64(@stretch.speed) / F64(speed) - 1.0)
}
