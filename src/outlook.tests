import random
import ./plan { Ramp }
import ./surface { dryness }

const dry_flat = Outlook {
  stretch: Stretch { from: 0, to: 1, speed: 40 },
  driving: Driving {},
  forecast: [-100; 12],
  activity: Activity { traffic: 1.0, dust_risk: 0.2 },
  depth: 0,
}

fn dry_ramp(dust_risk: F64, water_limit: Int) -> Outlook {
  var outlook = dry_flat
  outlook.stretch.ramp = Ramp { slippery_above: 200, crawl_at: 1000, water_limit }
  outlook.activity.dust_risk = dust_risk
  outlook
}

fn Outlook.microns(self) -> Size? { @best_dose(800)?.microns }

test "flat ground in the sun gets the heaviest spray" { expect dry_flat.microns() == 800 }

test "a road gets no more than it can hold" {
  var outlook = dry_flat
  outlook.stretch.soaked_at = 320
  expect outlook.microns() == 320
}

test "when nothing dries, a road gets just enough to lay its dust for the hour" {
  night = Outlook { ..dry_flat, forecast: [0; 12] }
  expect night.best_dose(800) == Dose { microns: 200, saving: 720.0 }
}

test "a price lightens a dose, and comes off what it saves" {
  // A dose of 200 saves 720 seconds, 150 saves 675, 100 saves 540 and 50 saves 315.
  (price_per_micron, microns, saving) = each((0.5, 200, 620.0), (2.0, 150, 375.0), (6.0, 50, 15.0))
  night = Outlook { ..dry_flat, forecast: [0; 12], price_per_micron }
  expect night.best_dose(800) == Dose { microns, saving }
}

test "a road gets no water that costs as much as it saves" {
  price_per_micron = each(6.3, F64.max_value(), F64.infinity())
  expect Outlook { ..dry_flat, forecast: [0; 12], price_per_micron }.best_dose(800) is none
}

test "a ramp is only made slippery as far as its dust makes that worthwhile" {
  expect dry_ramp(0.01, 2000).microns() == 200
  expect dry_ramp(0.2, 2000).microns() is some(microns) and 200 < microns < 800
  expect dry_ramp(5.0, 2000).microns() == 800
}

test "no dust is bad enough to take a ramp past its limit" {
  expect Outlook { ..dry_ramp(100.0, 250), depth: 100 }.microns() == 150
  expect Outlook { ..dry_ramp(100.0, 50), depth: 100 }.microns() is none
}

test "a stretch is left until it's about to raise dust" {
  expect Outlook { ..dry_flat, depth: 300 }.microns() is none
  expect Outlook { ..dry_flat, depth: 299 }.microns() == 800
}

test "a stretch is left alone in the rain, or if its dust troubles nobody" {
  expect Outlook { ..dry_flat, forecast: [400; 12] }.microns() is none
  expect Outlook { ..dry_flat, activity: Activity { traffic: 1.0 } }.microns() is none
}

test "a ramp isn't watered just before a shower" {
  var outlook = dry_ramp(0.2, 2000)
  outlook.forecast = [-10; 12]
  expect outlook.microns() == 250
  outlook.forecast[1] = 600
  expect outlook.microns() is none
}

// Works out what the stretch would cost after one dose, the plain way.
fn Outlook.loss_with(self, dose: Size) -> F64 {
  var depths: List<Int> = [@depth + dose]
  for period, wetting in @forecast {
    depths.push((depths[period] + wetting).clamp(0, @stretch.soaked_at))
  }

  rates = depths.map(depth => {
    slowness = F64(@stretch.speed) / F64(speed_on_ground(@driving, @stretch, depth))
    @activity.dust_risk * dryness(@stretch, depth).powi(2) + @activity.traffic * (slowness - 1.0)
  })

  300.0 * (rates.sum() - (rates[0] + rates[12]) / 2.0)
}

// The plain way adds up in another order.
const rounding = 1e-9

test "a dose saves what the plain way says, and no even step saves more" (seed: u64) {
  set_time_limit(120s)
  var rng = random.new(seed), outlook = dry_flat
  if rng.below(2) == 0 { outlook = dry_ramp(rng.float(), 1000) }
  (outlook.stretch.damp_at, outlook.stretch.soaked_at) = (rng.below(400), rng.between(900, 1200))
  (outlook.depth, outlook.price_per_micron) = (rng.below(100), F64(rng.below(3)) / 4.0)
  wettest = rng.below(2) * 300
  for edit wetting in outlook.forecast { wetting = wettest - rng.below(wettest + 200) }
  outlook.forecast[0] = -100

  savings = List.filled_by(801, microns => {
    outlook.loss_with(0) - outlook.loss_with(microns) - outlook.price_per_micron * F64(microns)
  })

  chosen = outlook.best_dose(800)
  if chosen is some(dose) {
    expect (dose.saving - savings[dose.microns]).abs() < rounding
  }

  for microns in 0..=800 by 50 {
    expect savings[microns] <= (chosen?.saving else 1.0) + rounding
  }
}

test "in dry weather, no spray that leaves a ramp its grip beats the one that's chosen" (
  grip: u8,
  depth: u8,
  drying: u8,
  limit: u16,
  most: u16,
) {
  set_time_limit(120s)
  var outlook = Outlook { ..dry_flat, depth, forecast: [-Int(drying); 12] }
  outlook.stretch.damp_at = 300
  outlook.stretch.ramp = Ramp { slippery_above: grip, crawl_at: Int(grip) + 50, water_limit: limit }

  // No spray is chosen if none saves a second.
  chosen = outlook.best_dose(most)?.saving else 1.0
  for microns in 1..=min(Int(most), Int(min(u16(grip), limit)) - Int(depth)) {
    expect outlook.loss_with(0) - outlook.loss_with(microns) <= chosen + rounding
  }
}
