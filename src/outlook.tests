import ./plan { Ramp }

const dry_flat = Outlook {
  stretch: Stretch { from: 0, to: 1, speed: 40 },
  driving: Driving {},
  forecast: [-100; 12],
  activity: Activity { traffic: 1.0, dust_risk: 0.2 },
  depth: 0,
}

fn dry_ramp(dust_risk: F64, water_limit: Int) -> Outlook {
  var outlook = dry_flat
  outlook.stretch.ramp = Ramp { slippery_above: 200, crawl_at: 1000, water_limit }
  outlook.activity.dust_risk = dust_risk
  outlook
}

fn Outlook.microns(self) -> Size? { @best_dose(800)?.microns }

test "flat ground in the sun gets the heaviest spray" { expect dry_flat.microns() == 800 }

test "a road gets no more than it can hold" {
  var outlook = dry_flat
  outlook.stretch.soaked_at = 320
  expect outlook.microns() == 320
}

test "when nothing dries, a road gets just enough to lay its dust for the hour" {
  night = Outlook { ..dry_flat, forecast: [0; 12] }
  expect night.best_dose(800) == Dose { microns: 200, saving: 720.0 }
}

test "a price lightens a dose, and comes off what it saves" {
  // A dose of 200 saves 720 seconds, 150 saves 675, 100 saves 540 and 50 saves 315.
  (price_per_micron, microns, saving) = each((0.5, 200, 620.0), (2.0, 150, 375.0), (6.0, 50, 15.0))
  night = Outlook { ..dry_flat, forecast: [0; 12], price_per_micron }
  expect night.best_dose(800) == Dose { microns, saving }
}

test "a road gets no water that costs as much as it saves" {
  price_per_micron = each(6.3, F64.max_value(), F64.infinity())
  expect Outlook { ..dry_flat, forecast: [0; 12], price_per_micron }.best_dose(800) is none
}

test "a ramp is only made slippery as far as its dust makes that worthwhile" {
  expect dry_ramp(0.01, 2000).microns() == 200
  expect dry_ramp(0.2, 2000).microns() is some(microns) and 200 < microns < 800
  expect dry_ramp(5.0, 2000).microns() == 800
}

test "no dust is bad enough to take a ramp past its limit" {
  expect Outlook { ..dry_ramp(100.0, 250), depth: 100 }.microns() == 150
  expect Outlook { ..dry_ramp(100.0, 50), depth: 100 }.microns() is none
}

test "a stretch is left until it's about to raise dust" {
  expect Outlook { ..dry_flat, depth: 300 }.microns() is none
  expect Outlook { ..dry_flat, depth: 299 }.microns() == 800
}

test "a stretch is left alone in the rain, or if its dust troubles nobody" {
  expect Outlook { ..dry_flat, forecast: [400; 12] }.microns() is none
  expect Outlook { ..dry_flat, activity: Activity { traffic: 1.0 } }.microns() is none
}

test "a ramp isn't watered just before a shower" {
  var outlook = dry_ramp(0.2, 2000)
  outlook.forecast = [-10; 12]
  expect outlook.microns() == 250
  outlook.forecast[1] = 600
  expect outlook.microns() is none
}

test "in dry weather, no spray that leaves a ramp its grip beats the one that's chosen" (
  grip: u8,
  depth: u8,
  drying: u8,
  limit: u16,
  most: u16,
) {
  set_time_limit(120s)
  var outlook = Outlook { ..dry_flat, depth, forecast: [-Int(drying); 12] }
  outlook.stretch.damp_at = 300
  outlook.stretch.ramp = Ramp { slippery_above: grip, crawl_at: Int(grip) + 50, water_limit: limit }

  // No spray is chosen if none saves a second.
  chosen = outlook.best_dose(most)?.saving else 1.0
  for microns in 1..=min(Int(most), Int(min(u16(grip), limit)) - Int(depth)) {
    expect outlook.loss_with(0) - outlook.loss_with(microns) <= chosen
  }
}
