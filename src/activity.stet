// What has lately been happening on each stretch, which the forecasts take to be what will go on
// happening.

import ./air { Wisp }

// Running averages, in truck seconds per second.
pub data Activity {
  // The driving that's done on the stretch, at its full speed.
  traffic: F64 = 0.0,
  // What its dust would cost if the roads were dry, wherever that dust drifts. This is known even
  // while the stretch is damp, so a cart can come before it dries.
  dust_risk: F64 = 0.0,
}

// This is about a lap, so that the gaps between trucks even out.
const memory_seconds = 1800

// Blends in what happened in the latest second, which came after `earlier_seconds` others.
pub fn Activity.blend(edit self, latest: Activity, earlier_seconds: Int) {
  weight = 1.0 / F64(min(earlier_seconds + 1, memory_seconds))
  @traffic += (latest.traffic - @traffic) * weight
  @dust_risk += (latest.dust_risk - @dust_risk) * weight
}

// Shares out what one truck would lose among the stretches whose dust it sees.
pub fn share_dust_risk(edit stretches: [Activity], wisps: [Wisp], loss_at: fn(F64) -> F64) {
  level = wisps.sum(wisp => wisp.dry_level)
  if level == 0.0 { return }
  loss = loss_at(level)
  for wisp in wisps {
    stretches[wisp.source].dust_risk += loss * wisp.dry_level / level
  }
}
