// What the planner gets back. Lists are in the plan's order, and totals run from the start.

import ./lane { VehicleId }
import ./losses { Cause, Losses }

pub data Report {
  // How long the mine has run.
  seconds: Int,
  lost_minutes: LostMinutes,
  trucks: List<TruckReport>,
  stretches: List<StretchReport>,
  carts: List<CartReport>,
  standpipes: List<StandpipeReport>,
  supplies: List<SupplyReport>,
}

// The truck minutes that the whole fleet has lost to each cause.
pub data LostMinutes { dust: F64, slippery_ground: F64, following_cart: F64, queueing: F64 }

pub spec fn LostMinutes.charged_to(self, cause: Cause) -> F64 {
  match cause {
    :dust => @dust
    :slippery_ground => @slippery_ground
    :following_cart => @following_cart
    :queueing => @queueing
  }
}

pub fn LostMinutes.of(losses: [Losses]) -> LostMinutes {
  LostMinutes {
    dust: minutes(losses.sum(lost => lost.dust)),
    slippery_ground: minutes(losses.sum(lost => lost.slippery_ground)),
    following_cart: minutes(losses.sum(lost => lost.following_cart)),
    queueing: minutes(losses.sum(lost => lost.queueing)),
  }
}

fn minutes(seconds: Int) -> F64 { F64(seconds) / 60.0 }

pub data TruckReport {
  // How long its driving, loading and tipping would have taken if nothing had hindered it.
  working_seconds: Int,
  // The rest of its seconds.
  lost: Losses,
  // How many times it has come back to where it started.
  laps: Int,
  // The stretch that it's on now.
  stretch: Size,
  metres_along: F64,
}

pub data StretchReport {
  // The water that's on it now, in microns.
  water: Int,
  // The millilitres that carts have put on it, including overspray.
  sprayed: Int,
  // The seconds that trucks lost while they were on it.
  lost: Losses,
  // The vehicles that are on it now, from front to back.
  traffic: List<VehicleId>,
}

// Where a cart is, and what it's doing there.
pub type CartPlace =
  | parked(junction: Size)
  | filling(junction: Size)
  | driving(stretch: Size)
  | spraying(stretch: Size)
  | waiting(junction: Size)

pub data CartReport {
  place: CartPlace,
  // The millilitres that it has taken on, including its first load.
  loaded: Int,
  // The millilitres that it has sprayed, including overspray.
  sprayed: Int,
  // The millilitres that are in its tank now.
  carrying: Int,
  // The seconds that it has spent at supplies while it was another cart's turn.
  waiting_seconds: Int,
}

pub data StandpipeReport {
  // The millilitres that carts have taken from it. If it's listed twice, its first entry has them
  // all.
  drawn: Int,
}

pub data SupplyReport {
  // The millilitres that are in its store now.
  level: Int,
  // The millilitres that have flowed in, including those that spilled.
  inflow: Int,
  // The millilitres that didn't fit.
  spilled: Int,
}
