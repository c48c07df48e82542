// A truck while the mine runs: where it is in its circuit, and how it has spent its time.

import ./lane { Outcome }
import ./losses { Cause, Losses }
import ./plan { Circuit, Leg, Truck }

pub type Hauler {
  pub readonly legs: List<Leg>,
  pub readonly first_leg: Size,
  pub readonly legs_done: Size = 0,
  pub readonly working_seconds: Size = 0,
  pub readonly lost: Losses = Losses {},
} where legs.size > 0

pub fn Hauler.new(truck: Truck, circuits: [Circuit]) -> Hauler {
  Hauler { legs: circuits[truck.circuit].legs, first_leg: truck.first_leg }
}

// The leg that its circuit gives it once it has finished this many.
pub spec fn Hauler.leg_after(self, legs_done: Int) -> Leg {
  @legs[(@first_leg + legs_done).floor_mod(@legs.size)]
}

pub spec fn Hauler.stretch(self) -> Int { @leg_after(@legs_done).stretch }

pub fn Hauler.leg(self) -> Leg {
  claim result == @leg_after(@legs_done)

  @legs[(@first_leg + @legs_done) % @legs.size]
}

pub fn Hauler.laps(self) -> Int { @legs_done / @legs.size }

pub fn Hauler.finish_leg(edit self) { @legs_done += 1 }

pub spec fn Hauler.seconds_counted(self) -> Int { @working_seconds + @lost.charged_in_all() }

// Whether its losses differ from its earlier ones by just this outcome.
pub spec fn Hauler.has_spent(self, outcome: Outcome, earlier: Hauler) -> Bool {
  every cause: Cause {
    @lost.charged_to(cause)
      == earlier.lost.charged_to(cause) + if outcome == :lost(cause) { 1 } else { 0 }
  }
}

// Accounts for one second.
pub fn Hauler.spend(edit self, outcome: Outcome) {
  claim @seconds_counted() == (old self).seconds_counted() + 1
  claim @has_spent(outcome, old self)

  match outcome {
    :drove(_) | :planned_stop => @working_seconds += 1
    :lost(cause) => @lost.charge(cause)
  }
}
