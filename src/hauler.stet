// A truck while the mine runs: where it is in its circuit, and how it has spent its time.

import ./lane { Outcome }
import ./losses { Cause, Losses }
import ./plan { Circuit, Leg, Truck }

pub type Hauler {
  legs: List<Leg>,
  first_leg: Size,
  legs_done: Size = 0,
  pub readonly working_seconds: Size = 0,
  pub readonly lost: Losses = Losses {},
}

pub fn Hauler.new(truck: Truck, circuits: [Circuit]) -> Hauler {
  Hauler { legs: circuits[truck.circuit].legs, first_leg: truck.first_leg }
}

pub fn Hauler.leg(self) -> Leg { @legs[(@first_leg + @legs_done) % @legs.size] }

pub fn Hauler.laps(self) -> Int { @legs_done / @legs.size }

pub fn Hauler.finish_leg(edit self) { @legs_done += 1 }

pub spec fn Hauler.seconds_counted(self) -> Int { @working_seconds + @lost.charged_in_all() }

// Accounts for one second.
pub fn Hauler.spend(edit self, outcome: Outcome) {
  claim @seconds_counted() == (old self).seconds_counted() + 1
  claim every cause: Cause {
    @lost.charged_to(cause)
      == (old @lost).charged_to(cause) + if outcome == :lost(cause) { 1 } else { 0 }
  }

  match outcome {
    :drove(_) | :planned_stop => @working_seconds += 1
    :lost(cause) => @lost.charge(cause)
  }
}
