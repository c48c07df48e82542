// The water in a supply's store.

import ./plan { Supply }
import ./report { SupplyReport }
import ./units { seconds_per_hour }

// All the amounts are in millilitres.
pub type Store {
  pub readonly supply: Supply,
  // How long water has been flowing in.
  pub readonly seconds: Size = 0,
  pub readonly level: Size,
  // All that has flowed in, including what spilled.
  pub readonly inflow: Int = 0,
  pub readonly spilled: Int = 0,
  pub readonly drawn: Size = 0,
}
  // **No water from nowhere.**
  claim (@supply.level else @supply.capacity) * 1000 + @inflow == @level + @spilled + @drawn
  claim @level <= @supply.capacity * 1000 and @spilled >= 0
  // The inflow so far is exact, rounded down to a millilitre.
  claim @inflow * 3600 <= @supply.inflow * 1000 * @seconds < (@inflow + 1) * 3600
  // It only spills when it's full.
  claim every method {
    @spilled == old @spilled or @level == @supply.capacity * 1000
  }
  claim every method { @supply == old @supply }

pub fn Store.new(supply: Supply) -> Store {
  require supply.starting_litres() <= supply.capacity

  Store { supply, level: supply.starting_litres() * 1000 }
}

// Returns the millilitres that flow in during a shift's first seconds, rounded down.
pub fn inflow_by(supply: Supply, seconds: Size) -> i128 {
  i128(supply.inflow * 1000) * seconds / seconds_per_hour
}

// Takes in the next second's inflow, and spills what doesn't fit.
pub fn Store.flow_in(edit self) {
  @seconds += 1
  arriving = Int(inflow_by(@supply, @seconds)) - @inflow
  kept = min(arriving, @supply.capacity * 1000 - @level)
  @inflow += arriving
  @level += kept
  @spilled += arriving - kept
}

pub fn Store.draw(edit self, millilitres: Size) {
  require millilitres <= @level

  @level -= millilitres
  @drawn += millilitres
}

pub fn Store.report(self) -> SupplyReport {
  SupplyReport { level: @level, inflow: @inflow, spilled: @spilled }
}
