// A place where carts fill, while the mine runs.

import ./plan { Plan, Supply }
import ./report { StandpipeReport }
import ./store { Store }
import ./tanker { Tanker }

pub type Standpipe {
  pub readonly junction: Size,
  pub readonly store: Store?,
  // All the millilitres that carts have taken from it.
  pub readonly drawn: Size = 0,
}

pub fn Standpipe.new(plan: Plan, index: Size) -> Standpipe {
  junction = plan.standpipes[index]
  supply = plan.supplies.first_where(supply => standpipe_of(plan, supply) == index)
  Standpipe { junction, store: supply.map(given => Store.new(given)) }
}

// Returns the first of the plan's entries for the standpipe that this supply feeds.
pub fn standpipe_of(plan: Plan, supply: Supply) -> Size {
  plan.standpipes.find(supply.junction) else panic("the supplies were validated")
}

// If a junction is listed twice, only its first entry is ever used.
pub fn find_standpipe(standpipes: [Standpipe], junction: Size) -> Size? {
  standpipes.find_where(standpipe => standpipe.junction == junction)
}

pub fn Standpipe.flow_in(edit self) {
  if edit @store is some(store) { store.flow_in() }
}

// Gives a cart that has come to fill this second's water.
pub fn Standpipe.serve(edit self, edit tanker: Tanker) { @drawn += tanker.fill() }

pub fn Standpipe.report(self) -> StandpipeReport { StandpipeReport { drawn: @drawn } }
