// A place where carts fill, while the mine runs.

import ./report { StandpipeReport }
import ./tanker { Tanker }

pub type Standpipe {
  pub readonly junction: Size,
  // All the millilitres that carts have taken from it.
  pub readonly drawn: Size = 0,
}

pub fn Standpipe.new(junction: Size) -> Standpipe { Standpipe { junction } }

// If a junction is listed twice, only its first entry is ever used.
pub fn find_standpipe(standpipes: [Standpipe], junction: Size) -> Size? {
  standpipes.find_where(standpipe => standpipe.junction == junction)
}

// Gives a cart that has come to fill this second's water.
pub fn Standpipe.serve(edit self, edit tanker: Tanker) { @drawn += tanker.fill() }

pub fn Standpipe.report(self) -> StandpipeReport { StandpipeReport { drawn: @drawn } }
