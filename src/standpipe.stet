// A place where carts fill, while the mine runs.

import ./plan { Plan, Supply }
import ./report { StandpipeReport }
import ./store { Store }
import ./tanker { Tanker }

pub type Standpipe {
  pub readonly junction: Size,
  pub readonly store: Store?,
  // All the millilitres that carts have taken from it.
  pub readonly drawn: Size = 0,
  // The numbers of the carts at its supply. The first has the turn, and the rest wait in order.
  pub readonly queue: List<Size> = [],
}
  claim if @store is some(store) { store.drawn == @drawn }
  claim every method {
    @junction == old @junction and @store?.supply == (old @store)?.supply
  }
  // **In turn.** Carts join at the back, and only the one at the front leaves.
  claim every method except [join, pass_turn] { @queue == old @queue }

pub fn Standpipe.new(plan: Plan, index: Size) -> Standpipe {
  junction = plan.standpipes[index]
  supply = plan.supplies.first_where(supply => standpipe_of(plan, supply) == index)
  Standpipe { junction, store: supply.map(given => Store.new(given)) }
}

// Returns the first of the plan's entries for the standpipe that this supply feeds.
pub fn standpipe_of(plan: Plan, supply: Supply) -> Size {
  plan.standpipes.find(supply.junction) else panic("the supplies were validated")
}

// If a junction is listed twice, only its first entry is ever used.
pub fn find_standpipe(standpipes: [Standpipe], junction: Size) -> Size? {
  standpipes.find_where(standpipe => standpipe.junction == junction)
}

pub fn Standpipe.flow_in(edit self) {
  claim @drawn == old @drawn
  claim if old @store is some(store) { @store?.seconds == store.seconds + 1 }

  if edit @store is some(store) { store.flow_in() }
}

pub fn Standpipe.join(edit self, number: Size) {
  claim @queue == old @queue + [number]

  @queue.push(number)
}

pub fn Standpipe.is_waiting(self, number: Size) -> Bool { @queue.find(number) is some(1..) }

// Passes one second for a cart that has come to fill.
pub fn Standpipe.serve(edit self, number: Size, edit tanker: Tanker) {
  // The cart gains just what's drawn.
  claim tanker.tank.loaded - old tanker.tank.loaded == @drawn - old @drawn

  // **In turn.** A supply gives the cart at the front all that it can, and the others nothing.
  claim if old @store is some(store) {
    rate = min(store.supply.fill_per_second, tanker.cart.fill_per_second) * 1000
    room = tanker.tank.capacity - old tanker.tank.level
    @drawn - old @drawn
      == if @queue.first() == number { min(min(rate, room), store.level) } else { 0 }
  }

  edit store = @store else {
    @drawn += tanker.fill(tanker.tank.room())
    return
  }

  if @queue.first() != number {
    tanker.wait_for_turn()
    return
  }

  rate = store.supply.rate_for(tanker.cart)
  taken = tanker.fill(min(rate, store.level))
  store.draw(taken)
  @drawn += taken
  if taken < rate and not tanker.tank.is_full() { tanker.leave_short() }
}

// Gives the turn to the next cart, if the one that had it has finished.
pub fn Standpipe.pass_turn(edit self, tankers: [Tanker]) {
  claim if (old @queue).first() is some(number) and not tankers[number].is_ready_to_fill() {
    @queue == (old @queue)[1..]
  } else {
    @queue == old @queue
  }

  if @queue.first() is some(number) and not tankers[number].is_ready_to_fill() {
    _ = @queue.remove(0)
  }
}

pub fn Standpipe.report(self) -> StandpipeReport { StandpipeReport { drawn: @drawn } }
