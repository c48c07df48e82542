// A water cart while the mine runs, which carries out the trips that it's given.

import ./dispatch/passes { Pass }
import ./driving { rest_seconds }
import ./offer { Caller }
import ./plan { Cart }
import ./report { CartPlace, CartReport }
import ./surface { Surface }
import ./tank { Tank }

// To fetch is to drive these stretches and then fill. A cart that rests stays parked.
pub type Job = spray(List<Pass>) | fetch(stretches: List<Size>) | fill_here | rest

// A cart first drives its passes, and then does its chore off the road, where it holds nobody up.
type Chore = rest(seconds: Size) | fill

pub type Tanker {
  pub readonly cart: Cart,
  pub readonly tank: Tank,
  // The junction that it's at, or last passed.
  pub readonly junction: Size,
  // What's left of its trip. It's on the first of these now.
  pub readonly passes: List<Pass> = [],
  chore: Chore = :rest(0),
  // The millilitres that it still means to put on the stretch that it's on.
  pub readonly to_spray: Size = 0,
  waiting_seconds: Int = 0,
  // Whether a supply has failed to fill it, and it hasn't driven or filled since.
  pub readonly is_left_short: Bool = false,
}
  claim @tank.capacity == @cart.capacity * 1000
  claim every method { @cart == old @cart }
  // It only takes on water by filling, and only sprays what was set aside for the pass.
  claim every method except [fill] { @tank.loaded == old @tank.loaded }
  claim every method except [begin_pass] {
    @to_spray <= old @to_spray and @tank.sprayed + @to_spray <= old @tank.sprayed + old @to_spray
  }

pub fn Tanker.new(cart: Cart) -> Tanker {
  Tanker { cart, tank: Tank.new(cart.capacity, cart.starting_litres()), junction: cart.start }
}

pub fn Tanker.is_free(self) -> Bool { @passes.is_empty() and @chore == :rest(0) }

pub fn Tanker.is_fetching(self) -> Bool { @chore is :fill }

pub fn Tanker.is_ready_to_fill(self) -> Bool { @is_fetching() and @passes.is_empty() }

// Returns its call for water at the junction where it is.
pub fn Tanker.caller(self) -> Caller {
  Caller { cart: @cart, junction: @junction, room: @tank.room() }
}

// With less than a quarter of a tank, a trip would be mostly driving.
pub fn Tanker.is_low(self) -> Bool { @tank.level < @tank.capacity / 4 }

pub fn Tanker.assign(edit self, job: Job) {
  @passes = match job {
    :spray(passes) => passes
    :fetch(stretches) => stretches.map(stretch => Pass { stretch })
    :fill_here | :rest => []
  }

  @chore = if job is :fetch(_) | :fill_here { :fill } else { :rest(rest_seconds) }
  if job is not :rest { @is_left_short = false }
}

// Returns the millilitres that aren't meant for the stretches after the one that it's on.
pub fn Tanker.water_for_pass(self) -> Size {
  @tank.level - @passes[1..].sum(pass => pass.millilitres)
}

pub fn Tanker.begin_pass(edit self, millilitres: Size) { @to_spray = millilitres }

// Sprays the step that it has just taken, with an even share of the pass's water.
pub fn Tanker.spray_step(edit self, edit surface: Surface, steps_left: Size) {
  share = @share_for_step(steps_left)
  @tank.spray(edit surface, share)
}

// Does the same on a stretch that has an opposite, which gets the overspray.
pub fn Tanker.spray_wide_step(
  edit self,
  edit own: Surface,
  edit opposite: Surface,
  steps_left: Size,
) {
  share = @share_for_step(steps_left)
  @tank.spray_wide(edit own, edit opposite, @cart.overspray, share)
}

// Takes one step's share out of the pass's water.
fn Tanker.share_for_step(edit self, steps_left: Size) -> Size {
  share = @to_spray / (steps_left + 1)
  @to_spray -= share
  share
}

pub fn Tanker.finish_pass(edit self, junction: Size) {
  _ = @passes.remove(0)
  @junction = junction
}

// Passes one second parked.
pub fn Tanker.rest(edit self) {
  if @chore is :rest(seconds) and seconds > 0 { @chore = :rest(seconds - 1) }
}

// Passes one second filling, and returns how many of the offered millilitres it took on.
pub fn Tanker.fill(edit self, offered: Size) -> Size {
  claim @tank.level
    == min(old @tank.level + min(offered, @cart.fill_per_second * 1000), @tank.capacity)

  taken = @tank.fill(min(offered, @cart.fill_per_second * 1000))
  if @tank.is_full() { @chore = :rest(0) }
  taken
}

pub fn Tanker.wait_for_turn(edit self) { @waiting_seconds += 1 }

pub fn Tanker.leave_short(edit self) {
  @chore = :rest(rest_seconds)
  @is_left_short = true
}

pub fn Tanker.report(self, is_waiting: Bool) -> CartReport {
  CartReport {
    place: if is_waiting { :waiting(@junction) } else { @place() },
    loaded: @tank.loaded,
    sprayed: @tank.sprayed,
    carrying: @tank.level,
    waiting_seconds: @waiting_seconds,
  }
}

fn Tanker.place(self) -> CartPlace {
  if @passes.first() is some(pass) {
    return if @to_spray > 0 { :spraying(pass.stretch) } else { :driving(pass.stretch) }
  }

  if @chore is :fill { :filling(@junction) } else { :parked(@junction) }
}
