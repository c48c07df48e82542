// Works out what a cart can expect from a standpipe, and when.

import ./driving { rest_seconds }
import ./plan { Cart, Supply }
import ./store { Store, inflow_by }
import ./units { seconds_per_hour }

// A cart that's at a standpipe for water, or on its way there.
pub data Caller {
  cart: Cart,
  junction: Size,
  // The millilitres that would fill it.
  room: Size,
  // The seconds until it's there.
  arrives_in: Size = 0,
}

pub data Offer {
  millilitres: Size,
  // The cart's driving, waiting and filling, and its rest if it would be left short.
  seconds: Int,
}

pub fn Offer.rate(self) -> F64 { F64(@millilitres) / F64(@seconds) }

// Returns what a standpipe with no supply offers.
pub fn unlimited_offer(caller: Caller) -> Offer {
  Offer {
    millilitres: caller.room,
    seconds: caller.arrives_in + caller.cart.seconds_to_load(caller.room),
  }
}

// Returns what a store offers, or none if it has nothing for this cart. The other carts are in the
// order of their turns.
pub fn offer_from(store: Store, others: [Caller], caller: Caller) -> Offer? {
  claim if result is some(offer) { offer.millilitres > 0 }

  ahead = others.count(other => other.arrives_in <= caller.arrives_in)
  var future = Future { supply: store.supply, start: store.seconds, level: store.level }
  for other in others[..ahead] { _ = future.take_turn(other) }

  before_turn = future
  var millilitres = future.take_turn(caller)
  rest = if millilitres < caller.room { rest_seconds } else { 0 }

  // Racing another cart to the same water would only waste the drive of one of them.
  if caller.arrives_in > 0 {
    taken_from_others = before_turn.gives(others[ahead..]) - future.gives(others[ahead..])
    millilitres -= taken_from_others.clamp(0, millilitres)
  }

  if millilitres > 0 { Offer { millilitres, seconds: future.passed + rest } } else { none }
}

// A store as it will be. It passes a whole turn at once, since a turn can last for days.
data Future {
  supply: Supply,
  // The seconds that had run when the forecast was made, and those that it has looked ahead.
  start: Size,
  passed: Size = 0,
  level: Size,
}

// Returns the millilitres that these carts would get in all.
fn Future.gives(self, callers: [Caller]) -> Int {
  var future = self, total = 0
  for caller in callers { total += future.take_turn(caller) }
  total
}

// Moves on to the end of this cart's turn, and returns the millilitres that it gets.
fn Future.take_turn(edit self, caller: Caller) -> Size {
  require caller.room > 0

  @pass(max(0, caller.arrives_in - @passed) + 1, 0)
  rate = @supply.rate_for(caller.cart)
  whole_seconds = @seconds_kept_up(rate, (caller.room - 1) / rate)
  @pass(whole_seconds, rate)
  in_last_second = min(caller.room - whole_seconds * rate, @level)
  @level -= in_last_second
  whole_seconds * rate + in_last_second
}

// Passes some seconds, each of which draws these millilitres and then takes in the next's inflow.
fn Future.pass(edit self, seconds: Size, rate: Size) {
  now = @start + @passed
  inflow = inflow_by(@supply, now + seconds) - inflow_by(@supply, now)
  @level = Size(min(inflow + @level - seconds * rate, @supply.capacity * 1000))
  @passed += seconds
}

// Returns how many seconds, up to `most`, it can keep up this rate. The first has had its inflow.
fn Future.seconds_kept_up(self, rate: Size, most: Size) -> Size {
  if @level < rate { return 0 }

  // These are in 3,600ths of a millilitre, which makes the inflow exact.
  fall_per_second = rate * seconds_per_hour - @supply.inflow * 1000
  if fall_per_second <= 0 { return most }
  part_flowed_in = Int(i128(@supply.inflow * 1000) * (@start + @passed) % seconds_per_hour)
  spare = (@level - rate) * seconds_per_hour + part_flowed_in
  min(spare / fall_per_second + 1, most)
}
