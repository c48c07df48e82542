// A cart's water.

import ./surface { Surface }
import ./units { Litres, LitresHeld, PercentUpToHalf }

// All the amounts are in millilitres.
pub type Tank {
  pub readonly capacity: Size,
  pub readonly level: Size,
  // All that has been put in, including the first load.
  pub readonly loaded: Size,
  pub readonly sprayed: Size = 0,
}
  // **No more than it carries.** What's been sprayed is what was loaded, less what's left.
  claim @sprayed + @level == @loaded and @level <= @capacity
  claim every method except [fill] { @loaded == old @loaded }

pub fn Tank.new(capacity: Litres, load: LitresHeld) -> Tank {
  require load <= capacity

  Tank { capacity: capacity * 1000, level: load * 1000, loaded: load * 1000 }
}

pub fn Tank.is_full(self) -> Bool { @level == @capacity }

pub fn Tank.room(self) -> Size { @capacity - @level }

// Takes in as much of the offered water as fits, and returns how much that was.
pub fn Tank.fill(edit self, offered: Size) -> Size {
  amount = min(offered, @room())
  @level += amount
  @loaded += amount
  amount
}

// Sprays as much of the wanted water as the tank has and the surface may take.
pub fn Tank.spray(edit self, edit surface: Surface, wanted: Size) {
  // The road gains just what the tank loses.
  claim surface.millilitres - old surface.millilitres == old @level - @level
  claim 0 <= old @level - @level <= wanted

  // It only stops short when the tank is empty or the ramp is at its limit.
  claim @level == old @level - wanted
    or @level == 0
    or not surface.is_within_limit(surface.millilitres + 1)

  amount = surface.accept_spray(min(wanted, @level))
  @level -= amount
  @sprayed += amount
}

// Sprays as much of the wanted water as the tank has and its own surface may take, with a share of
// it on the opposite one. What that one has no room for stays in the tank.
pub fn Tank.spray_wide(
  edit self,
  edit own: Surface,
  edit opposite: Surface,
  overspray: PercentUpToHalf,
  wanted: Size,
) {
  spec water = min(wanted, old @level)

  claim 0 <= old @level - @level <= wanted
  claim own.millilitres + opposite.millilitres + @level
    == old own.millilitres + old opposite.millilitres + old @level

  // **Overspray.** The opposite gains its share of what the tank loses, as far as it has room.
  claim opposite.millilitres - old opposite.millilitres
    == (old opposite).fitting(share_of(old @level - @level, overspray))

  // That takes nothing from the cart's own stretch.
  claim own.millilitres - old own.millilitres
    == (old own).fitting(water - share_of(water, overspray))

  // The share is rounded down, so the cart's own part is rounded up.
  var amount = min(wanted, @level)
  if own.room() is some(room) { amount = min(amount, room * 100 / (100 - overspray)) }

  across = amount * overspray / 100
  @spray(edit own, amount - across)
  @spray(edit opposite, across)
}

pub spec fn share_of(millilitres: Int, percent: Int) -> Int { millilitres * percent / 100 }
