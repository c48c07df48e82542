// The traffic on one stretch.
//
// A lane is measured in steps, each of which an unhindered truck drives in a second. In any second
// a vehicle either takes a whole step or doesn't, so one at half speed steps every other second.
// That makes lost time a count of whole seconds, with no fractions to share among the causes.

import ./losses { Cause }
import ./units { KmPerHour, micros_per_second }

pub type VehicleId = truck(Size) | cart(Size)

pub type Steps = Int where it >= 1

// The microseconds that were left of the second in which a vehicle reached a lane's end. It's a
// time and not a distance, since the next lane may be much slower.
pub type HeadStart = Int where 0 <= it < micros_per_second

// The km/h that a vehicle is held to, which may be 0, and why.
pub data Slowdown { speed: Size, cause: Cause }

// How a vehicle spent a second. A planned stop, to load or tip, is work and not a loss.
pub type Outcome = drove(speed: Size) | planned_stop | lost(Cause)

pub data Vehicle {
  id: VehicleId,
  // The steps that it has taken on this lane.
  position: Size = 0,
  // The seconds that it still has to stand at the lane's end.
  stop_seconds: Size,
  // The distance that it has crept toward its next step, in km/h times seconds.
  creep: Size = 0,
  // What it adds to the next second in which it's free to drive.
  head_start: HeadStart,
  // What last delayed it on this lane, which is charged for any vehicle that it holds up.
  blame: Cause,
  // How it spent its latest second on this lane.
  outcome: Outcome? = none,
  // Whether it has stood at this lane's end, or waited for one that did to get clear.
  is_in_stop_queue: Bool = false,
}

// Any number of vehicles can wait at position 0. So a long queue never blocks the junction behind
// it, and a crowded circuit can't lock solid.
pub type Lane {
  pub readonly speed: KmPerHour,
  pub readonly length: Steps,
  // How far behind the vehicle ahead each has to stay.
  pub readonly gap: Steps,
  // The front one comes first.
  pub readonly vehicles: List<Vehicle> = [],
  // How many have left by its end.
  pub readonly departures: Size = 0,
  // What's left to wait out of the gap behind its stop, and the last truck that left that queue.
  gap_seconds_left: Size = 0,
  last_truck_from_stop: Size? = none,
}
  // **Order.** Once a vehicle has set off, it's at least a gap behind every one that came before
  // it.
  claim every behind in 0..@vehicles.size {
    every ahead in 0..behind {
      @vehicles[behind].position == 0
        or @vehicles[behind].position + @gap <= @vehicles[ahead].position
    }
  }
  claim every vehicle in @vehicles { vehicle.position <= @length }
  // No vehicle has a whole step saved up.
  claim every vehicle in @vehicles {
    vehicle.creep < @speed and (vehicle.creep == 0 or vehicle.head_start == 0)
  }
  claim every method except [enter, leave] { @order() == (old self).order() }
  claim every method except [leave] { @departures == old @departures }
  claim every method { @keeps_order_of(old self) }

// Whether those that were on it earlier have either left from the front, or are still at the front
// in the same order and no further back.
pub spec fn Lane.keeps_order_of(self, earlier: Lane) -> Bool {
  gone = @departures - earlier.departures
  gone >= 0 and every place, was in earlier.vehicles {
    if place >= gone {
      place - gone < @vehicles.size
        and @vehicles[place - gone].id == was.id
        and @vehicles[place - gone].position >= was.position
    }
  }
}

pub spec fn Lane.order(self) -> [VehicleId] { @vehicles.map(vehicle => vehicle.id) }

pub spec fn Lane.times_listed(self, id: VehicleId) -> Int { @order().count_of(id) }

// Whether its front vehicle has reached the end and finished its stop.
pub spec fn Lane.has_one_ready(self) -> Bool {
  @vehicles.first() is some(first) and first.position >= @length and first.stop_seconds == 0
}

pub fn Lane.new(speed: KmPerHour, length: Steps, gap: Steps) -> Lane { Lane { speed, length, gap } }

pub fn Lane.vehicle(self, id: VehicleId) -> Vehicle {
  @vehicles.first_where(vehicle => vehicle.id == id) else panic("the vehicle is on this lane")
}

// Adds a vehicle at the back. It keeps its head start from the last lane, or it would lose part of
// a second at every junction.
pub fn Lane.enter(edit self, id: VehicleId, stop_seconds: Size = 0, head_start: HeadStart = 0) {
  claim @order() == (old self).order() + [id]
  claim @has_one_ready() == (old self).has_one_ready()

  blame: Cause = if id is :cart(_) { :following_cart } else { :queueing }
  @vehicles.push(Vehicle { id, stop_seconds, head_start, blame })
}

// Removes the front vehicle, if it has reached the end and finished its stop.
pub fn Lane.leave(edit self) -> Vehicle? {
  claim (old self).order() == if result is some(gone) { [gone.id] + @order() } else { @order() }
  claim @departures == old @departures + if result is none { 0 } else { 1 }

  // No vehicle leaves early, and none is kept back.
  claim (result is not none) == (old self).has_one_ready()
  claim not @has_one_ready()

  front = try @vehicles.first()
  if front.position < @length or front.stop_seconds > 0 { return none }
  @departures += 1
  @vehicles.remove(0)
}

// On a long lane, the next vehicle has a whole gap to drive once a stop is free. A shorter lane
// makes it wait for as long as the rest of that gap would take at this speed.
pub fn Lane.keep_gap_behind(edit self, gone: VehicleId, speed: KmPerHour) {
  @gap_seconds_left = max(0, (@gap * @speed).ceil_div(speed) - (@length * @speed).ceil_div(speed))
  if gone is :truck(number) { @last_truck_from_stop = number }
}

// On a very short circuit, a truck may be back before its own gap has passed. It doesn't wait.
fn Lane.is_waiting_out_gap(self) -> Bool {
  @gap_seconds_left > 0
    and @vehicles.any(vehicle => vehicle.id is :truck(number) and @last_truck_from_stop != number)
}

// Passes one second, given what slows each vehicle, and sets their outcomes.
pub fn Lane.advance(edit self, slowdowns: [Slowdown?]) {
  require slowdowns.size == @vehicles.size
  claim every at in 0..@vehicles.size {
    is_true_outcome((old @vehicles)[at], @vehicles[at], @length)
  }

  // Each second at the end, and no other, uses up a second of the vehicle's stop.
  claim every at in 0..@vehicles.size {
    was = (old @vehicles)[at]
    @vehicles[at].stop_seconds
      == if was.position >= @length { max(0, was.stop_seconds - 1) } else { was.stop_seconds }
  }

  // **One cause.** A vehicle that's held up takes the blame of the one ahead, and one that waits
  // for a stop to clear is queueing. Any other only loses a second to its own slowdown.
  claim every at in 0..@vehicles.size {
    was = (old @vehicles)[at]
    is_held = at > 0 and was.position + 1 + @gap > @vehicles[at - 1].position
    if @vehicles[at].outcome is some(:lost(cause)) {
      if at == 0 and (old self).is_waiting_out_gap() {
        cause == :queueing
      } else {
        cause == if is_held { @vehicles[at - 1].blame } else { slowdowns[at]?.cause }
      }
    }
  }

  // One that has just been delayed passes that cause on, and one that's loading passes on queueing.
  claim every vehicle in @vehicles {
    match vehicle.outcome {
      some(:lost(cause)) => vehicle.blame == cause
      some(:planned_stop) => vehicle.blame == :queueing
      else => true
    }
  }

  // A truck that takes dust for an obstacle never drives into it.
  claim every at in 0..@vehicles.size {
    if slowdowns[at]?.speed == 0 { @vehicles[at].position == (old @vehicles)[at].position }
  }

  is_waiting_out_gap = @is_waiting_out_gap()
  for at in 0..@vehicles.size {
    var vehicle = @vehicles[at]
    if vehicle.position >= @length {
      vehicle.stand()
    } else if at == 0 and is_waiting_out_gap {
      vehicle.lose(:queueing)
      vehicle.is_in_stop_queue = true
    } else if at > 0 and @vehicles[at - 1].position - vehicle.position <= @gap {
      vehicle.lose(@vehicles[at - 1].blame)
    } else {
      vehicle.drive(@speed, @length, slowdowns[at])
    }

    @vehicles[at] = vehicle
  }

  if @gap_seconds_left > 0 { @gap_seconds_left -= 1 }
}

// A second counts as lost exactly when the vehicle had road ahead of it and didn't take a step.
spec fn is_true_outcome(before: Vehicle, after: Vehicle, length: Int) -> Bool {
  match after.outcome {
    some(:drove(_)) => before.position < length and after.position == before.position + 1
    some(:lost(_)) => before.position < length and after.position == before.position
    some(:planned_stop) => before.position >= length and after.position == before.position
    none => false
  }
}

fn Vehicle.stand(edit self) {
  if @stop_seconds > 0 { @stop_seconds -= 1 }
  @blame = :queueing
  @outcome = :planned_stop
  @is_in_stop_queue = true
}

fn Vehicle.lose(edit self, cause: Cause) {
  @blame = cause
  @outcome = :lost(cause)
}

fn Vehicle.drive(edit self, full_speed: KmPerHour, length: Steps, slowdown: Slowdown?) {
  // Once a cart is free to move, it's the obstacle, and not whatever it was waiting for.
  if @id is :cart(_) { @blame = slowdown?.cause else :following_cart }

  speed = min(slowdown?.speed else full_speed, full_speed)
  @creep += speed + speed * @head_start / micros_per_second
  @head_start = 0
  if slowdown is some(slow) and @creep < full_speed {
    @lose(slow.cause)
    return
  }

  @creep -= full_speed
  @position += 1
  @outcome = :drove(speed)

  // Rounding up means that none is lost if the speed stays the same.
  if @position == length {
    @head_start = (@creep * micros_per_second).ceil_div(speed)
    @creep = 0
  }
}
