// Drives every vehicle by the rules in README.md and NOTES.md, and says which cause each lost
// second goes to. It shares no code with the library. From the reports it takes only the carts'
// choice of road, the order of those that set off together, and the water that their spray has
// left.

import /src/lane { VehicleId }
import /src/losses { Cause, Losses }
import /src/plan { Plan, Stretch }
import /src/report { Report }
import ./cart_log { stretch_of }
import ./plain_air { PlainAir, spot_along }
import ./plain_plan { driving_seconds, metres_of, weather_in, whole }
import ./plain_water { PlainWater }

// A part of a second, as the distance that a speed covers in it.
data Spare { creep: Int = 0, speed: Int = 1 }

data Mover {
  id: VehicleId,
  steps: Int = 0,
  stop_seconds: Int = 0,
  creep: Int = 0,
  // The time that it brought from the last lane, and that was left after its latest step.
  brought: Spare,
  left_over: Spare = Spare {},
  // What a vehicle that it holds up is charged to.
  passes_on: Cause,
  // The km/h at which it took a step in this second, if it did.
  stepped_at: Int? = none,
  // Whether the next one has to leave it a gap, even once it's gone.
  keeps_gap: Bool = false,
}

// Something that may hold a vehicle to a lower speed.
data Limit { speed: Int, cause: Cause }

// The first second in which a lane's queue may move up, and the truck that it's leaving a gap for.
data Gate { opens_at: Int = 0, truck: Size? = none }

pub type PlainTraffic {
  plan: Plan,
  air: PlainAir = PlainAir.new(),
  lengths: List<Int>,
  lanes: List<List<Mover>>,
  gates: List<Gate>,
  legs_done: List<Int>,
  lost_by_truck: List<Losses>,
  lost_by_stretch: List<Losses>,
}

pub fn PlainTraffic.new(plan: Plan) -> PlainTraffic {
  var traffic = PlainTraffic {
    plan,
    lengths: driving_seconds(plan),
    lanes: plan.stretches.map(_ => List<Mover>()),
    gates: plan.stretches.map(_ => Gate {}),
    legs_done: plan.trucks.map(_ => 0),
    lost_by_truck: plan.trucks.map(_ => Losses {}),
    lost_by_stretch: plan.stretches.map(_ => Losses {}),
  }

  for number in 0..plan.trucks.size { traffic.send_truck(number, Spare {}) }
  traffic
}

// Passes the second between two reports. The water has had that second's weather, but no spray yet.
pub fn PlainTraffic.check(edit self, water: PlainWater, before: Report, after: Report) {
  @air.blow(weather_in(@plan, before.seconds))
  for at in 0..@lanes.size {
    for place in 0..@lanes[at].size { @move(at, place, water.depth(at), before.seconds) }
  }

  for at in 0..@lanes.size { @raise_dust(at, water.depth(at)) }
  for at in 0..@lanes.size { @hand_on(at, after) }
  for id in after.stretches.flat_map(stretch => stretch.traffic) {
    if id is :cart(number) and stretch_of(before.carts[number].place) is none {
      @send_cart(number, Spare {}, after)
    }
  }

  for number, cart in after.carts {
    if stretch_of(cart.place) is some(at) {
      expect @lanes[at].count(mover => mover.id == :cart(number)) == 1
    }
  }

  for at, stretch in after.stretches {
    expect stretch.traffic == @lanes[at].map(mover => mover.id)
    expect stretch.lost == @lost_by_stretch[at]
  }

  for number, truck in after.trucks {
    expect truck.lost == @lost_by_truck[number]
    legs = @plan.circuits[@plan.trucks[number].circuit].legs
    expect truck.laps == @legs_done[number] / legs.size
  }
}

fn steps_in(metres: F64, stretch: Stretch) -> Int {
  max(1, whole(metres.round() * 18.0 / F64(stretch.speed * 5)))
}

fn PlainTraffic.metres(self, at: Size, steps: Int) -> F64 {
  metres_of(@plan, @plan.stretches[at]) * F64(steps) / F64(@lengths[at])
}

fn PlainTraffic.move(edit self, at: Size, place: Size, depth: Int, second: Int) {
  stretch = @plan.stretches[at]
  gap = steps_in(F64(@plan.driving.gap), stretch)
  gate = @gates[at]
  has_other_truck = @lanes[at].any(other => other.id is :truck(number) and gate.truck != number)
  var mover = Mover { ..@lanes[at][place], stepped_at: none }, delay: Cause? = none
  if mover.steps == @lengths[at] {
    mover.stop_seconds -= 1
    mover.passes_on = :queueing
    mover.keeps_gap = true
  } else if place == 0 and second < gate.opens_at and has_other_truck {
    delay = :queueing
    mover.keeps_gap = true
  } else if place > 0 and mover.steps + 1 + gap > @lanes[at][place - 1].steps {
    delay = @lanes[at][place - 1].passes_on
  } else {
    limit = @tightest_limit(at, mover, depth)
    if mover.id is :cart(_) {
      mover.passes_on = if limit.speed < stretch.speed { limit.cause } else { :following_cart }
    }

    if not mover.step(min(limit.speed, stretch.speed), stretch.speed) { delay = limit.cause }
  }

  if delay is some(cause) {
    mover.passes_on = cause
    if mover.id is :truck(number) {
      add_second(edit @lost_by_truck[number], cause)
      add_second(edit @lost_by_stretch[at], cause)
    }
  }

  @lanes[at][place] = mover
}

// Returns whether a second at this speed completes a step.
fn Mover.step(edit self, speed: Int, full_speed: Int) -> Bool {
  @creep += speed + speed * @brought.creep / @brought.speed
  @brought = Spare {}
  if @creep < full_speed { return false }
  @creep -= full_speed
  @steps += 1
  @stepped_at = speed
  @left_over = Spare { creep: @creep, speed }
  true
}

fn add_second(edit lost: Losses, cause: Cause) {
  match cause {
    :dust => lost.dust += 1
    :slippery_ground => lost.slippery_ground += 1
    :following_cart => lost.following_cart += 1
    :queueing => lost.queueing += 1
  }
}

// The ground is the cause only if it's strictly the slower.
fn PlainTraffic.tightest_limit(self, at: Size, mover: Mover, depth: Int) -> Limit {
  stretch = @plan.stretches[at]
  own = match mover.id {
    :cart(number) => Limit { speed: @plan.carts[number].speed, cause: :following_cart }
    :truck(_) => Limit { speed: @speed_in_dust(at, mover), cause: :dust }
  }

  ramp = stretch.ramp else return own
  speed = @eased(stretch, depth, ramp.slippery_above, ramp.crawl_at)
  if speed < own.speed { Limit { speed, cause: :slippery_ground } } else { own }
}

fn PlainTraffic.speed_in_dust(self, at: Size, mover: Mover) -> Int {
  (stretch, driving) = (@plan.stretches[at], @plan.driving)
  level = whole(@air.level_at(spot_along(@plan, stretch, @metres(at, mover.steps) + 30.0)).floor())
  if level >= driving.blind_at { return 0 }
  @eased(stretch, level, driving.hazy_above, driving.blind_at)
}

// Returns the speed, which falls evenly to a crawl as `amount` goes from `low` to `high`.
fn PlainTraffic.eased(self, stretch: Stretch, amount: Int, low: Int, high: Int) -> Int {
  most_lost = max(0, stretch.speed - @plan.driving.crawl_speed)
  stretch.speed - most_lost * (amount.clamp(low, high) - low) / (high - low)
}

fn PlainTraffic.raise_dust(edit self, at: Size, depth: Int) {
  stretch = @plan.stretches[at]
  if depth >= stretch.damp_at { return }
  dryness = F64(stretch.damp_at - depth) / F64(stretch.damp_at)
  for mover in @lanes[at] {
    speed = mover.stepped_at else continue
    behind = spot_along(@plan, stretch, @metres(at, mover.steps - 1))
    mass = 2.25 * @metres(at, 1) * F64(speed) * F64(stretch.silt) * dryness
    @air.raise(behind, mass)
  }
}

fn PlainTraffic.hand_on(edit self, at: Size, after: Report) {
  front = @lanes[at].first() else return
  if front.steps < @lengths[at] or front.stop_seconds > 0 { return }
  _ = @lanes[at].remove(0)
  if front.keeps_gap {
    @gates[at].opens_at = after.seconds + @seconds_for_rest_of_gap(at, after.stretches[at].water)
    if front.id is :truck(number) { @gates[at].truck = number }
  }

  match front.id {
    :truck(number) => {
      @legs_done[number] += 1
      @send_truck(number, front.left_over)
    }
    :cart(number) => @send_cart(number, front.left_over, after)
  }
}

// Returns how long a truck would take over the part of the gap that doesn't fit on the lane.
fn PlainTraffic.seconds_for_rest_of_gap(self, at: Size, depth: Int) -> Int {
  stretch = @plan.stretches[at]
  ramp_speed = stretch.ramp.map(ramp => @eased(stretch, depth, ramp.slippery_above, ramp.crawl_at))
  gap = steps_in(F64(@plan.driving.gap), stretch)
  var truck = Mover { id: :truck(0), brought: Spare {}, passes_on: :queueing }, seconds = 0
  while truck.steps < gap {
    if truck.steps >= @lengths[at] { seconds += 1 }
    _ = truck.step(ramp_speed else stretch.speed, stretch.speed)
  }

  seconds
}

fn PlainTraffic.send_truck(edit self, number: Size, brought: Spare) {
  truck = @plan.trucks[number]
  legs = @plan.circuits[truck.circuit].legs
  leg = legs[(truck.first_leg + @legs_done[number]) % legs.size]
  @lanes[leg.stretch].push(Mover {
    id: :truck(number),
    stop_seconds: leg.stop_seconds,
    brought,
    passes_on: :queueing,
  })
}

fn PlainTraffic.send_cart(edit self, number: Size, brought: Spare, after: Report) {
  at = stretch_of(after.carts[number].place) else return
  @lanes[at].push(Mover { id: :cart(number), brought, passes_on: :following_cart })
}
