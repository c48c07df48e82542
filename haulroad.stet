// Dries and waters a mine's haul roads as driverless trucks pass, and counts the time that the
// trucks lose.

part src/bidding, src/fetching, src/rules, src/splitting, src/watering

import ./src/activity { Activity, share_dust_risk }
import ./src/air { Air, level_of }
import ./src/dispatch/passes { Pass, passes_of }
import ./src/dispatch/prospects { StretchProspect, joined }
import ./src/dispatch/trips { Benefit, Payload, best_trip }
import ./src/dispatch/water_drives { benefit_of_fetching }
import ./src/driving { cart_slowdown, share_lost_to_dust, speed_on_ground, truck_slowdown }
import ./src/hauler { Hauler }
import ./src/lane { HeadStart, Lane, Slowdown }
import ./src/losses { Cause }
import ./src/offer { Caller, Offer, offer_from, unlimited_offer }
import ./src/outlook { Outlook }
import ./src/plan { Cart, Driving, Leg, Plan }
import ./src/report { CartReport, LostMinutes, Report, SupplyReport, TruckReport }
import ./src/road { Road }
import ./src/routes { Routes, Way, Ways }
import ./src/layout/sections { Section }
import ./src/standpipe { Standpipe, find_standpipe, standpipe_of }
import ./src/tank { share_of }
import ./src/tanker { Job, Tanker }
import ./src/validation { BadPlan, validated_layout }
import ./src/weather { Sky, are_in_order }

// A mine at work, which runs a second at a time.
pub type Mine {
  driving: Driving,
  sky: Sky,
  routes: Routes,
  sections: List<Section>,
  standpipes: List<Standpipe>,
  // The standpipe that each of the plan's supplies feeds.
  supplied: List<Size>,
  seconds: Int = 0,
  roads: List<Road>,
  haulers: List<Hauler>,
  tankers: List<Tanker>,
  air: Air = Air.new(),
}
  claim are_in_order(@sky.changes)
  // **One cause.** Each second of each truck is counted once, as work or as one kind of loss.
  claim every hauler in @haulers { hauler.seconds_counted() == @seconds }
  // Standing at a lane's end counts as work, so it has to be a stop that the plan gives.
  claim has_only_planned_stops(@haulers, @roads)
  // For each cause, the stretches' losses come to the same as the trucks'.
  claim every cause: Cause {
    @roads.sum(road => road.lost.charged_to(cause))
      == @haulers.sum(hauler => hauler.lost.charged_to(cause))
  }
  // **No more than it carries.** All the spray on the roads came out of the carts' tanks.
  claim @roads.sum(road => road.surface.sprayed) == @tankers.sum(tanker => tanker.tank.sprayed)
  // **No water from nowhere.** All that carts have loaded since the start was drawn at a standpipe.
  claim @tankers.sum(
    tanker => tanker.tank.loaded - (tanker.cart.load else tanker.cart.capacity) * 1000
  ) == @standpipes.sum(standpipe => standpipe.drawn)
  // **Ramp limit.** Only the weather can wet a ramp past its limit. The two methods that this
  // leaves out each claim how much the weather may add.
  claim every method except [run, pass_weather] { is_watered_within_limits(old @roads, @roads) }
  // **Order.** Each truck is on one lane, once, and it's the lane that its circuit gives.
  claim every hauler in @haulers { hauler.stretch() < @roads.size }
  claim are_on_their_lanes(@haulers, @roads)
  // **Order.** Vehicles leave a lane in the order that they joined it, and a truck leaves one
  // exactly when it finishes a leg. So none can drop out and join again further back.
  claim every method { keeps_order(old @roads, @roads) }
  claim every method {
    leaves_by_finishing(old @haulers, old @roads, @haulers, @roads)
  }
  // Time passes in just one step of a second, and tanks fill in just one.
  claim every method except [run, work, count_second] { @seconds == old @seconds }
  claim every method except [run, work, fill_carts] { is_filled_within(old @tankers, @tankers, 0) }
  claim every method except [run, work, fill_carts] {
    is_supplied_for(old @standpipes, @standpipes, 0)
  }
  // **Overspray.** Spray only lands in `spray_step`, which claims where.
  claim every method except [run, work, work_carts, spray_step] {
    has_no_new_spray(old @roads, @roads)
  }
  // What was taken from the plan never changes.
  claim every method { has_same_layout(old @roads, @roads) }
  claim every method { @driving == old @driving and identical(@sky, old @sky) }
  claim every method { @supplied == old @supplied }
  claim every method { has_same_carts(old @tankers, @tankers) }
  claim every method { has_same_circuits(old @haulers, @haulers) }

// Sets up the mine as it is at the start of a shift.
export fn Mine.new(plan: Plan) -> Mine fails BadPlan {
  claim if succeeds {
    result.roads.size == plan.stretches.size and every at, stretch in plan.stretches {
      result.roads[at].is_as_planned(plan, stretch)
        and result.roads[at].surface.millilitres == stretch.water * result.roads[at].surface.area
    }
  }

  claim if succeeds { result.tankers.map(tanker => tanker.cart) == plan.carts }
  claim if succeeds {
    result.standpipes.map(standpipe => standpipe.junction) == plan.standpipes
  }

  claim if succeeds {
    result.supplied.size == plan.supplies.size and every index, supply in plan.supplies {
      standpipe = result.standpipes[result.supplied[index]]
      plan.standpipes.find(supply.junction) == result.supplied[index]
        and standpipe.junction == supply.junction
        and standpipe.store is some(store)
        and store.supply == supply
        and store.seconds == 0
    }
  }

  claim if succeeds {
    result.haulers.size == plan.trucks.size and every number, truck in plan.trucks {
      hauler = result.haulers[number]
      hauler.legs == plan.circuits[truck.circuit].legs
        and hauler.first_leg == truck.first_leg
        and hauler.legs_done == 0
    }
  }

  claim if succeeds {
    result.driving == plan.driving
      and identical(result.sky.first, plan.weather)
      and identical(result.sky.changes, plan.weather_changes)
  }

  layout = validated_layout(plan)
  haulers = plan.trucks.map(truck => Hauler.new(truck, plan.circuits))
  var roads = List.filled_by(plan.stretches.size, at => Road.new(plan, at, layout.stretches[at]))
  for number, hauler in haulers {
    invariant are_on_their_lanes(haulers[..number], roads)

    begin_leg(edit roads, number, hauler.leg(), 0)
  }

  Mine {
    driving: plan.driving,
    sky: Sky { first: plan.weather, changes: plan.weather_changes },
    routes: layout.routes,
    sections: layout.sections,
    standpipes: List.filled_by(plan.standpipes.size, index => Standpipe.new(plan, index)),
    supplied: plan.supplies.map(supply => standpipe_of(plan, supply)),
    roads,
    haulers,
    tankers: plan.carts.map(cart => Tanker.new(cart)),
  }
}

// Runs the mine on from where it had got to.
export fn Mine.run(edit self, seconds: u32) {
  claim @seconds == old @seconds + seconds
  claim @haulers.size == old @haulers.size and @tankers.size == old @tankers.size

  // **Ramp limit.** Whatever a ramp gains beyond its limit fell as rain during this call.
  claim is_only_over_by_rain(old @roads, @roads, @sky.rainfall(old @seconds, @seconds))

  // So with no rain, a ramp ends within its limit or no wetter than it began.
  claim if every second in old @seconds..@seconds { @sky.in_force(second).rain == 0 } {
    is_watered_within_limits(old @roads, @roads)
  }

  // **No more than it carries.** No cart takes on water faster than the plan says that it can.
  claim is_filled_within(old @tankers, @tankers, seconds)

  // **No water from nowhere.** A store gets this call's inflow, and gives no more than its rate.
  claim is_supplied_for(old @standpipes, @standpipes, seconds)

  // **Same answer.** Each second depends on nothing but the mine as the last one left it.
  claim identical(self, (old self).after(seconds))

  for passed in 0..seconds {
    // Without this, the proof depends on a long search.
    invariant @seconds == old @seconds + passed
    invariant identical(self, (old self).after(passed))
    invariant is_filled_within(old @tankers, @tankers, passed)
    invariant is_supplied_for(old @standpipes, @standpipes, passed)
    invariant keeps_order(old @roads, @roads)
    invariant leaves_by_finishing(old @haulers, old @roads, @haulers, @roads)
    invariant is_only_over_by_rain(old @roads, @roads, @sky.rainfall(old @seconds, @seconds))

    @pass_weather()
    @work()
  }
}

fn Mine.pass_weather(edit self) {
  // This step is let off the ramp limit, so no cart may spray in it.
  claim identical(@tankers, old @tankers)
  claim every at, road in @roads {
    road.surface.fine_water()
      <= (old @roads)[at].surface.fine_water()
        + @sky.in_force(@seconds).net_rain() * road.surface.area
  }

  weather = @sky.weather_at(@seconds)
  @air.blow(weather)
  for edit road in @roads { road.surface.expose(weather) }
}

fn Mine.work(edit self) {
  claim @seconds == old @seconds + 1
  claim is_filled_within(old @tankers, @tankers, 1)
  claim is_supplied_for(old @standpipes, @standpipes, 1)

  // **One cause.** No truck is left standing after its stop, where the wait would count as work.
  claim has_none_ready(@roads)

  @drive()
  for road in @roads { road.raise_dust(edit @air) }
  @work_carts()
  @fill_carts()
  @count_second()

  // This waits until every lane has moved, so that nothing moves on two of them in one second.
  @cross_junctions()
  @dispatch_carts()
  @join_queues()
}

// Moves every vehicle, and notes each road's activity for the forecasts.
fn Mine.drive(edit self) {
  var latest = List.filled(@roads.size, Activity {})
  for at in 0..@roads.size {
    slowdowns = @slowdowns_on(@roads[at], edit latest)
    edit lane = @roads[at].lane
    lane.advance(slowdowns)
    latest[at].traffic = F64(
      lane.vehicles.count(vehicle => vehicle.id is :truck(_) and vehicle.outcome is some(:drove(_)))
    )
  }

  for section in @sections { section.spread_risk(edit latest) }
  for at, edit road in @roads { road.activity.blend(latest[at], @seconds) }
}

// Returns what slows each vehicle on a road, and adds the dust that its trucks see to `latest`.
fn Mine.slowdowns_on(self, road: Road, edit latest: [Activity]) -> List<Slowdown?> {
  road.lane.vehicles.map(vehicle => match vehicle.id {
    :cart(number) =>
      cart_slowdown(@driving, road.stretch, road.surface.depth(), @tankers[number].cart)
    :truck(_) => {
      wisps = road.wisps_ahead(vehicle.position, @air)

      // Dust costs nothing to a truck that's loading or tipping, or waiting its turn to.
      if vehicle.outcome is not some(:planned_stop | :lost(:queueing)) {
        share_dust_risk(
          edit latest,
          wisps,
          level => share_lost_to_dust(@driving, road.stretch, level),
        )
      }

      truck_slowdown(@driving, road.stretch, road.surface.depth(), level_of(wisps))
    }
  })
}

fn Mine.count_second(edit self) {
  claim @seconds == old @seconds + 1

  // **One cause.** Each truck is charged for just what happened to it on its lane.
  claim every number, hauler in @haulers {
    is_charged(number, (old @haulers)[number], hauler, (old @roads)[hauler.stretch()].lane)
  }

  for number, edit hauler in @haulers {
    edit road = @roads[hauler.leg().stretch]
    outcome = road.lane.vehicle(:truck(number)).outcome else panic("every lane has advanced")
    hauler.spend(outcome)
    if outcome is :lost(cause) { road.lost.charge(cause) }
  }

  @seconds += 1
}

fn Mine.cross_junctions(edit self) {
  claim has_none_ready(@roads)

  for at in 0..@roads.size {
    invariant every done in 0..at { not @roads[done].lane.has_one_ready() }
    invariant keeps_order(old @roads, @roads)
    invariant leaves_by_finishing(old @haulers, old @roads, @haulers, @roads)

    @hand_on(at)
  }
}

// Moves a road's front vehicle to its next one, if it's ready to go.
fn Mine.hand_on(edit self, at: Size) {
  vehicle = @roads[at].lane.leave() else return
  if vehicle.is_in_stop_queue {
    edit road = @roads[at]
    speed = speed_on_ground(@driving, road.stretch, road.surface.depth())
    road.lane.keep_gap_behind(vehicle.id, speed)
  }

  match vehicle.id {
    :truck(number) => {
      @haulers[number].finish_leg()
      begin_leg(edit @roads, number, @haulers[number].leg(), vehicle.head_start)
    }
    :cart(number) => {
      @tankers[number].finish_pass(@roads[at].stretch.to)
      @begin_pass(number, vehicle.head_start)
    }
  }
}

// This isn't a method, since a mine isn't whole while a truck is between two lanes.
fn begin_leg(edit roads: [Road], number: Size, leg: Leg, head_start: HeadStart) {
  roads[leg.stretch].lane.enter(:truck(number), leg.stop_seconds, head_start)
}

// Returns the totals so far, and how things stand now.
export fn Mine.report(self) -> Report {
  // No vehicle is left out, and each is reported as it is.
  claim result.seconds == @seconds
  claim result.trucks.map(truck => truck.lost) == @haulers.map(hauler => hauler.lost)
  claim result.stretches.map(stretch => stretch.lost) == @roads.map(road => road.lost)
  claim result.carts.map(cart => cart.sprayed) == @tankers.map(tanker => Int(tanker.tank.sprayed))

  // **Order.** Each truck is listed once, on the stretch that it's said to be on.
  claim result.stretches.size == @roads.size and every at, stretch in result.stretches {
    stretch.traffic == @roads[at].lane.order() and every number, truck in result.trucks {
      stretch.traffic.count_of(:truck(number)) == if truck.stretch == at { 1 } else { 0 }
    }
  }

  // **Ramp limit.** A reported depth is that of the water on the stretch, rounded up.
  claim result.stretches.size == @roads.size and every at, stretch in result.stretches {
    surface = @roads[at].surface
    (stretch.water - 1) * surface.area < surface.millilitres <= stretch.water * surface.area
      and stretch.sprayed == surface.sprayed
  }

  // **One cause.**
  claim every truck in result.trucks {
    truck.working_seconds + truck.lost.charged_in_all() == result.seconds
  }

  claim every cause: Cause {
    identical(
      result.lost_minutes.charged_to(cause),
      F64(@haulers.sum(hauler => hauler.lost.charged_to(cause))) / 60.0,
    )
  }

  // **No more than it carries.**
  claim every cart in result.carts {
    cart.carrying >= 0 and cart.sprayed == cart.loaded - cart.carrying
  }

  claim every number, cart in result.carts {
    cart.loaded == @tankers[number].tank.loaded
      and cart.carrying <= @tankers[number].cart.capacity * 1000
  }

  // **No water from nowhere.**
  claim result.standpipes.map(standpipe => standpipe.drawn)
    == @standpipes.map(standpipe => Int(standpipe.drawn))
  claim result.supplies.size == @supplied.size and every index, reported in result.supplies {
    at = @supplied[index]
    @standpipes[at].store is some(store)
      and 0 <= reported.level <= store.supply.capacity * 1000
      and reported.inflow == store.inflow
      and reported.spilled == store.spilled
      and (store.supply.level else store.supply.capacity) * 1000 + reported.inflow
        == reported.level + reported.spilled + result.standpipes[at].drawn
  }

  Report {
    seconds: @seconds,
    lost_minutes: LostMinutes.of(@haulers.map(hauler => hauler.lost)),
    trucks: List.filled_by(@haulers.size, number => @truck_report(number)),
    stretches: @roads.map(road => road.report()),
    carts: List.filled_by(@tankers.size, number => @cart_report(number)),
    standpipes: @standpipes.map(standpipe => standpipe.report()),
    supplies: @supplied.map(at => @supply_report(at)),
  }
}

fn Mine.cart_report(self, number: Size) -> CartReport {
  @tankers[number].report(@standpipes.any(standpipe => standpipe.is_waiting(number)))
}

fn Mine.supply_report(self, standpipe: Size) -> SupplyReport {
  store = @standpipes[standpipe].store else panic("each supply's standpipe has its store")
  store.report()
}

fn Mine.truck_report(self, number: Size) -> TruckReport {
  hauler = @haulers[number]
  stretch = hauler.leg().stretch
  road = @roads[stretch]
  TruckReport {
    working_seconds: hauler.working_seconds,
    lost: hauler.lost,
    laps: hauler.laps(),
    stretch,
    metres_along: road.metres(road.lane.vehicle(:truck(number)).position),
  }
}
