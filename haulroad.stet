// Dries and waters a mine's haul roads as driverless trucks pass, and counts the time that the
// trucks lose.

import ./src/air { Air, level_of }
import ./src/driving { truck_slowdown }
import ./src/hauler { Hauler }
import ./src/plan { Driving, Plan }
import ./src/report { LostMinutes, Report, TruckReport }
import ./src/road { Road }
import ./src/validation { BadPlan, validate }
import ./src/weather { Weather }

// A mine at work, which runs a second at a time.
pub type Mine {
  driving: Driving,
  seconds: Int = 0,
  roads: List<Road>,
  haulers: List<Hauler>,
  air: Air = Air.new(),
}

// Sets up the mine as it is at the start of a shift.
export fn Mine.new(plan: Plan) -> Mine fails BadPlan {
  validate(plan)
  var mine = Mine {
    driving: plan.driving,
    roads: List.filled_by(plan.stretches.size, index => Road.new(plan, index)),
    haulers: plan.trucks.map(truck => Hauler.new(truck, plan.circuits)),
  }

  for number in 0..plan.trucks.size { mine.begin_leg(number, 0) }
  mine
}

// Runs the mine on through a spell of steady weather.
export fn Mine.run(edit self, weather: Weather, seconds: u32) {
  for _ in 0..seconds { @tick(weather) }
}

fn Mine.tick(edit self, weather: Weather) {
  @air.blow(weather)
  for edit road in @roads { road.surface.expose(weather) }
  @drive()
  for road in @roads { road.raise_dust(edit @air) }
  @count_second()

  // This waits until every lane has moved, so that nothing moves on two of them in one second.
  @cross_junctions()
}

fn Mine.drive(edit self) {
  for edit road in @roads {
    slowdowns = road.lane.vehicles.map(vehicle => {
      dust = level_of(road.wisps_ahead(vehicle.position, @air))
      truck_slowdown(@driving, road.stretch, road.surface.depth(), dust)
    })

    road.lane.advance(slowdowns)
  }
}

fn Mine.count_second(edit self) {
  for number, edit hauler in @haulers {
    edit road = @roads[hauler.leg().stretch]
    outcome = road.lane.vehicle(:truck(number)).outcome else panic("every lane has advanced")
    hauler.spend(outcome)
    if outcome is :lost(cause) { road.lost.charge(cause) }
  }

  @seconds += 1
}

fn Mine.cross_junctions(edit self) {
  for at in 0..@roads.size {
    vehicle = @roads[at].lane.leave() else continue
    if vehicle.id is :truck(number) {
      @haulers[number].finish_leg()
      @begin_leg(number, vehicle.creep)
    }
  }
}

fn Mine.begin_leg(edit self, number: Size, creep: Size) {
  leg = @haulers[number].leg()
  @roads[leg.stretch].lane.enter(:truck(number), leg.stop_seconds, creep)
}

// Returns the totals so far, and how things stand now.
export fn Mine.report(self) -> Report {
  Report {
    seconds: @seconds,
    lost_minutes: LostMinutes.of(@haulers.map(hauler => hauler.lost)),
    trucks: List.filled_by(@haulers.size, number => @truck_report(number)),
    stretches: @roads.map(road => road.report()),
  }
}

fn Mine.truck_report(self, number: Size) -> TruckReport {
  hauler = @haulers[number]
  stretch = hauler.leg().stretch
  road = @roads[stretch]
  TruckReport {
    working_seconds: hauler.working_seconds,
    lost: hauler.lost,
    laps: hauler.laps(),
    stretch,
    metres_along: road.metres(road.lane.vehicle(:truck(number)).position),
  }
}
