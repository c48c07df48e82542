// Runs random pits a second at a time, and checks the rules against the plan and the reports alone.

import random
import /haulroad { Mine }
import /src/plan { Cart, Circuit, Driving, Junction, Leg, Plan, Stretch, Supply, Truck }
import /src/report { LostMinutes, Report }
import /src/units { SecondsPerKilolitre }
import /src/weather { Weather, WeatherChange }
import ./cart_log { CartLog }
import ./pits { oversprayed_pit, random_pit, scarce_pit, serviced_pit, varied_pit }
import ./plain_plan { driving_seconds, metres_of, opposite_of }
import ./plain_supplies { PlainSupplies }
import ./plain_traffic { PlainTraffic }
import ./plain_water { PlainWater }
import ./shifts { report_after }

const short_run: u32 = 600

fn check_tanks(plan: Plan, before: Report, after: Report) {
  for number, cart in after.carts {
    was = before.carts[number]
    sprayed = cart.sprayed - was.sprayed
    expect 0 <= sprayed <= was.carrying and cart.carrying <= plan.carts[number].capacity * 1000
    expect sprayed == 0 or was.place is :spraying(_)
    expect cart.loaded == was.loaded
      or (was.place is :filling(junction) and plan.standpipes.has(junction))
  }
}

// Whatever a cart loads was drawn at the first entry for the standpipe where it was filling.
fn check_draws(plan: Plan, before: Report, after: Report) {
  var drawn = before.standpipes.map(standpipe => standpipe.drawn)
  for number, was in before.carts {
    if was.place is :filling(junction) and plan.standpipes.find(junction) is some(at) {
      drawn[at] += after.carts[number].loaded - was.loaded
    }
  }

  expect after.standpipes.map(standpipe => standpipe.drawn) == drawn
}

fn check_order(before: Report, after: Report) {
  var trucks_seen = 0
  for at, stretch in after.stretches {
    was = before.stretches[at].traffic
    stayed = was.filter(id => stretch.traffic.has(id))
    expect was.last_items(stayed.size) == stayed and stretch.traffic[..stayed.size] == stayed

    trucks = stretch.traffic.filter_map(id => if id is :truck(number) {
      after.trucks[number]
    } else {
      none
    })

    expect trucks.all(truck => truck.stretch == at)
    for behind in 1..trucks.size {
      expect trucks[behind].metres_along <= trucks[behind - 1].metres_along
    }

    trucks_seen += trucks.size
  }

  expect trucks_seen == after.trucks.size
}

// Returns the stretch and the metres along it that a truck would reach in this time, unhindered.
fn unhindered_place(plan: Plan, lengths: [Int], truck: Truck, seconds: Int) -> (Size, F64) {
  legs = plan.circuits[truck.circuit].legs
  var left = F64(seconds), at = truck.first_leg
  loop {
    leg = legs[at % legs.size]
    stretch = plan.stretches[leg.stretch]
    metres = metres_of(plan, stretch)
    drive = F64(lengths[leg.stretch])
    if left < drive + F64(leg.stop_seconds) {
      return (leg.stretch, metres * min(left, drive) / drive)
    }

    left -= drive + F64(leg.stop_seconds)
    at += 1
  }
}

// A truck is behind an unhindered one by exactly the seconds that it's been charged.
fn check_losses(plan: Plan, lengths: [Int], report: Report) {
  for number, truck in report.trucks {
    place =
      unhindered_place(plan, lengths, plan.trucks[number], report.seconds - truck.lost.total())
    expect (truck.stretch, truck.metres_along) == place
  }

  lost = report.stretches.map(stretch => stretch.lost)
  minutes = report.lost_minutes
  expect minutes.dust == F64(lost.sum(here => here.dust)) / 60.0
  expect minutes.slippery_ground == F64(lost.sum(here => here.slippery_ground)) / 60.0
  expect minutes.following_cart == F64(lost.sum(here => here.following_cart)) / 60.0
  expect minutes.queueing == F64(lost.sum(here => here.queueing)) / 60.0
}

fn run_checked(plan: Plan, seconds: u32 = short_run) -> Report {
  var mine = Mine.new(plan)
  var before = mine.report(), water = PlainWater.new(plan), traffic = PlainTraffic.new(plan)
  var logs = List.filled_by(plan.carts.size, number => CartLog.new(plan, number, before))
  var supplies = PlainSupplies.new(plan)
  lengths = driving_seconds(plan)
  for _ in 0..seconds {
    mine.run(1)
    after = mine.report()
    water.pass_weather(plan, before.seconds)
    traffic.check(water, before, after)
    water.check_spray(plan, before, after)
    for edit log in logs { log.check(plan, before, after) }
    supplies.check(plan, before, after)
    check_tanks(plan, before, after)
    check_draws(plan, before, after)
    check_order(before, after)
    check_losses(plan, lengths, after)
    before = after
  }

  before
}

// Runs in calls of uneven lengths, some of which are no time at all.
fn run_in_pieces(plan: Plan, seconds: u32, seed: u64) -> Report {
  var mine = Mine.new(plan), rng = random.new(seed), left = Int(seconds)
  while left > 0 {
    longest = [2, 60, 2400][rng.below(3)]
    piece = min(left, rng.below(longest))
    mine.run(u32(piece))
    left -= piece
  }

  mine.report()
}

test "the rules hold every second, and one long run gives the same answer" (seed: u64) {
  set_time_limit(120s)
  plan = random_pit(seed)
  expect run_checked(plan) == report_after(plan, short_run)
}

test "the rules hold every second, whatever the plan's other numbers are" (seed: u64) {
  set_time_limit(120s)
  plan = varied_pit(seed)
  expect run_checked(plan) == report_after(plan, short_run)
}

test "the rules hold every second when water is scarce, however it's split into calls" (seed: u64) {
  set_time_limit(120s)
  plan = scarce_pit(seed)
  expect run_checked(plan, 900) == run_in_pieces(plan, 900, seed)
}

test "the scarce pits include waiting, spills, carts left short and carts that arrive to nothing" {
  set_time_limit(120s)
  var seen = Set<Text>()
  for seed in 0..100 {
    var mine = Mine.new(scarce_pit(u64(seed))), before = mine.report()
    for _ in 0..900 {
      mine.run(1)
      after = mine.report()
      if after.supplies.any(supply => supply.spilled > 0) { seen.add("spill") }
      for number, cart in after.carts {
        match (before.carts[number].place, cart.place) {
          (:driving(_), :waiting(_)) => seen.add("wait")
          (:driving(_), :parked(_)) if cart.sprayed == 0 => seen.add("nothing")
          (:filling(_), :parked(_)) if cart.carrying % 1000 > 0 => seen.add("short")
          else => {}
        }
      }

      before = after
    }
  }

  expect seen.size == 4
}

test "the rules hold every second with overspray, however it's split into calls" (seed: u64) {
  set_time_limit(120s)
  plan = oversprayed_pit(seed)
  expect run_checked(plan, 900) == run_in_pieces(plan, 900, seed)
}

test "the oversprayed pits include full ramps, two carts on one road, and odd opposites" {
  set_time_limit(120s)
  var seen = Set<Text>()
  for seed in 0..100 {
    plan = oversprayed_pit(u64(seed))
    var mine = Mine.new(plan)
    for _ in 0..300 {
      mine.run(3)
      report = mine.report()
      for number, cart in report.carts {
        :spraying(at) = cart.place else continue
        if plan.carts[number].overspray == 0 { continue }
        across = opposite_of(plan, at) else {
          seen.add("no opposite")
          continue
        }

        if report.stretches[across].water == plan.stretches[across].ramp?.water_limit {
          seen.add("full")
        }

        if report.carts.any(other => other.place == :spraying(across)) { seen.add("two carts") }
        if opposite_of(plan, across) != at { seen.add("second lane") }
      }
    }
  }

  expect seen.size == 4
}

test "the rules hold every second where the gap is longer than the stretches" (seed: u64) {
  set_time_limit(120s)
  var plan = varied_pit(seed)
  plan.driving.gap += 200
  _ = run_checked(plan)
}

test "the rules hold every second where carts fetch water along a service road" (seed: u64) {
  set_time_limit(120s)
  _ = run_checked(serviced_pit(seed))
}

test "a supply that never falls short gives a lone cart the same shift as no supply" (seed: u64) {
  set_time_limit(120s)
  var plan = varied_pit(seed)
  plan.carts.truncate(1)
  without = report_after(plan, short_run)
  plan.supplies = Set.of(plan.standpipes)
    .map(junction => Supply { junction, capacity: 1_000_000, fill_per_second: 300 })
  expect Report { ..report_after(plan, short_run), supplies: [] } == without
}

// That's twice the carts' memory, and takes in the last change of weather.
const long_run: u32 = 3700

test "the rules hold for over an hour, however it's split into calls" (seed: u64) {
  set_time_limit(120s)
  plan = varied_pit(seed)
  report = run_checked(plan, long_run)
  expect report_after(plan, long_run) == report and run_in_pieces(plan, long_run, seed) == report
}

test "the varied pits include ramps that are sprayed to their limit, and carts that work late" {
  set_time_limit(120s)
  var is_limit_reached = false, is_sprayed_late = false
  for seed in 0..20 {
    plan = varied_pit(u64(seed))
    var mine = Mine.new(plan)
    for _ in 0..long_run / 10 {
      before = mine.report()
      mine.run(10)
      for at, stretch in mine.report().stretches {
        if stretch.sprayed == before.stretches[at].sprayed { continue }
        if stretch.water == plan.stretches[at].ramp?.water_limit { is_limit_reached = true }
        if before.seconds > 1800 { is_sprayed_late = true }
      }
    }
  }

  expect is_limit_reached and is_sprayed_late
}

test "the random pits include every cause, and carts that refill" {
  reports = List.filled_by(20, seed => report_after(random_pit(u64(seed)), short_run))
  expect reports.any(report => report.lost_minutes.dust > 0.0)
  expect reports.any(report => report.lost_minutes.slippery_ground > 0.0)
  expect reports.any(report => report.lost_minutes.following_cart > 0.0)
  expect reports.any(report => report.lost_minutes.queueing > 0.0)
  expect reports.any(report => report.carts.any(cart => cart.sprayed > 3_000_000))
}

fn lost_in(plan: Plan) -> LostMinutes { report_after(plan, short_run).lost_minutes }

test "nothing is charged to a cause that the pit doesn't have" (seed: u64) {
  set_time_limit(120s)
  plan = random_pit(seed)
  paved = plan.stretches.map(stretch => Stretch { ..stretch, silt: 0 })
  level = plan.stretches.map(stretch => Stretch { ..stretch, ramp: none })
  expect lost_in(Plan { ..plan, stretches: paved }).dust == 0.0
  expect lost_in(Plan { ..plan, stretches: level }).slippery_ground == 0.0
  expect lost_in(Plan { ..plan, carts: [] }).following_cart == 0.0
  expect lost_in(Plan { ..plan, trucks: plan.trucks.first_items(1) }).queueing == 0.0
}

test "a lone truck that laps a line of carts isn't queueing" {
  plan = random_pit(68_719_476_736)
  expect lost_in(Plan { ..plan, trucks: plan.trucks.first_items(1) }).queueing == 0.0
}

test "any numbers that the types allow can be run" (
  ends: (Junction, Junction),
  lanes: (Stretch, Stretch),
  cart: Cart,
  driving: Driving,
  weather: Weather,
  change: WeatherChange,
  stop_seconds: u32,
) {
  set_time_limit(120s)
  var plan = Plan {
    junctions: [ends.0, ends.1],
    stretches: [Stretch { ..lanes.0, from: 0, to: 1 }, Stretch { ..lanes.1, from: 1, to: 0 }],
    weather,
    weather_changes: [change],
    circuits: [Circuit { legs: [Leg { stretch: 0, stop_seconds }, Leg { stretch: 1 }] }],
    trucks: [0, 0, 1].map(first_leg => Truck { circuit: 0, first_leg }),
    carts: [Cart { ..cart, start: 0 }],
    standpipes: [1],
    driving,
  }

  if ends.0 == ends.1 {
    expect Mine.new(plan) fails :no_length(0)
    return
  }

  if cart.load is some(load) and load > cart.capacity {
    expect Mine.new(plan) fails :overfull_cart(0)
    plan.carts[0].load = load % cart.capacity
  }

  trucks = report_after(plan, short_run).trucks
  expect trucks.all(truck => truck.working_seconds + truck.lost.total() == short_run)
}

test "any supplies and price that the types allow can be run" (
  seed: u64,
  supplies: [Supply; 2],
  carts: [Cart; 3],
  water_price: SecondsPerKilolitre,
) {
  set_time_limit(120s)
  var plan = Plan { ..random_pit(seed), standpipes: [0, 1], water_price }
  plan.supplies = List.filled_by(2, junction => {
    supply = supplies[junction]
    Supply { ..supply, junction, level: supply.level.map(litres => litres % (supply.capacity + 1)) }
  })

  plan.carts = carts.map(cart => Cart {
    ..cart,
    start: cart.start % 2,
    load: (cart.load else 0) % cart.capacity,
  })

  _ = run_checked(plan, 200)
}

type Reference = junction | stretch | circuit | leg | cart_start | standpipe

test "a plan with one index changed is either refused or run" (
  seed: u64,
  changed: Reference,
  index: Size,
) {
  var plan = random_pit(seed)
  match changed {
    :junction => plan.stretches.push(Stretch { from: index, to: 0, speed: 30 })
    :stretch => plan.circuits[0].legs[1].stretch = index
    :circuit => plan.trucks.push(Truck { circuit: index })
    :leg => plan.trucks.push(Truck { circuit: 0, first_leg: index })
    :cart_start => plan.carts.push(Cart { start: index, capacity: 500 })
    :standpipe => plan.standpipes[0] = index
  }

  var mine = Mine.new(plan) catch _ { return }
  mine.run(30)
  expect mine.report().seconds == 30
}
