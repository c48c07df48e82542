fn run(edit lane: Lane, seconds: Int, slowdown_of: fn(Vehicle) -> Slowdown?) {
  for _ in 0..seconds { lane.advance(lane.vehicles.map(slowdown_of)) }
}

// Slows just the vehicle with this id.
fn only(id: VehicleId, vehicle: Vehicle, speed: Size, cause: Cause) -> Slowdown? {
  if vehicle.id == id { Slowdown { speed, cause } } else { none }
}

fn Lane.positions(self) -> List<Size> { @vehicles.map(vehicle => vehicle.position) }

test "a vehicle at a quarter of the speed steps every fourth second" {
  var lane = Lane.new(40, 100, 5)
  lane.enter(:truck(0))
  run(edit lane, 43, _ => Slowdown { speed: 10, cause: :slippery_ground })
  expect lane.positions() == [10]
  expect lane.vehicles[0].outcome == :lost(:slippery_ground)
}

test "a blinded truck stops, even with a head start from the last lane" {
  var lane = Lane.new(14, 100, 5)
  lane.enter(:truck(0), head_start: 999_999)
  run(edit lane, 3, _ => Slowdown { speed: 0, cause: :dust })
  expect lane.positions() == [0] and lane.vehicles[0].outcome == :lost(:dust)
}

test "trucks that merge together queue until there's a gap" {
  var lane = Lane.new(40, 100, 5)
  for number in 0..2 { lane.enter(:truck(number)) }
  run(edit lane, 5, _ => none)
  expect lane.positions() == [5, 0] and lane.vehicles[1].outcome == :lost(:queueing)
  run(edit lane, 3, _ => none)
  expect lane.positions() == [8, 3]
}

test "a queue is charged to what stopped its head, even through a cart" {
  var lane = Lane.new(40, 100, 5)
  for id in [VehicleId.truck(0), :cart(0), :truck(1)] { lane.enter(id) }
  run(edit lane, 30, _ => none)
  run(edit lane, 1, vehicle => only(:truck(0), vehicle, 0, :dust))
  expect lane.vehicles.all(vehicle => vehicle.outcome == :lost(:dust))
}

test "every truck in a convoy behind a cart is following it" {
  var lane = Lane.new(40, 100, 5)
  for id in [VehicleId.cart(0), :truck(0), :truck(1)] { lane.enter(id) }
  run(edit lane, 41, vehicle => only(:cart(0), vehicle, 20, :following_cart))
  expect lane.positions() == [20, 15, 10]
  expect lane.vehicles[2].outcome == :lost(:following_cart)
}

test "a wait behind a loading truck is queueing, whatever delayed that truck before" {
  var lane = Lane.new(40, 10, 2)
  for number in 0..2 { lane.enter(:truck(number), stop_seconds: 3) }
  run(edit lane, 1, vehicle => only(:truck(0), vehicle, 0, :dust))
  run(edit lane, 12, _ => none)
  expect lane.vehicles[0].outcome == :planned_stop and lane.vehicles[1].outcome == :lost(:queueing)
  expect lane.leave() is none
  run(edit lane, 1, _ => none)
  expect lane.leave()?.id == :truck(0)
}

test "a cart that has finished waiting no longer passes on the blame" {
  var lane = Lane.new(40, 100, 5)
  for id in [VehicleId.truck(0), :cart(0), :truck(1)] { lane.enter(id) }
  run(edit lane, 5, _ => none)
  expect lane.vehicles[2].outcome == :lost(:queueing)
  run(edit lane, 1, _ => none)
  expect lane.vehicles[2].outcome == :lost(:following_cart)
}

type Event = enter(stop_seconds: u8) | pass(seconds: u8, speeds: [u8; 3])

test "vehicles leave in the order that they came, whatever their speeds" (events: List<Event>) {
  var lane = Lane.new(40, 6, 2), entered = 0, left = 0
  for event in events {
    match event {
      :enter(stop_seconds) => {
        lane.enter(:truck(entered), stop_seconds)
        entered += 1
      }
      :pass(seconds, speeds) => for _ in 0..seconds {
        run(edit lane, 1, vehicle => match vehicle.id {
          :truck(number) | :cart(number) => Slowdown { speed: speeds[number % 3], cause: :dust }
        })

        if lane.leave() is some(vehicle) {
          expect vehicle.id == :truck(left)
          left += 1
        }

        expect lane.positions().reversed().is_sorted()
      }
    }
  }

  expect lane.vehicles.size == entered - left
}
