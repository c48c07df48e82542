// Compares the time that a lone truck takes with what distance and speed give.

import /haulroad { Mine }
import /src/plan { Circuit, Driving, Plan, Ramp, Stretch, Truck }
import ./pits { level_road }
import ./plain_plan { too_fine_at, whole }

// A stretch, and the km/h that its wet ground takes off a truck's speed.
data Piece { metres: Int, speed: Int, slowed_by: Int = 0 }

// A straight road with no dust. Its truck drives out along the pieces, and back the same way.
fn road_of(pieces: [Piece]) -> Plan {
  metres_east = List.filled_by(pieces.size + 1, at => pieces[..at].sum(piece => piece.metres))
  var plan = level_road(metres_east, 1)
  for edit stretch in plan.stretches {
    piece = pieces[min(stretch.from, stretch.to)]
    ramp = Ramp { slippery_above: 0, crawl_at: piece.speed - 1, water_limit: 0 }
    stretch = Stretch { ..stretch, speed: piece.speed, ramp, water: piece.slowed_by }
  }

  Plan { ..plan, trucks: [Truck { circuit: 0 }], driving: Driving { crawl_speed: 1 } }
}

fn turning_after(reach: Size, pieces: [Piece]) -> Circuit {
  legs = road_of(pieces).circuits[0].legs
  Circuit { legs: legs.first_items(reach) + legs.last_items(reach) }
}

fn seconds_to_far_end(pieces: [Piece]) -> Int {
  var mine = Mine.new(road_of(pieces))
  while mine.report().trucks[0].stretch < pieces.size { mine.run(1) }
  mine.report().seconds
}

test "a truck that's slowed on its way to a wet ramp doesn't reach the top any sooner" {
  (approach, ramp) =
    (Piece { metres: 50, speed: 60 }, Piece { metres: 100, speed: 15, slowed_by: 10 })
  expect seconds_to_far_end([approach, ramp]) == 3 + 72
  expect seconds_to_far_end([Piece { ..approach, slowed_by: 1 }, ramp]) == 4 + 72
}

test "a slowed truck takes the time that each stretch's own speed gives" (
  drawn: [(u8, u8, u8); 4],
) {
  set_time_limit(120s)

  // Each piece takes whole seconds when it's dry.
  pieces = drawn.map(((pace, seconds, slowing)) => {
    speed = 18 * (1 + Int(pace) % 4)
    Piece {
      metres: speed * 5 / 18 * (1 + Int(seconds) % 5),
      speed,
      slowed_by: Int(slowing) % speed,
    }
  })

  exact = pieces.sum(piece => 3.6 * F64(piece.metres) / F64(piece.speed - piece.slowed_by))

  // Distance is counted in what 1 km/h covers in a second, and each junction may round one away.
  rounding = pieces[1..].sum(piece => 1.0 / F64(piece.speed - piece.slowed_by))
  expect exact - 1e-9 < F64(seconds_to_far_end(pieces)) < exact + 1.0 + rounding
}

test "two kilometres at 50 km/h take 144 seconds, however the map divides them" {
  metres = each(2000, 100, 50, 25, 20)
  expect seconds_to_far_end(List.filled(2000 / metres, Piece { metres, speed: 50 })) == 144
}

fn Piece.dry_seconds(self) -> F64 { 3.6 * F64(@metres) / F64(@speed) }

test "rounding doesn't build up over a lap, even where two circuits share a road" (
  drawn: [(u8, u8); 20],
  turn: u8,
) {
  set_time_limit(120s)
  var pieces =
    drawn.map(((metres, speed)) => Piece { metres: 1 + Int(metres), speed: 15 + Int(speed) % 50 })
  var reaches = [pieces.size, 1 + Int(turn) % pieces.size]
  if each(false, true) { reaches.reverse() }

  // A road that's refused is mended as a planner would, by lengthening the leg that's named.
  circuits = reaches.map(reach => turning_after(reach, pieces))
  while too_fine_at(Plan { ..road_of(pieces), circuits }) is some((circuit, leg)) {
    expect Mine.new(Plan { ..road_of(pieces), circuits }) fails :drawn_too_finely(circuit, leg)
    pieces[leg].metres *= 2
  }

  circuit = each(0, 1)
  var mine = Mine.new(Plan { ..road_of(pieces), circuits, trucks: [Truck { circuit }] })

  // A stretch takes at least a second, which the others can't always make up for.
  too_short = 2.0 * pieces.sum(piece => max(0.0, 1.0 - piece.dry_seconds()))
  exact = 2.0 * pieces[..reaches[circuit]].sum(piece => piece.dry_seconds())
  too_soon = max(0, whole((exact - 1.5 - too_short).ceil()) - 1)
  mine.run(u32(too_soon))
  expect mine.report().trucks[0].laps == 0
  mine.run(u32(whole((exact + 1.5 + too_short).floor()) - too_soon))
  expect mine.report().trucks[0].laps > 0
}
