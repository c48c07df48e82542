// Has trucks queue for a stop at the end of a stretch that's shorter than their gap.

import random { Rng }
import /haulroad { Mine }
import /src/plan { Plan, Ramp, Truck }
import ./pits { level_road, shift_seconds, straight_road }
import ./shifts { report_after }

// Two kilometres of clean road, whose last stretch before the shovel at junction 0 is this long.
fn shovel_after(metres: Int, speed: Int, trucks: Size) -> Plan {
  var plan = straight_road([0, metres, 2000], trucks)
  for edit stretch in plan.stretches { (stretch.speed, stretch.silt) = (speed, 0) }
  plan
}

test "a junction 20 metres before a shovel adds no laps" {
  set_time_limit(120s)
  (speed, trucks, expected) = each((50, 12, 672), (10, 40, 553))
  report = report_after(shovel_after(each(100, 20), speed, trucks), shift_seconds)
  laps = report.trucks.sum(truck => truck.laps)
  expect (laps - expected).abs() * 100 <= expected
}

test "the wait for a stop to clear is queueing" {
  report = report_after(shovel_after(20, 50, 12), 3600)
  expect report.trucks.all(truck => truck.lost.total() == truck.lost.queueing)
}

test "a lone truck on a circuit that's shorter than the gap doesn't wait for itself" {
  expect report_after(straight_road([0, 14], 1), 600).trucks[0].lost.queueing == 0
}

// Six trucks start in line for a stop at the end of stretch 0, which is this long. Some only
// drive past it.
fn random_queue(metres: Int, speed: Int, edit rng: Rng) -> Plan {
  var plan = level_road([0, metres, 9000], speed)
  plan.circuits.push(plan.circuits[0])
  plan.circuits[0].legs[0].stop_seconds = u32(rng.between(1, 90))
  plan.trucks =
    List.filled_by(6, number => Truck { circuit: if number == 0 { 0 } else { rng.below(3) / 2 } })
  plan.driving.gap = rng.between(1, 120)
  plan
}

// Returns the seconds between one truck leaving stretch 0 and the next.
fn headways(plan: Plan) -> List<Int> {
  var mine = Mine.new(plan), left_at = List<Int>()
  while left_at.size < plan.trucks.size {
    mine.run(1)
    report = mine.report()
    if report.trucks[left_at.size].stretch != 0 { left_at.push(report.seconds) }
  }

  List.filled_by(left_at.size - 1, number => left_at[number + 1] - left_at[number])
}

test "a queue passes a stop at the same pace, however long the stretch is" (seed: u64) {
  set_time_limit(120s)
  var rng = random.new(seed)
  (metres, speed) = (rng.between(1, 150), rng.between(8, 60))
  var short = random_queue(metres, speed, edit rng)
  is_wet = each(false, true)
  if is_wet {
    short.stretches[0].ramp = Ramp { slippery_above: 0, crawl_at: 100, water_limit: 0 }
    short.stretches[0].water = rng.below(100)
  }

  var long = copy short
  long.junctions[1].east = 1000

  // A slowed truck's time may be rounded either way. On the long stretch it also trails the one
  // ahead by up to a step, which takes seconds at a crawl, until that one's stop lets it close up.
  crawling_step = speed.ceil_div(short.driving.crawl_speed)
  (found, expected) = (headways(short), headways(long))
  for ahead, seconds in found {
    stop = short.circuits[short.trucks[ahead].circuit].legs[0].stop_seconds
    expect (seconds - expected[ahead]).abs()
      <= if is_wet { max(1, crawling_step - stop) } else { 0 }
  }
}
