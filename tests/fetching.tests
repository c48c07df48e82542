// Runs whole shifts in a pit whose only standpipe is five kilometres from its dust.

import /haulroad { Mine }
import /src/plan { Cart, Plan }
import ./cart_log { stretch_of }
import ./pits { long_pit, shift_seconds }
import ./shifts { report_after }

fn far_from_water(speed: Int) -> Plan {
  long_pit(6, [Cart { start: 0, capacity: 20_000, speed }], [2])
}

test "a slow cart doesn't hold up the fleet for a tankful that can't repay the drive" {
  var mine = Mine.new(far_from_water(10))
  for _ in 0..shift_seconds / 60 {
    mine.run(60)
    expect stretch_of(mine.report().carts[0].place) is not some(1 | 2)
  }

  report = mine.report()
  expect report.carts[0].sprayed > 0 and report.lost_minutes.following_cart < 15.0
}

test "a quicker cart still fetches water from afar" {
  report = report_after(far_from_water(30), shift_seconds)
  lost = report.lost_minutes
  expect report.carts[0].sprayed > 2 * 20_000_000
  expect lost.dust + lost.slippery_ground + lost.following_cart + lost.queueing < 60.0
}
