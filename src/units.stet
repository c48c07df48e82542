// The units that the planner's numbers come in. Each range is far wider than any mine needs, and is
// there to refuse nonsense and to keep the arithmetic from overflowing.

// Metres on the mine's grid, which may be a national one.
pub type Coordinate = Int where -20_000_000 <= it <= 20_000_000

pub type Metres = Int where 1 <= it <= 1000

pub type KmPerHour = Int where 1 <= it <= 200

pub type MetresPerSecond = F64 where -200.0 <= it <= 200.0

// A depth of water. 1,000 microns is a millimetre, or a litre on each square metre.
pub type Microns = Int where 0 <= it <= 1_000_000

pub type MicronsPerHour = Int where 0 <= it <= 1_000_000

pub type Litres = Int where 1 <= it <= 10_000_000

// The water that a tank or a store holds, which may be none.
pub type LitresHeld = Int where 0 <= it <= 1_000_000_000_000

pub type LitresPerHour = Int where 0 <= it <= 1_000_000_000

// How many seconds of a truck's time a kilolitre of water is worth.
pub type SecondsPerKilolitre = F64 where it >= 0.0

pub type Percent = Int where 0 <= it <= 100

pub type PercentUpToHalf = Int where 0 <= it <= 50

// How thick dust is. It's about 100 right behind a truck at 50 km/h, on a dry road with 8% silt.
pub type DustLevel = Int where 0 <= it <= 1_000_000

pub const seconds_per_hour = 3600
pub const millilitres_per_kilolitre = 1_000_000
pub const micros_per_second = 1_000_000

// Whether this is within half a second of the exact time, or is the one second that's the least.
pub spec fn is_driving_time(seconds: Int, metres: Int, speed: Int) -> Bool {
  seconds >= 1
    and metres * 3600 < (seconds * 1000 + 500) * speed
    and (seconds == 1 or (seconds * 1000 - 500) * speed <= metres * 3600)
}

// Rounds to the nearest second, but never to none.
pub fn seconds_to_drive(metres: Int, speed: KmPerHour) -> Int {
  claim is_driving_time(result, metres, speed)

  metres_per_hour = speed * 1000
  max(1, (metres * seconds_per_hour + metres_per_hour / 2) / metres_per_hour)
}

// For choosing a way, a wait of over a century is as good as forever.
pub fn capped_seconds(seconds: Int) -> u32 { u32.of(seconds) else u32.max_value() }

test seconds_to_drive {
  1000, 36 => 100
  1004, 36 => 100
  1005, 36 => 101
  1, 200   => 1
}
