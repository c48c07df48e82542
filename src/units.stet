// The units that the planner's numbers come in. Each range is far wider than any mine needs, and is
// there to refuse nonsense and to keep the arithmetic from overflowing.

// Metres on the mine's grid, which may be a national one.
pub type Coordinate = Int where -20_000_000 <= it <= 20_000_000

pub type Metres = Int where 1 <= it <= 1000

pub type KmPerHour = Int where 1 <= it <= 200

// A depth of water. 1,000 microns is a millimetre, or a litre on each square metre.
pub type Microns = Int where 0 <= it <= 1_000_000

pub type MicronsPerHour = Int where 0 <= it <= 1_000_000

pub const seconds_per_hour = 3600
