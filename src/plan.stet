// What the planner supplies. Its parts refer to each other by their indexes in the plan's lists.

import ./units { Coordinate, KmPerHour, Metres, Microns }

// A place where stretches begin or end.
pub data Junction { east: Coordinate, north: Coordinate, height: Coordinate = 0 }

// One straight lane, driven one way. A two-way road is two stretches, and a bend is several.
pub data Stretch {
  // The junction where it begins.
  from: Size,
  // The junction where it ends.
  to: Size,
  // How fast trucks drive it when nothing hinders them.
  speed: KmPerHour,
  width: Metres = 15,
  // The water that's on it at the start.
  water: Microns = 0,
  // The most water that it holds. Any more runs off.
  soaked_at: Microns = 3000,
}

pub data Leg {
  stretch: Size,
  // How long a truck stands at the stretch's end, to load or tip. It blocks the lane meanwhile.
  stop_seconds: u32 = 0,
}

// A closed loop, in which each leg begins where the one before it ends.
pub data Circuit { legs: List<Leg> }

pub data Truck {
  circuit: Size,
  // The leg of its circuit that it starts on.
  first_leg: Size = 0,
}

// How the trucks are set to drive.
pub data Driving {
  // The distance that each keeps from the vehicle ahead.
  gap: Metres = 50,
}

pub data Plan {
  junctions: List<Junction>,
  stretches: List<Stretch>,
  circuits: List<Circuit> = [],
  trucks: List<Truck> = [],
  driving: Driving = Driving {},
}
