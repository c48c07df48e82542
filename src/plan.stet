// What the planner supplies. Its parts refer to each other by their indexes in the plan's lists.

import ./units { Coordinate, KmPerHour, Metres, Microns }

// A place where stretches begin or end.
pub data Junction { east: Coordinate, north: Coordinate, height: Coordinate = 0 }

// One straight lane, driven one way. A two-way road is two stretches, and a bend is several.
pub data Stretch {
  // The junction where it begins.
  from: Size,
  // The junction where it ends.
  to: Size,
  // How fast trucks drive it when nothing hinders them.
  speed: KmPerHour,
  width: Metres = 15,
  // The water that's on it at the start.
  water: Microns = 0,
  // The most water that it holds. Any more runs off.
  soaked_at: Microns = 3000,
}

pub data Plan { junctions: List<Junction>, stretches: List<Stretch> }
