// What the planner gets back. Lists are in the plan's order, and totals run from the start.

pub data StretchReport {
  // The water that's on it now, in microns.
  water: Int,
}

pub data Report {
  // How long the mine has run.
  seconds: Int,
  stretches: List<StretchReport>,
}
