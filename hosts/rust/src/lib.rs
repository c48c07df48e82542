//! The planner's side of the job: it keeps the pit map, and hands it to the library as a plan.

pub mod pit;
pub mod shift;
