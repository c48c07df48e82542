//! Draws a single haul road.

use stet_haulroad::{Cart, Circuit, Junction, Leg, Plan, Stretch, Truck, Weather};

/// A level, two-way road through these junctions, with a stop at each end and a standpipe at the
/// first. Its trucks are spread evenly over its legs.
pub fn road_through(junctions: Vec<Junction>, trucks: usize) -> Plan {
    let n = junctions.len() - 1;
    let out = (0..n).map(|at| Stretch::with_defaults(at, at + 1, 50));
    let back = (0..n).rev().map(|at| Stretch::with_defaults(at + 1, at, 50));
    let mut legs: Vec<Leg> = (0..2 * n).map(Leg::with_defaults).collect();
    legs[n - 1].stop_seconds = 45;
    legs[2 * n - 1].stop_seconds = 60;
    Plan {
        circuits: vec![Circuit { legs }],
        trucks: (0..trucks).map(|t| Truck { circuit: 0, first_leg: t * 2 * n / trucks }).collect(),
        standpipes: vec![0],
        ..Plan::with_defaults(junctions, out.chain(back).collect(), Weather::with_defaults(900))
    }
}

pub fn straight_road(metres: i64, stretch_metres: i64, trucks: usize) -> Plan {
    let n = metres / stretch_metres;
    road_through((0..=n).map(|at| Junction::with_defaults(at * metres / n, 0)).collect(), trucks)
}

pub fn with_carts(plan: &Plan, count: usize, capacity: i64, speed: i64) -> Plan {
    Plan { carts: vec![Cart { speed, ..Cart::with_defaults(0, capacity) }; count], ..plan.clone() }
}
