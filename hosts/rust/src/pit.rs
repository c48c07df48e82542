//! The map of a small open pit.

use stet_haulroad::{Junction, Plan, Stretch};

/// The places on the map, with their metres east, north and up.
const PLACES: [(&str, i64, i64, i64); 7] = [
    ("shovel", 0, 0, -90),
    ("ramp foot", 500, 0, -90),
    ("switchback", 950, 0, -45),
    ("crest", 520, 140, 0),
    ("fork", 520, 900, 0),
    ("crusher", 1900, 1100, 0),
    ("dump", -500, 1300, 20),
];

/// The two-way roads, as a loaded truck drives them, with the km/h loaded and empty.
const ROADS: [(&str, &str, i64, i64); 6] = [
    ("shovel", "ramp foot", 25, 30),
    ("ramp foot", "switchback", 14, 30),
    ("switchback", "crest", 14, 30),
    ("crest", "fork", 40, 50),
    ("fork", "crusher", 45, 55),
    ("fork", "dump", 35, 50),
];

pub fn plan() -> Plan {
    Plan {
        junctions: PLACES
            .iter()
            .map(|&(_, east, north, height)| Junction { east, north, height })
            .collect(),
        stretches: stretches(),
    }
}

fn place(name: &str) -> usize {
    PLACES.iter().position(|place| place.0 == name).expect("the place is on the map")
}

fn stretches() -> Vec<Stretch> {
    ROADS
        .iter()
        .flat_map(|&(from, to, loaded, empty)| {
            let (from, to) = (place(from), place(to));
            [Stretch::with_defaults(from, to, loaded), Stretch::with_defaults(to, from, empty)]
        })
        .collect()
}
