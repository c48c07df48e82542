//! The map of a small open pit, and a day's weather there.

use stet_haulroad::{
    Cart, Circuit, Junction, Leg, Plan, Ramp, Stretch, Supply, Truck, Weather, WeatherChange,
};

/// The places on the map, with their metres east, north and up.
const PLACES: [(&str, i64, i64, i64); 7] = [
    ("shovel", 0, 0, -90),
    ("ramp foot", 500, 0, -90),
    ("switchback", 950, 0, -45),
    ("crest", 520, 140, 0),
    ("fork", 520, 900, 0),
    ("crusher", 1900, 1100, 0),
    ("dump", -500, 1300, 20),
];

/// The two-way roads, as a loaded truck drives them, with the km/h loaded and empty.
const ROADS: [(&str, &str, i64, i64); 6] = [
    ("shovel", "ramp foot", 25, 30),
    ("ramp foot", "switchback", 14, 30),
    ("switchback", "crest", 14, 30),
    ("crest", "fork", 40, 50),
    ("fork", "crusher", 45, 55),
    ("fork", "dump", 35, 50),
];

const RAMP: Ramp = Ramp { slippery_above: 250, crawl_at: 1200, water_limit: 400 };

const LOADING_SECONDS: u32 = 75;
const TIPPING_SECONDS: u32 = 45;

/// Ten trucks haul from one shovel: half take ore to the crusher, and half take waste to the dump.
pub fn plan(carts: usize) -> Plan {
    let junctions = PLACES.map(|(_, east, north, height)| Junction { east, north, height });
    let hours = summer_day();
    let mut plan = Plan::with_defaults(junctions.into(), stretches(), hours[0]);
    plan.weather_changes = (1..hours.len())
        .map(|hour| WeatherChange { at: hour * 3600, weather: hours[hour] })
        .collect();
    plan.circuits = ["crusher", "dump"].map(|tip| circuit(tip, &plan.stretches)).into();
    plan.trucks = (0..10).map(|number| Truck { circuit: number % 2, first_leg: number }).collect();
    plan.standpipes = vec![place("fork")];
    plan.carts = vec![Cart::with_defaults(place("fork"), 75_000); carts];
    plan
}

/// The same pit, with a 100,000 litre store at its standpipe, and a bore of this many litres an hour.
pub fn plan_with_bore(carts: usize, inflow: i64) -> Plan {
    let store = Supply::with_defaults(place("fork"), 100_000, 200);
    Plan { supplies: vec![Supply { inflow, ..store }], ..plan(carts) }
}

/// The weather for each hour of a day shift that heats up, and ends with a shower.
fn summer_day() -> Vec<Weather> {
    let fine =
        |evaporation, wind_east| Weather { wind_east, ..Weather::with_defaults(evaporation) };
    vec![
        fine(300, 0.0),
        fine(500, 0.0),
        fine(800, -1.0),
        fine(1100, -2.0),
        fine(1300, -4.0),
        fine(1300, -6.0),
        Weather { rain: 1000, wind_north: 5.0, ..fine(200, 3.0) },
        fine(600, 1.0),
    ]
}

fn place(name: &str) -> usize {
    PLACES.iter().position(|place| place.0 == name).expect("the place is on the map")
}

fn stretches() -> Vec<Stretch> {
    ROADS
        .iter()
        .flat_map(|&(from, to, loaded, empty)| [lane(from, to, loaded), lane(to, from, empty)])
        .collect()
}

fn lane(from: &str, to: &str, speed: i64) -> Stretch {
    let is_ramp = from == "switchback" || to == "switchback";
    Stretch {
        ramp: is_ramp.then_some(RAMP),
        ..Stretch::with_defaults(place(from), place(to), speed)
    }
}

fn circuit(tip: &str, stretches: &[Stretch]) -> Circuit {
    let way_out = ["shovel", "ramp foot", "switchback", "crest", "fork"];
    let route: Vec<&str> =
        way_out.into_iter().chain([tip]).chain(way_out.into_iter().rev()).collect();
    let leg = |from, to| Leg {
        stretch: stretches
            .iter()
            .position(|stretch| (stretch.from, stretch.to) == (place(from), place(to)))
            .expect("a road joins the two places"),
        stop_seconds: match to {
            "shovel" => LOADING_SECONDS,
            _ if to == tip => TIPPING_SECONDS,
            _ => 0,
        },
    };
    Circuit { legs: route.windows(2).map(|pair| leg(pair[0], pair[1])).collect() }
}
