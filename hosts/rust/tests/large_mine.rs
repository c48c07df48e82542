//! Runs a mine the size of the Pilbara's largest through a twelve-hour shift.

use stet_haulroad::{
    Cart, Circuit, Junction, Leg, Mine, Plan, Ramp, Report, Stretch, Supply, Truck, Weather,
};

const ROADS: usize = 10;
const STRETCHES_EACH_WAY: usize = 50;
const TRUCKS_PER_ROAD: usize = 12;
const RAMP: Ramp = Ramp { slippery_above: 250, crawl_at: 1200, water_limit: 300 };

/// Adds a 7.5 km road from the crusher at junction 0 down to a shovel, with its trucks and a cart.
fn add_road(plan: &mut Plan, bearing: f64) {
    let (mut out, mut back, mut from) = (Vec::new(), Vec::new(), 0);
    for step in 1..=STRETCHES_EACH_WAY {
        let metres = 150.0 * step as f64;
        let height = -15 * step.saturating_sub(40) as i64;
        let to = plan.junctions.len();
        plan.junctions.push(Junction {
            east: (metres * bearing.sin()) as i64,
            north: (metres * bearing.cos()) as i64,
            height,
        });

        let ramp = (height < 0).then_some(RAMP);
        let speed = if ramp.is_some() { 20 } else { 50 };
        for (legs, from, to) in [(&mut out, from, to), (&mut back, to, from)] {
            legs.push(Leg::with_defaults(plan.stretches.len()));
            plan.stretches.push(Stretch { ramp, ..Stretch::with_defaults(from, to, speed) });
        }
        from = to;
    }

    out.last_mut().unwrap().stop_seconds = 90;
    let circuit = plan.circuits.len();
    plan.circuits.push(Circuit { legs: out.into_iter().chain(back.into_iter().rev()).collect() });
    plan.trucks.extend((0..TRUCKS_PER_ROAD).map(|number| Truck { circuit, first_leg: number * 8 }));

    let halfway = from - STRETCHES_EACH_WAY / 2;
    plan.standpipes.push(halfway);
    plan.carts.push(Cart::with_defaults(halfway, 120_000));
}

fn large_mine() -> Plan {
    let weather = Weather { wind_east: 2.0, ..Weather::with_defaults(900) };
    let mut plan = Plan::with_defaults(vec![Junction::with_defaults(0, 0)], Vec::new(), weather);
    for road in 0..ROADS {
        add_road(&mut plan, std::f64::consts::TAU * road as f64 / ROADS as f64);
    }
    plan
}

/// Runs a shift, checks the rules on the way, and returns its last report.
fn checked_shift(plan: &Plan) -> Report {
    let mut mine = Mine::new(plan).unwrap();
    for _minute in 0..12 * 60 {
        mine.run(60).unwrap();
        for (stretch, now) in plan.stretches.iter().zip(mine.report().unwrap().stretches) {
            assert!(stretch.ramp.is_none() || now.water <= RAMP.water_limit);
        }
    }

    let report = mine.report().unwrap();
    for truck in &report.trucks {
        assert_eq!(truck.working_seconds + truck.lost.total().unwrap(), 12 * 3600);
        assert!(truck.laps >= 20);
    }
    for cart in &report.carts {
        assert!(120_000_000 < cart.sprayed && cart.sprayed <= cart.loaded);
    }
    report
}

#[test]
fn a_thousand_stretches_and_120_trucks_keep_the_rules_for_a_shift() {
    checked_shift(&large_mine());
}

#[test]
fn the_same_mine_keeps_them_with_the_widest_spray() {
    let mut plan = large_mine();
    for cart in &mut plan.carts {
        cart.overspray = 50;
    }

    let report = checked_shift(&plan);
    let on_roads: i64 = report.stretches.iter().map(|stretch| stretch.sprayed).sum();
    assert_eq!(on_roads, report.carts.iter().map(|cart| cart.sprayed).sum());
}

#[test]
fn the_same_mine_keeps_them_on_small_bores() {
    let mut plan = large_mine();
    let bore =
        |&junction| Supply { inflow: 20_000, ..Supply::with_defaults(junction, 50_000, 100) };
    plan.supplies = plan.standpipes.iter().map(bore).collect();

    let report = checked_shift(&plan);
    for (supply, standpipe) in report.supplies.iter().zip(&report.standpipes) {
        assert_eq!(50_000_000 + 12 * 20_000_000, supply.level + supply.spilled + standpipe.drawn);
    }
}
