//! Calls the built library as a planner would.

use planner::pit;
use stet_haulroad::{stet, BadPlan, Junction, Mine, Plan, Stretch, Weather, WeatherChange};

fn refusal(plan: &Plan) -> BadPlan {
    let Err(stet::Error::Failed(problem)) = Mine::new(plan) else {
        panic!("the plan wasn't refused");
    };
    problem
}

/// Whether the call is turned away for a number that's out of range.
fn is_rejected(plan: &Plan) -> bool {
    let Err(stet::Error::Call(error)) = Mine::new(plan) else { return false };
    error.kind == stet::ErrorKind::InvalidArgument
}

#[test]
fn a_shower_dries_off() {
    let mut plan = pit::plan(0);
    plan.weather = Weather { rain: 2000, ..Weather::with_defaults(0) };
    plan.weather_changes = vec![WeatherChange { at: 1800, weather: Weather::with_defaults(600) }];
    let mut mine = Mine::new(&plan).unwrap();
    mine.run(5400).unwrap();
    assert!(mine.report().unwrap().stretches.iter().all(|stretch| stretch.water == 400));
}

#[test]
fn a_broken_plan_says_what_is_wrong() {
    let mut plan = pit::plan(0);
    plan.stretches[3].to = 99;
    let problem = refusal(&plan);
    assert_eq!(problem, BadPlan::UnknownJunction { stretch: 3 });
    assert_eq!(problem.to_string(), "stretch 3 names a junction that isn't in the plan");
}

#[test]
fn a_road_that_is_drawn_too_finely_is_refused() {
    let mut plan = pit::plan(0);
    for junction in &mut plan.junctions {
        junction.east /= 200;
        junction.north /= 200;
        junction.height /= 20;
    }
    let problem = refusal(&plan);
    assert_eq!(problem, BadPlan::DrawnTooFinely { circuit: 0, leg: 0 });
    assert_eq!(
        problem.to_string(),
        "circuit 0 has too many legs under a second, starting with leg 0: draw longer stretches"
    );
}

#[test]
fn a_service_road_that_is_drawn_too_finely_is_refused() {
    let mut plan = pit::plan(1);
    let mut from = 0;
    for step in 1..=10 {
        let to = plan.junctions.len();
        plan.junctions.push(Junction { north: -5 * step, ..plan.junctions[0] });
        plan.stretches.push(Stretch::with_defaults(from, to, 50));
        from = to;
    }
    let problem = refusal(&plan);
    assert_eq!(
        problem.to_string(),
        "a service road has too many stretches under a second, starting with stretch 12: \
         draw longer stretches"
    );
}

#[test]
fn a_second_supply_at_a_junction_is_refused() {
    let mut plan = pit::plan_with_bore(1, 0);
    plan.supplies.push(plan.supplies[0].clone());
    let problem = refusal(&plan);
    assert_eq!(problem, BadPlan::SecondSupply { supply: 1 });
    assert_eq!(problem.to_string(), "supply 1 is at a junction that already has one");
}

#[test]
fn a_number_out_of_range_is_rejected() {
    let mut plan = pit::plan(0);
    plan.stretches[0].speed = 0;
    assert!(is_rejected(&plan));
}

#[test]
fn a_price_may_be_a_fraction_but_never_negative() {
    let mut plan = pit::plan(1);
    plan.water_price = 0.25;
    assert!(Mine::new(&plan).is_ok());
    for price in [-1.0, f64::NAN] {
        plan.water_price = price;
        assert!(is_rejected(&plan));
    }
}

#[test]
fn an_overspray_may_be_up_to_half() {
    let mut plan = pit::plan(1);
    assert_eq!(plan.carts[0].overspray, 0);
    plan.carts[0].overspray = 50;
    assert!(Mine::new(&plan).is_ok());
    for overspray in [51, -1] {
        plan.carts[0].overspray = overspray;
        assert!(is_rejected(&plan));
    }
}
