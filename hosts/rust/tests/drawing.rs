//! Draws the same road more and less finely, and compares its shift with and without carts.

mod roads;

use planner::shift;
use roads::{straight_road, with_carts};
use stet_haulroad::{Mine, Plan};

fn minutes_lost(plan: &Plan) -> f64 {
    let mut mine = Mine::new(plan).unwrap();
    mine.run(12 * 3600).unwrap();
    shift::by_cause(&mine.report().unwrap().lost_minutes).iter().sum()
}

fn with_three_carts(plan: &Plan) -> Plan {
    with_carts(plan, 3, 75_000, 50)
}

fn assert_carts_save_two_thirds(plan: &Plan, road: &str) {
    let (dry, watered) = (minutes_lost(plan), minutes_lost(&with_three_carts(plan)));
    assert!(watered <= dry / 3.0, "{road}: {watered:.0} minutes, against {dry:.0} with no carts");
}

#[test]
fn carts_save_most_of_the_loss_on_six_kilometres_in_short_stretches() {
    for (every, trucks) in [(500, 3), (100, 3), (50, 3), (20, 3), (20, 2), (20, 6)] {
        let plan = straight_road(6000, every, trucks);
        assert_carts_save_two_thirds(&plan, &format!("{trucks} trucks, every {every} m"));
    }
}

#[test]
fn carts_save_nearly_all_of_it_with_one_stretch_each_way() {
    assert!(minutes_lost(&with_three_carts(&straight_road(6000, 6000, 3))) < 5.0);
}
