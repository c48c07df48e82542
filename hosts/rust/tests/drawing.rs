//! Draws the same road more and less finely, and compares its shift with and without carts.

mod roads;

use planner::shift;
use roads::{road_through, straight_road, with_carts};
use stet_haulroad::{Junction, Mine, Plan, Stretch};

fn minutes_lost(plan: &Plan) -> f64 {
    let mut mine = Mine::new(plan).unwrap();
    mine.run(12 * 3600).unwrap();
    shift::by_cause(&mine.report().unwrap().lost_minutes).iter().sum()
}

fn with_three_carts(plan: &Plan) -> Plan {
    with_carts(plan, 3, 75_000, 50)
}

fn assert_carts_save_two_thirds(plan: &Plan, road: &str) {
    let (dry, watered) = (minutes_lost(plan), minutes_lost(&with_three_carts(plan)));
    assert!(watered <= dry / 3.0, "{road}: {watered:.0} minutes, against {dry:.0} with no carts");
}

#[test]
fn carts_save_most_of_the_loss_on_six_kilometres_in_short_stretches() {
    for (every, trucks) in [(500, 3), (100, 3), (50, 3), (20, 3), (20, 2), (20, 6)] {
        let plan = straight_road(6000, every, trucks);
        assert_carts_save_two_thirds(&plan, &format!("{trucks} trucks, every {every} m"));
    }
}

#[test]
fn carts_save_nearly_all_of_it_with_one_stretch_each_way() {
    assert!(minutes_lost(&with_three_carts(&straight_road(6000, 6000, 3))) < 5.0);
}

#[test]
fn with_a_price_the_drawing_can_matter_much_more() {
    for (every, expected) in [(1200, "[79.9, 1.3, 1.7]"), (20, "[95.5, 1.2, 28.4]")] {
        let dry = straight_road(2400, every, 2);
        let free = with_three_carts(&dry);
        let priced = Plan { water_price: 2.0, ..free.clone() };
        assert_eq!(format!("{:.1?}", [&dry, &free, &priced].map(minutes_lost)), expected);
    }
}

struct Dice(u64);

impl Dice {
    fn between(&mut self, low: i64, high: i64) -> i64 {
        self.0 = self.0.wrapping_mul(6_364_136_223_846_793_005).wrapping_add(1);
        low + (self.0 >> 33) as i64 % (high - low + 1)
    }
}

/// A winding road of uneven stretches, no two of which need be alike. It may have side roads.
fn surveyed_road(dice: &mut Dice, shortest: i64) -> Plan {
    let mut junctions = vec![Junction::with_defaults(0, 0)];
    let (mut east, mut north, mut bearing) = (0.0, 0.0, 0.0_f64);
    for _ in 0..dice.between(1500, 5000) / shortest {
        let metres = dice.between(shortest, 2 * shortest) as f64;
        bearing += dice.between(-10, 10) as f64 / 100.0;
        (east, north) = (east + metres * bearing.sin(), north + metres * bearing.cos());
        junctions.push(Junction::with_defaults(east as i64, north as i64));
    }

    let mut plan = road_through(junctions, dice.between(2, 7) as usize);
    plan.weather.wind_east = dice.between(-1, 1) as f64;
    for stretch in &mut plan.stretches {
        stretch.speed = dice.between(42, 50);
        stretch.width = dice.between(13, 17);
        stretch.silt = dice.between(6, 12);
    }

    for from in (0..plan.junctions.len()).step_by(dice.between(2, 40) as usize) {
        let (to, start) = (plan.junctions.len(), plan.junctions[from]);
        plan.junctions.push(Junction { east: start.east + 100, ..start });
        plan.stretches
            .extend([(from, to), (to, from)].map(|(a, b)| Stretch::with_defaults(a, b, 30)));
    }
    plan
}

#[test]
fn carts_save_most_of_the_loss_on_any_surveyed_road() {
    let mut dice = Dice(1);
    for number in 0..16 {
        let shortest = [18, 40, 100, 250][number % 4];
        assert_carts_save_two_thirds(
            &surveyed_road(&mut dice, shortest),
            &format!("road {number}"),
        );
    }
}
