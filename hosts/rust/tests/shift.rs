//! Runs the small pit through whole shifts.

use planner::{pit, shift};
use stet_haulroad::{LostMinutes, Report};

fn summer_shift(carts: usize) -> Vec<Report> {
    shift::run(&pit::plan(carts)).unwrap()
}

#[test]
fn a_cart_lays_most_of_the_dust_and_raises_production() {
    let (dry, watered) = (summer_shift(0).pop().unwrap(), summer_shift(1).pop().unwrap());
    assert_eq!(dry.lost_minutes.following_cart, 0.0);
    assert!(watered.lost_minutes.following_cart > 0.0);
    assert!(watered.lost_minutes.dust < dry.lost_minutes.dust / 4.0);
    assert!(shift::tonnes(&watered) > shift::tonnes(&dry));
}

#[test]
fn the_books_balance_every_hour() {
    for report in summer_shift(2) {
        for truck in &report.trucks {
            assert_eq!(truck.working_seconds + truck.lost.total().unwrap(), report.seconds);
        }
        for cart in &report.carts {
            assert_eq!(cart.sprayed + cart.carrying, cart.loaded);
        }
    }
}

#[test]
fn a_larger_bore_lays_more_dust_and_its_water_is_all_accounted_for() {
    let mut dust = Vec::new();
    for inflow in [0, 40_000, 120_000] {
        let report = shift::run(&pit::plan_with_bore(2, inflow)).unwrap().pop().unwrap();
        let (supply, drawn) = (&report.supplies[0], report.standpipes[0].drawn);
        assert_eq!(supply.inflow, 8 * inflow * 1000);
        assert_eq!(100_000_000 + supply.inflow, supply.level + supply.spilled + drawn);
        assert_eq!(report.carts.iter().map(|cart| cart.loaded - 75_000_000).sum::<i64>(), drawn);
        dust.push(report.lost_minutes.dust);
    }
    assert!(dust[0] > dust[1] && dust[1] > dust[2]);
}

#[test]
fn the_chart_shows_each_hour_and_not_the_running_total() {
    let mut hours = summer_shift(0)[..2].to_vec();
    hours[0].lost_minutes =
        LostMinutes { dust: 8.0, slippery_ground: 0.0, following_cart: 0.0, queueing: 4.0 };
    hours[1].lost_minutes =
        LostMinutes { dust: 12.0, slippery_ground: 8.0, following_cart: 4.0, queueing: 4.0 };
    assert!(shift::chart(&hours).ends_with("hour 1 |##.\nhour 2 |#~~c\n"));
}
