//! Times the carts' choices on long roads, against the same shift with no carts.

mod roads;

use roads::{straight_road, with_carts};
use std::time::{Duration, Instant};
use stet_haulroad::{Mine, Plan};

/// Returns how many times as long three hours take to run with ten carts of this speed. The two
/// mines take turns, so that other work on the computer slows both alike.
fn slowdown(plan: &Plan, speed: i64) -> f64 {
    let mut mines = [plan, &with_carts(plan, 10, 120_000, speed)].map(|p| Mine::new(p).unwrap());
    let mut times = [Duration::ZERO; 2];
    for _minute in 0..3 * 60 {
        for (mine, time) in mines.iter_mut().zip(&mut times) {
            let start = Instant::now();
            mine.run(60).unwrap();
            *time += start.elapsed();
        }
    }
    times[1].div_duration_f64(times[0])
}

#[test]
fn carts_of_20_or_30_km_an_hour_add_little_to_the_run_of_a_long_road() {
    for speed in [30, 20] {
        let slowdown = slowdown(&straight_road(20_000, 40, 60), speed);
        assert!(slowdown < 5.0, "{slowdown:.1} times as long at {speed} km/h");
    }
}

#[test]
fn carts_of_any_speed_are_quick_to_choose_however_the_road_is_drawn() {
    for (metres, every) in [(12_000, 15), (20_000, 40), (30_000, 130)] {
        for speed in [5, 15, 25] {
            let slowdown = slowdown(&straight_road(metres, every, 60), speed);
            assert!(slowdown < 8.0, "{slowdown:.1} times as long at {speed} km/h, every {every} m");
        }
    }
}
