//! Asks how many water carts the pit needs on a summer's day, and how large a bore.

use planner::{pit, shift};
use std::error::Error;
use stet_haulroad::Report;

const COLUMNS: &str = "   dust  slippery   cart  queueing  water (kL)  tonnes";

fn main() -> Result<(), Box<dyn Error>> {
    let mut shifts = Vec::new();
    println!("Truck minutes lost in the shift");
    println!("carts{COLUMNS}");
    for carts in 0..=3 {
        let hours = shift::run(&pit::plan(carts))?;
        println!("{carts:5}{}", row(&hours));
        shifts.push(hours);
    }

    println!("\nWith two carts, a 100 kL store, and a bore of this many kL an hour");
    println!(" bore{COLUMNS}");
    for kilolitres in [0, 20, 40, 60, 120] {
        let hours = shift::run(&pit::plan_with_bore(2, kilolitres * 1000))?;
        println!("{kilolitres:5}{}", row(&hours));
    }

    print!("\nWith no carts\n{}", shift::chart(&shifts[0]));
    print!("\nWith two carts\n{}", shift::chart(&shifts[2]));
    Ok(())
}

fn row(hours: &[Report]) -> String {
    let report = hours.last().expect("a shift has hours");
    let [dust, slippery, cart, queueing] = shift::by_cause(&report.lost_minutes);
    let water = report.carts.iter().map(|cart| cart.sprayed).sum::<i64>() / 1_000_000;
    let tonnes = shift::tonnes(report);
    format!("{dust:7.1}{slippery:10.1}{cart:7.1}{queueing:10.1}{water:12}{tonnes:8}")
}
