//! Asks how many water carts the pit needs on a summer's day.

use planner::{pit, shift};
use std::error::Error;

fn main() -> Result<(), Box<dyn Error>> {
    let mut shifts = Vec::new();
    println!("Truck minutes lost in the shift");
    println!("carts   dust  slippery   cart  queueing  water (kL)  tonnes");
    for carts in 0..=3 {
        let hours = shift::run(&pit::plan(carts))?;
        let report = hours.last().expect("a shift has hours");
        let [dust, slippery, cart, queueing] = shift::by_cause(&report.lost_minutes);
        let water = report.carts.iter().map(|cart| cart.sprayed).sum::<i64>() / 1_000_000;
        let tonnes = shift::tonnes(report);
        println!("{carts:5}{dust:7.1}{slippery:10.1}{cart:7.1}{queueing:10.1}{water:12}{tonnes:8}");
        shifts.push(hours);
    }

    print!("\nWith no carts\n{}", shift::chart(&shifts[0]));
    print!("\nWith two carts\n{}", shift::chart(&shifts[2]));
    Ok(())
}
