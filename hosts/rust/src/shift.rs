//! Runs a plan through a shift, and charts what it cost.

use std::error::Error;
use stet_haulroad::{LostMinutes, Mine, Plan, Report};

const HOURS: usize = 8;
const TONNES_PER_LOAD: i64 = 240;
const MINUTES_PER_MARK: f64 = 4.0;

/// Returns the report at the end of each hour.
pub fn run(plan: &Plan) -> Result<Vec<Report>, Box<dyn Error>> {
    let mut mine = Mine::new(plan)?;
    let mut reports = Vec::new();
    for _ in 0..HOURS {
        mine.run(3600)?;
        reports.push(mine.report()?);
    }
    Ok(reports)
}

pub fn tonnes(report: &Report) -> i64 {
    report.trucks.iter().map(|truck| truck.laps * TONNES_PER_LOAD).sum()
}

pub fn by_cause(lost: &LostMinutes) -> [f64; 4] {
    [lost.dust, lost.slippery_ground, lost.following_cart, lost.queueing]
}

/// Draws a bar for each hour, with a different mark for each cause of lost time.
pub fn chart(hours: &[Report]) -> String {
    let mut chart = format!(
        "Each mark is {MINUTES_PER_MARK} truck minutes: # dust, ~ slippery, c cart, . queueing\n"
    );
    let mut before = [0.0; 4];
    for (hour, report) in hours.iter().enumerate() {
        let after = by_cause(&report.lost_minutes);
        chart += &format!("hour {} |", hour + 1);
        for (cause, mark) in ["#", "~", "c", "."].iter().enumerate() {
            let marks = (after[cause] - before[cause]) / MINUTES_PER_MARK;
            chart += &mark.repeat(marks.round() as usize);
        }
        chart.push('\n');
        before = after;
    }
    chart
}
