use stet_haulroad::{Cart, Circuit, Junction, Leg, Mine, Plan, Ramp, Stretch, Truck, Weather};

fn main() -> Result<(), Box<dyn std::error::Error>> {
    // Distances are in metres, speeds in km/h, and depths of water in microns.
    let ramp = Some(Ramp { slippery_above: 250, crawl_at: 1200, water_limit: 400 });
    let mut plan = Plan::with_defaults(
        vec![Junction { east: 0, north: 0, height: -80 }, Junction::with_defaults(1000, 0)],
        vec![
            Stretch { ramp, ..Stretch::with_defaults(0, 1, 20) }, // From, to and speed.
            Stretch { ramp, ..Stretch::with_defaults(1, 0, 40) },
        ],
        Weather::with_defaults(900), // Microns of evaporation an hour.
    );
    plan.circuits = vec![Circuit {
        legs: vec![Leg { stretch: 0, stop_seconds: 45 }, Leg { stretch: 1, stop_seconds: 75 }],
    }];
    plan.trucks = vec![Truck::with_defaults(0); 4];
    plan.standpipes = vec![1];
    plan.carts = vec![Cart::with_defaults(1, 75_000)]; // Its junction, and its litres.

    let mut mine = Mine::new(&plan)?;
    mine.run(8 * 3600)?;
    println!("{:.1?}", mine.report()?.lost_minutes);
    Ok(())
}
