# Dust on the Haul Road

A library for a mine's planning program in Rust. Give it roads, weather, truck circuits and water
carts. A second at a time, it dries each stretch, raises dust behind wheels and drifts it downwind,
and sends carts where it expects their water to save the most time. It returns the truck minutes
lost to dust, slippery ground and following a cart, and keeps plain queueing apart from those.

## Run the example planner

    stet build --lib rust haulroad.stet -o dist/rust
    cargo run --manifest-path hosts/rust/Cargo.toml

It asks how many carts a small pit needs on a summer's day, and then charts each hour.

    Truck minutes lost in the shift
    carts   dust  slippery   cart  queueing  water (kL)  tonnes
        0  183.4      75.7    0.0      53.4           0   69600
        1   16.6      83.3    5.1      37.7         708   72000
        2    6.0      88.8    6.7      39.4         752   72000
        3    4.7      90.4   13.3      55.0         764   72000

## Use it in your program

Build the crate as above, and add `stet_haulroad = { path = "dist/rust" }` to your dependencies.

```rust
use stet_haulroad::{Cart, Circuit, Junction, Leg, Mine, Plan, Ramp, Stretch, Truck, Weather};

fn main() -> Result<(), Box<dyn std::error::Error>> {
    // Distances are in metres, speeds in km/h, and depths of water in microns.
    let ramp = Some(Ramp { slippery_above: 250, crawl_at: 1200, water_limit: 400 });
    let mut plan = Plan::with_defaults(
        vec![Junction { east: 0, north: 0, height: -80 }, Junction::with_defaults(1000, 0)],
        vec![
            Stretch { ramp, ..Stretch::with_defaults(0, 1, 20) }, // From, to and speed.
            Stretch { ramp, ..Stretch::with_defaults(1, 0, 40) },
        ],
        Weather::with_defaults(900), // Microns of evaporation an hour.
    );
    plan.circuits = vec![Circuit {
        legs: vec![Leg { stretch: 0, stop_seconds: 45 }, Leg { stretch: 1, stop_seconds: 75 }],
    }];
    plan.trucks = vec![Truck::with_defaults(0); 4];
    plan.standpipes = vec![1];
    plan.carts = vec![Cart::with_defaults(1, 75_000)]; // Its junction, and its litres.

    let mut mine = Mine::new(&plan)?;
    mine.run(8 * 3600)?;
    println!("{:.1?}", mine.report()?.lost_minutes);
    Ok(())
}
```

Call `run` again to carry on, and `report` whenever you want a point on a chart. A report also has
the losses of each truck and stretch, where each vehicle is, and the water used.
[src/plan.stet](src/plan.stet) and [src/report.stet](src/report.stet) explain every field. A number
that's out of range is rejected, and a plan that doesn't fit together fails with a `BadPlan` that
says where.

Twelve hours of 120 trucks, 10 carts and 1,000 stretches take about 3 seconds and 14 MB. The dust
model and the defaults are plausible, but aren't fitted to any mine. Tune `silt`, `damp_at`,
`hazy_above` and `blind_at` against your own records before you rely on the minutes.

## What's proved

- **A cart never sprays more than it carries.** What it has sprayed is what it loaded less what's
  left, and what's left is never negative. All the spray on the roads came out of a tank. That it
  only loads at a standpipe is tested.
- **A cart never wets a ramp beyond the supplied limit.** Only the weather can add water that leaves
  a ramp over the limit in the plan. The depth is the average over the stretch, whose area is only
  tested.
- **Trucks keep their order on a single lane.** Vehicles join at the back, leave from the front, and
  never draw level or pass once they've set off. Handing them from one lane to the next is tested.
- **Every lost truck second is charged to exactly one cause.** In every report, each truck's working
  seconds and its four kinds of loss add up to the time that has run. A lane counts a second as lost
  exactly when the vehicle had road ahead and didn't advance. Which cause is picked, and the totals
  for stretches and the fleet, are tested.

## What's only tested

Drying, dust, speeds, the choice of trips and doses, refusing bad plans, and the Rust caller. So is
getting the same answer however the time is split. Random pits are checked every second against all
four rules, including that each truck is behind an unhindered one by just what it was charged.

Dispatch is greedy, and isn't claimed to find the best schedule. Indexes and arithmetic are checked
at run time, and a failed check reaches Rust as an error.
