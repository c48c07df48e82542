# Dust on the Haul Road

A library for a mine's planning program in Rust. Give it roads, weather, truck circuits and water
carts. A second at a time, it dries each stretch, raises dust behind wheels and drifts it downwind,
and sends carts where it expects their water to save the most time. It returns the truck minutes
lost to dust, slippery ground and following a cart, and keeps plain queueing apart from those.

## Run the example planner

    stet build --lib rust haulroad.stet -o dist/rust
    cargo run --manifest-path hosts/rust/Cargo.toml

It asks how many carts a small pit needs on a summer's day, and then charts each hour.

    Truck minutes lost in the shift
    carts   dust  slippery   cart  queueing  water (kL)  tonnes
        0  187.7      76.1    0.0      50.7           0   69600
        1   17.2      81.1   11.1      46.9         665   72000
        2    6.3      83.5   10.2      46.4         721   72000
        3    4.6      84.8   12.4      52.1         745   72000

## Use it in your program

Build the crate as above, and add `stet_haulroad = { path = "dist/rust" }` to your dependencies.

```rust
use stet_haulroad::{Cart, Circuit, Junction, Leg, Mine, Plan, Ramp, Stretch, Truck, Weather};

fn main() -> Result<(), Box<dyn std::error::Error>> {
    // Distances are in metres, speeds in km/h, and depths of water in microns.
    let ramp = Some(Ramp { slippery_above: 250, crawl_at: 1200, water_limit: 400 });
    let mut plan = Plan::with_defaults(
        vec![Junction { east: 0, north: 0, height: -80 }, Junction::with_defaults(1000, 0)],
        vec![
            Stretch { ramp, ..Stretch::with_defaults(0, 1, 20) }, // From, to and speed.
            Stretch { ramp, ..Stretch::with_defaults(1, 0, 40) },
        ],
        Weather::with_defaults(900), // Microns of evaporation an hour.
    );
    plan.circuits = vec![Circuit {
        legs: vec![Leg { stretch: 0, stop_seconds: 45 }, Leg { stretch: 1, stop_seconds: 75 }],
    }];
    plan.trucks = vec![Truck::with_defaults(0); 4];
    plan.standpipes = vec![1];
    plan.carts = vec![Cart::with_defaults(1, 75_000)]; // Its junction, and its litres.

    let mut mine = Mine::new(&plan)?;
    mine.run(8 * 3600)?;
    println!("{:.1?}", mine.report()?.lost_minutes);
    Ok(())
}
```

Call `run` again to carry on, and `report` whenever you want a point on a chart. A report also has
the losses of each truck and stretch, where each vehicle is, and the water used.
[src/plan.stet](src/plan.stet) and [src/report.stet](src/report.stet) explain every field. A number
that's out of range is rejected, and a plan that doesn't fit together fails with a `BadPlan` that
says where.

Twelve hours of 120 trucks, 10 carts and 1,000 stretches take about 4 seconds and 14 MB. The dust
model and the defaults are plausible, but aren't fitted to any mine. Tune `silt`, `damp_at`,
`hazy_above` and `blind_at` against your own records before you rely on the minutes.

Draw stretches long enough to take a second or more, which is 14 metres at 50 km/h. A shorter one
still takes a whole second, and a plan is refused if that adds more than two seconds and more than
1% to any circuit's driving.

## Limits

**To judge your carts, compare the total minutes lost, queueing included, with a run that has no
carts.** A cart can cost more time than it saves, and the minutes lost following it aren't all of
its cost.

- Queueing is a fourth cause, even for trucks that dust or a cart bunched up.
- Carts choose by what they expect, without trying their choices on a copy of the mine. They don't
  foresee that they'll bunch the trucks, or that trucks would spread out on a dry road. So they may
  go on watering a road where it doesn't pay.
- A cart only fetches water if it expects the tankful to repay the drive, or to hold up no truck. So
  a slow one that's far from a standpipe may spray its first load and then stay parked.
- A lane is one-way. A queue that doesn't fit piles up at the start of its stretch, and never blocks
  a junction.
- A ramp's limit is on its average depth. In rain, the spot behind a cart can be wetter.

## What's proved

These hold for every plan that's accepted, and for calls that return.

- **A cart never sprays more than it carries.** What it has sprayed is what it loaded less what's
  left, and what's left is between nothing and its capacity. All the spray on the roads came out of
  a tank, and no tank fills faster than the plan says. That it only loads at a standpipe is tested.
- **A cart sets aside no more than its heaviest spray** when it begins a pass, and sprays only what
  it set aside. That it does so just once on each pass is tested.
- **A cart never wets a ramp beyond the supplied limit.** A ramp only ends a call above both its
  limit and its earlier depth by the rain that fell in that call, less evaporation, to within a
  millilitre. With no rain, it ends within its limit or no wetter than it began. The depth is the
  average over the plan's width and length, to the nearest metre, and a report rounds it up. That
  roads dry as fast as they should, and get all of the rain, is tested.
- **Trucks keep their order on a single lane.** Each truck is on exactly one lane, the one that its
  circuit gives. Vehicles join at the back, and leave from the front once they've reached the end.
  A truck only leaves by finishing its leg, so it can't drop out and join again. Once a vehicle has
  set off, it stays the plan's gap behind those ahead on its stretch, to the nearest second of
  driving. That each cart is on the right lane is tested.
- **Every lost truck second is charged to exactly one cause.** In every report, each truck's working
  seconds and its four kinds of loss add up to the time that has run, and for each cause the
  stretches' losses and the fleet's minutes come to the same as the trucks'. A lane counts a second
  as lost exactly when the vehicle had road ahead and didn't advance, and the truck is charged with
  the lane's cause. That's the one passed on by the vehicle ahead if it was held up, and otherwise
  what slowed it. Standing at a lane's end counts as work. A truck is given no longer to stand than
  the plan says, the lane counts that down, and the truck moves on in the second that it runs out.
- **The answer is the same however the time is split.** Two calls of `run` leave a mine exactly as
  one call for their total does.

The proof of causes stops at what each vehicle meets. Given a level of dust and a depth of water,
it's proved that dust is only blamed above `hazy_above`, that ground is only blamed on a ramp above
`slippery_above`, that the one which slows a truck more is picked, and that a blinded truck doesn't
move. It's only tested that each vehicle is given the right dust, depth and speed, that each lane is
moved once a second, and that no stop is cut short.

## What's only tested

Drying, dust, speeds, the choice of trips and doses, accepting good plans and refusing bad ones, and
the Rust caller.

Random pits, in which every kind of number in the plan varies, run for up to an hour. Each second is
compared with a plain model in [tests/](tests/) that shares no code with the library. From the plan
alone, and the carts' choices of road and spray, it works out each stretch's water, the dust, each
lane's order and the cause of every lost second. Each truck also has to be behind an unhindered one by
just what it was charged. On random roads, a lone truck's time is compared with distance over speed.

The carts' choices are checked against their limits in the plan, against every other trip along a
line of stretches, and by examples. These rules are tested on random cases too:

- The order in which carts are listed changes nothing but their numbers, and of those that are free
  together, the one that would help most chooses first.
- No cart takes to the road, for water or to spray, expecting to cost the trucks more than it saves
  them.
- A road is refused just when it's drawn too finely.

## What's checked at run time

The ranges of the plan's numbers, indexes and arithmetic, and that a cart is on the lane where it's
expected. It isn't proved that these checks pass. One that fails reaches Rust as an error.
