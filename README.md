# Dust on the Haul Road

Driverless trucks slow down or stop for dust, so mines water their roads. But a wet ramp makes a
truck crawl, and a water cart holds up those behind it. This library tells a mine's planning
program, in Rust, how those costs balance, so that a planner can decide how many carts and how much
water the mine needs.

You give it roads, weather, truck circuits, water carts and the supplies that fill them. A second at
a time, it dries each stretch of road, raises dust behind wheels and drifts it downwind, and sends
carts where it expects their water to save the most time. It returns the truck minutes lost to dust,
slippery ground and following a cart, and keeps plain queueing apart from those.

## Run the example planner

You need `stet` and `cargo`. Run these from the top of this folder:

    stet build --lib rust haulroad.stet -o dist/rust
    cargo run --manifest-path hosts/rust/Cargo.toml

The planner asks how many carts a small pit needs on a summer's day, and how large a bore has to
feed them. It prints these tables, and then charts each hour.

    Truck minutes lost in the shift
    carts   dust  slippery   cart  queueing  water (kL)  tonnes
        0  187.7      76.1    0.0      50.7           0   69600
        1   17.2      79.7    4.7      37.4         711   72000
        2    6.3      83.0   10.8      45.4         735   72000
        3    4.2      88.3   14.9      57.6         754   72000

    With two carts, a 100 kL store, and a bore of this many kL an hour
     bore   dust  slippery   cart  queueing  water (kL)  tonnes
        0   74.7      78.9    4.0      35.1         249   72000
       20   52.2      80.3    6.7      50.4         381   72000
       40   27.6      80.5    8.7      36.3         491   72000
       60   19.7      81.4    9.8      42.6         584   72000
      120    7.9      84.1   11.5      47.8         737   72000

## Use it in your program

Build the crate as above, and add `stet_haulroad = { path = "dist/rust" }` to your dependencies.
This program runs four trucks and a cart on one ramp for eight hours. To try it, add
`--bin one_ramp` to the `cargo run` above.

```rust
use stet_haulroad::{Cart, Circuit, Junction, Leg, Mine, Plan, Ramp, Stretch, Truck, Weather};

fn main() -> Result<(), Box<dyn std::error::Error>> {
    // Distances are in metres, speeds in km/h, and depths of water in microns.
    let ramp = Some(Ramp { slippery_above: 250, crawl_at: 1200, water_limit: 400 });
    let mut plan = Plan::with_defaults(
        vec![Junction { east: 0, north: 0, height: -80 }, Junction::with_defaults(1000, 0)],
        vec![
            Stretch { ramp, ..Stretch::with_defaults(0, 1, 20) }, // From, to and speed.
            Stretch { ramp, ..Stretch::with_defaults(1, 0, 40) },
        ],
        Weather::with_defaults(900), // Microns of evaporation an hour.
    );
    plan.circuits = vec![Circuit {
        legs: vec![Leg { stretch: 0, stop_seconds: 45 }, Leg { stretch: 1, stop_seconds: 75 }],
    }];
    plan.trucks = vec![Truck::with_defaults(0); 4];
    plan.standpipes = vec![1];
    plan.carts = vec![Cart::with_defaults(1, 75_000)]; // Its junction, and its litres.

    let mut mine = Mine::new(&plan)?;
    mine.run(8 * 3600)?;
    println!("{:.1?}", mine.report()?.lost_minutes);
    Ok(())
}
```

It prints:

    LostMinutes { dust: 3.3, slippery_ground: 23.6, following_cart: 13.2, queueing: 11.8 }

Call `run` again to carry on, and `report` whenever you want a point on a chart. A report also has
the losses of each truck and stretch, where each vehicle is, and the water used.
[src/plan.stet](src/plan.stet) and [src/report.stet](src/report.stet) explain every field. A number
that's out of range is rejected, and a plan that doesn't fit together fails with a `BadPlan` that
says where.

### Scarce water

Unless the plan says otherwise, carts start full, water is free, and a standpipe never runs dry and
fills any number of carts at once. To plan on less, import `Supply` too, and add any of these lines
before `Mine::new`:

```rust
let store = Supply::with_defaults(1, 100_000, 50); // Junction, litres, and litres a second.
plan.supplies = vec![Supply { level: Some(40_000), inflow: 6000, ..store }]; // Inflow is hourly.
plan.carts[0].load = Some(0);
plan.water_price = 30.0; // Truck seconds for a kilolitre.
```

A supply is a store and the bore that feeds it, and it fills one cart at a time. Reports give what
was drawn at each standpipe, each supply's level, inflow and spill, and how long each cart has
waited for its turn.

### Overspray

A cart's side sprays can throw up to half of its water across the centre line:

```rust
plan.carts[0].overspray = 25; // A whole percent, from 0 to 50.
```

That share lands on the opposite stretch, which is the first in the plan that joins the same two
junctions the other way. It's ordinary water there, and is reported as sprayed there. If there's no
opposite, all of the water lands on the cart's own stretch.

A ramp opposite gets only as much of its share as its limit leaves room for, and the rest stays in
the tank. The cart's own stretch gets no more or less for that. A limit on its own stretch turns the
whole spray down.

## Limits

### Drawing the roads

A stretch is one lane, driven one way, so a two-way road is two stretches. Water is spread evenly
over a stretch, and a ramp's limit is on its average depth. In rain, the spot behind a cart can be
wetter, so split a long ramp for a finer answer.

**Draw stretches long enough to take a second or more,** which is 14 metres at 50 km/h. A shorter
one still takes a whole second, and a plan is refused if that adds more than two seconds and more
than 1% to any circuit's driving.

If the plan has carts, the same goes for a service road, which is one that no circuit uses. But it's
timed and judged afresh from each branch to the next, and five stretches under a second are always
accepted there. So each branch can put a drive out by half a second, and by up to five more with
such a crossing. Both are at the road's speed, and grow for a slower cart. A road with a branch
every 20 metres can be out by a third, so leave out side roads that nothing needs.

**Compare fleets on one map, since how finely a road is drawn still matters.** Carts judge
neighbouring stretches under a kilometre together, and drive the shortest of them in links of up to
250 metres. These are the minutes lost in twelve hours on a straight road of 6 km with free water,
first with no carts and then with three:

| Each stretch | 3 trucks, 50 km/h carts | 6 trucks, 50 km/h carts | 6 trucks, 30 km/h carts |
|-|-|-|-|
| 6,000 m | 104, 2 | 496, 10 | 496, 372 |
| 1,000 m | 109, 8 | 506, 6 | 506, 248 |
| 500 m | 108, 2 | 505, 8 | 505, 258 |
| 100 m | 109, 2 | 506, 7 | 506, 184 |
| 20 m | 123, 4 | 565, 13 | 565, 241 |

So carts that keep up with the trucks save over nine tenths on each map. For slower ones, what's
left can differ twofold or more, since they can only pull off where a link ends.

**With a price on water, the drawing can matter much more than that table shows.** These are the
minutes that two trucks lose in twelve hours on a straight road of 2,400 metres, where the carts are
three of 50 km/h:

| Each stretch | No carts | Free water | A price of 2 |
|-|-|-|-|
| 1,200 m | 79.9 | 1.3 | 1.7 |
| 20 m | 95.5 | 1.2 | 28.4 |

### Dust and traffic

- The dust model and the defaults are plausible, but aren't fitted to any mine. Tune `silt`,
  `damp_at`, `hazy_above` and `blind_at` against your own records before you rely on the minutes.
- A queue that doesn't fit piles up at the start of its stretch, and never blocks a junction.
- The gap between vehicles isn't kept across a junction, except behind a stop. So a queue passes a
  shovel at the same pace however short the last stretch is, unless dust or a cart slows it as it
  moves up.

### How carts choose

- Carts choose by what they expect, without trying their choices on a copy of the mine. They don't
  foresee that they'll bunch the trucks, or that trucks would spread out on a dry road. So they may
  go on watering a road where it doesn't pay.
- A cart only fetches water if it expects the tankful to repay the drive, or to hold up no truck. So
  a slow one that's far from a standpipe may spray its first load and then stay parked.
- A cart expects trucks to gather behind it even on a road that has none. So a slow one that fills
  at the end of a long service road may never come back.
- Carts choose trips and doses as though all of a dose would land on their own stretch. They only
  notice overspray as water that's already on a road, so they don't foresee that it will make a ramp
  slippery. It doesn't book the opposite stretch, so another cart may spray that one meanwhile.

### Supplies

- **A store of no capacity never delivers,** since inflow spills before a cart can take it. To plan
  a bore that has no store, set both `capacity` and `fill_per_second` to one second's inflow, which
  is 10 for 36,000 litres an hour. If that isn't a whole number, round the rate up, and have the
  store hold half a minute's inflow, which covers a cart's rest between turns.
- A cart picks a standpipe by litres for each of its own seconds, counting only the drive there. If
  that drive doesn't pay, it doesn't try the second best, except where it stands.
- It allows for carts that are queueing or driving for water, at their usual speeds. It doesn't
  foresee those that are still spraying, so it can arrive to a longer queue or an empty store.
- It plans one turn at a time, and never ends one early. So a supply with a slow pump can keep it
  while the roads dry, and a bore that's slower than the pump gives it many short turns.
- A low cart collects from a small bore until it's a quarter full, or has twelve hours of inflow.
  One that's left short with a quarter or more only takes another turn when a trip needs it.

### Prices

**If water is scarce, try a few prices.** Without one, carts spend it on any dust that's worth the
drive, and save none for a worse road or a hotter hour.

Take the large mine in [the Rust tests](hosts/rust/tests/large_mine.rs), which has 120 trucks and 10
carts on ten roads of 7.5 km, drawn in 1,000 stretches. In twelve hours with no carts, it loses
about 4,850 minutes. On ten bores of 20 kL an hour it loses 4,700 with free water, and 3,850 at 20
seconds a kilolitre.

A price is yours to choose, and is the same at every standpipe and hour. It's weighed against the
next hour's expected saving, for about 16 sizes of dose. It isn't a budget.

### How long a run takes

Twelve hours of that large mine take about 6 seconds and 6 MB. Carts that idle among dusty roads
keep weighing them, so that becomes 13 seconds with a price, and 13 to 22 with ten small bores.

One 20 km road of 1,000 stretches, with 60 trucks, takes 4 seconds with ten carts of 30 km/h, 5 at
20 km/h, and 8 at 15 km/h or less. With a side road at each of its junctions, it takes 30 seconds at
20 km/h.

### Reading the answer

- **To judge your carts, compare the total minutes lost, queueing included, with a run that has no
  carts.** A cart can cost more time than it saves, and the minutes lost following it aren't all of
  its cost.
- A wait at a shovel is queueing, even for trucks that dust or a cart bunched up.
- A larger bore, or a lower price, can lose more minutes than a smaller or a higher one, since more
  trips bunch the trucks. Compare several, and don't trust small differences.

## What's proved

`stet prove --thorough` proves these for every plan that's accepted, and for calls that return. Each
says no more than its words, and the next section lists what they leave to tests.

- **A cart never sprays more than it carries.** What it has sprayed is what it loaded less what's
  left, and what's left is between nothing and its capacity. All the spray on the roads came out of
  a tank, and no tank fills faster than the plan says.
- **A cart sprays only what it has set aside.** Each time that it begins a pass, it sets aside no
  more than its heaviest spray over its own stretch.
- **The step that sprays for one second wets only the cart's own stretch and its opposite.** The
  opposite gets the plan's share of what leaves the tank, rounded down, as far as it has room. The
  cart's own gets its whole part of the second's water, or all that its own limit allows, however
  full the opposite is. The opposite is the first in the plan that joins the same junctions the
  other way. With none, the cart's own gets it all.
- **A cart never wets a ramp beyond the supplied limit,** even by overspray. With no rain, a ramp
  ends each call within its limit, or no wetter than it began. Anything above that is rain that fell
  in the call, to within a millilitre. The limit is on the ramp's average depth, which a report
  rounds up.
- **No water comes from nowhere.** In every report, a store's start and inflow equal its level, its
  spill and what was drawn at its standpipe. Its level is between empty and full, and its inflow is
  the plan's, rounded down to a millilitre. Together, the carts have loaded just what was drawn at
  all the standpipes. A cart only loads while it's at a standpipe.
- **A supply fills one cart at a time, no faster than its rate.** Only the cart at the front of its
  queue loads there. Carts join at the back, and leave from the front once they've stopped filling.
- **Trucks keep their order on a single lane.** Each truck is on exactly one lane, the one that its
  circuit gives. Vehicles join at the back, and leave from the front once they've reached the end.
  A truck only leaves by finishing its leg, so it can't drop out and join again. Once a vehicle has
  set off, it stays the plan's gap behind those ahead on its stretch, to the nearest second of
  driving.
- **Every lost truck second is charged to exactly one cause.** In every report, each truck's working
  seconds and its four kinds of loss add up to the time that has run. For each cause, the trucks,
  the stretches and the fleet's minutes come to the same total. When a lane moves, a second is lost
  exactly when a truck has road ahead and doesn't advance. Standing at a lane's end is work, and
  lasts no longer than the plan's stop.
- **A truck with a clear road is charged to whichever of dust and ground slows it more,** given the
  dust and the water that it meets. Dust is only blamed above `hazy_above`, and ground only on a
  ramp above `slippery_above`. A blinded truck doesn't move.
- **A delay is passed back along a queue.** A truck that's held up by a vehicle that lost the second
  too is charged to the same cause. If that one was loading or tipping, it's charged to queueing,
  and so is a wait on a short stretch for a stop to clear.
- **The answer is the same however the time is split.** Two calls of `run` leave a mine exactly as
  one call for their total does.

## What's only tested

`stet test --thorough --scripts` tests these, and none of them is proved.

- **Plans.** Good plans are accepted, and bad ones are refused for the right fault.
- **Weather and dust.** Roads dry as fast as they should, and get all of the rain. Each vehicle
  meets the right dust and depth of water, and those slow it by the right amount.
- **Traffic.** Each lane moves once a second, each cart is on the right lane, and no stop is cut
  short. A truck waits for a stop to clear just when it should, and for the right time.
- **Lost time.** A loss is reported on the right stretch. A truck that's held up by a moving
  vehicle, as a cart often is, is charged to the right cause.
- **Spraying.** A cart sets water aside just once on each pass. It sprays by the proved step alone,
  once for each step that it drives, and each second has the right amount of water.
- **Filling.** A cart's water is taken from the standpipe where it is. Carts join a queue when
  they're ready and in the right order, a turn ends when it should, and the seconds that they wait
  are counted.
- **The carts' choices.** Their trips, doses and standpipes, and what a price does to those, follow
  the rules in [NOTES.md](NOTES.md).
- **The Rust caller.** It gets the library's answers and refusals, and the two programs above print
  what's shown.

### How they're tested

Random pits, in which every kind of number in the plan varies, run for up to an hour. Each second is
compared with a plain model in [tests/](tests/) that shares no code with the library. From the plan
alone, and the carts' choices of road and spray, it works out each stretch's water, the dust, each
lane's order and the cause of every lost second. Each truck also has to be behind an unhindered one
by just what it was charged. On random roads, a lone truck's time is compared with distance over
speed. Where there are supplies, the model takes only when each cart comes to fill, and works out
each store's level, its queue and every turn.

The carts' choices are checked against their limits in the plan, and by examples. These rules are
tested on random cases too:

- Along a line of stretches, no other trip that ends where a link does would save more for each of a
  cart's seconds, if each link's water is spread evenly over its dusty stretches.
- The order in which carts are listed changes nothing but their numbers, and of those that are free
  together, the one that would help most chooses first.
- No cart takes to the road, for water or to spray, expecting to cost the trucks more than it saves
  them.
- What a cart expects from a store, behind a given line of carts, is just what it would get. No cart
  queues for nothing.
- A supply that never falls short gives a lone cart the same shift as no supply.
- A circuit is refused just when it's drawn too finely. A service road is either refused or driven
  in its true time, and a cart goes to the nearer of two standpipes however their roads are drawn.
- A queue passes a stop at the same pace on a short stretch as on a long one. On a wet ramp, that's
  to within a step at a crawl.
- Carts that keep up with the trucks save at least two thirds of the loss on a surveyed road.

The Rust tests time slow carts on long roads, against the same run with no carts.

## What's checked at run time

The library checks the ranges of the plan's numbers, its own indexes and arithmetic, and that a cart
is on the lane where it's expected. It isn't proved that these checks pass. One that fails reaches
Rust as an error.
