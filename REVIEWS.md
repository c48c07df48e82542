# Reviews

## 2027-01-08, after overspray

One bug, and it's of speed. I found no wrong answer, lost water or panic.

### What I tried
All of it was from a Rust caller, against the built crate.
- 10,000 random pits of two hours each, half of them with numbers at the ends of their ranges. In
  every second, each stretch got just its share of what left the tanks, and no sprayed ramp was over
  its limit. Listing the carts in another order, or running in one call, changed nothing.
- 1,500 pits with no overspray, whose final reports were the same as before the ticket.
- 3,000 pits of six hours, looking for carts that drive for nothing, or idle in dust.
- Long roads of up to 2,000 stretches, 100 carts, a 60-day run, new weather every second, and
  numbers that are out of range.

### Bug: slower carts make a shift on a long road take minutes to run
**Input.** What isn't given is the default.
- A straight, level road has junctions 0 to 1,000, each 20 metres east of the last.
- Stretches 0 to 999 run out, and 1,000 to 1,999 run back, all at 50 km/h.
- One circuit takes them in order. It stops for 45 seconds after leg 999, and 60 after leg 1,999.
- There are 60 trucks, and truck `t` starts on leg `t * 2000 / 60`. Evaporation is 900.
- Junction 0 has a standpipe with no supply, and ten carts of 120,000 litres with `speed: 20`.
- Call `run(12 * 3600)`.

**The right answer** takes seconds, as it does with carts of 30 km/h. It's an ordinary 20 km haul
road, drawn no finer than README.md allows, and 20 km/h is an ordinary speed for a cart. README.md
gives 7 seconds for 1,000 stretches and twice the trucks, and 30 in its worst case.

**What it did.** It took nearly five minutes. At README.md's own size, it took 82 seconds.

| The same 20 km road | Carts | Seconds to run |
|-|-|-|
| 2,000 stretches of 20 m | none | 2.3 |
| | ten at 30 km/h | 5.5 |
| | ten at 25 km/h | 27 |
| | ten at 20 km/h | **288** |
| | four at 20 km/h | **104** |
| 1,000 stretches of 40 m | ten at 30 km/h | 2.7 |
| | ten at 20 km/h | **82** |
| 200 stretches of 200 m | ten at 20 km/h | 2.7 |

### Known gaps, for the owner to decide
README.md or NOTES.md names each of these, so they aren't counted as bugs. The figures are all the
truck minutes lost in a shift. The ticket's short road loses 95 with no cart, and 0.3 with a cart
that has no overspray.

1. **A full ramp opposite stops a cart from watering its own stretch,** and it keeps trying. This is
   the open question in NOTES.md. The ramp needn't have a limit of 0, and the overspray can be tiny.
   Make the short road's way back a ramp that never gets slippery:
   - With a limit of 0 and an overspray of just 1, it loses 190.
   - With a limit of 50 and an overspray of 50, it loses 161.
   - With a limit of 400, 1,500 microns left by a storm and evaporation of 100, an overspray of 1
     loses 175, against 0.5 with none.
2. **A cart keeps making the opposite ramp slippery.** Make the way back a ramp 8 metres wide, with
   `slippery_above` 250, and `crawl_at` and `water_limit` 1,200. An overspray of 50 loses 746, of
   which 679 are to slippery ground. The ticket asks for carts that don't foresee this.
3. **A cart won't fetch water along a road that no truck uses, if that road is fast.** Put the short
   road's only standpipe 3 km north of junction 0, on a two-way service road, and slow the cart to
   15 km/h. If that road's speed is 50, the cart never refills, and 77 are lost. If it's 15, which
   changes no vehicle's speed, the cart refills, and 7 are lost.
4. **Scarce water can make carts worse than none.** The example pit loses 315 with no carts, and 343
   with two at a supply that pumps 5 litres a second. The large mine loses 4,850 with none, and
   6,900 on bores of 20 kL an hour.
5. **A cart can keep making trips on which it sprays nothing,** with no overspray. In one random
   pit, it drove for two of the last three hours without laying a drop. The trucks lost 435 in six
   hours, against 379 without it. README.md only warns that a cart may water where it doesn't pay.

### What README.md calls proved
On a scratch copy, each of these four slips left all 151 claims proved, and each failed tests.
README.md now calls those parts tested.
- A cart at one standpipe is filled from another.
- The loop over the carts puts their spray on stretch 0, without going through `spray_step`.
- A moving cart passes on dust as the cause to the trucks behind it.
- Every lost second is charged to stretch 0.

## 2027-01-08, a second look

Two bugs. In both, the answer depends on how finely the same road is drawn. The bug of speed above
is still open.

### What I tried
All of it was from a Rust caller, against the built crate. Only the first line found anything.
- The same roads, and the example pit, drawn in longer and shorter stretches.
- 1,500 random pits of four hours. Each gave the same answer when it was moved onto a national grid,
  turned a quarter with its wind, or put in one plan with a distant pit. So it did with its weather
  restated in more changes, and with its standpipes reversed and listed twice.
- 16 mines on threads at once, one mine handed between threads, and 20,000 rounds of good and refused
  plans, over which memory didn't grow.
- An empty plan, an infinite price, a wind that's NaN, huge indexes and a year of weather by the
  minute. Setting up 200,000 stretches, and shifts of 1,000 trucks or on a grid of 256 standpipes.
- README.md's two tables, which are still right.

### Bug 1: on a road drawn in short stretches, carts double the dust that they should lay
**Input.** What isn't given is the default.
- A straight, level road of 6 km has junctions 0 to `n`, evenly spaced to the east.
- Stretches 0 to `n - 1` run out, and `n` to `2n - 1` run back, all at 50 km/h.
- One circuit takes them in order. It stops for 45 seconds at the far end, and 60 at junction 0.
- There are three trucks, and truck `t` starts on leg `t * 2 * n / 3`. Evaporation is 900.
- Junction 0 has a standpipe with no supply, and three carts of 75,000 litres with `speed: 50`.
- Call `run(12 * 3600)`.

**The right answer** is that the carts save most of the lost time, however the road is drawn. Water
is free, they're as fast as the trucks, and it takes a fifth of their shift to keep the whole road
damp. SPEC.md sends them where they'll help most, and README.md allows stretches down to 14 metres.

**What it did.** With short stretches, the carts spent most of the shift driving without spraying,
and the trucks lost up to twice as much as with no carts. Nearly all of it was to dust.

| Each stretch | Minutes lost, no carts | With the carts | kL sprayed | Shift spent driving, not spraying |
|-|-|-|-|-|
| 6,000 m | 105 | 1.6 | 2,016 | 9% |
| 500 m | 108 | 27 | 1,332 | 26% |
| 100 m | 109 | **95** | 902 | 54% |
| 50 m | 110 | **180** | 714 | 69% |
| 20 m | 123 | **246** | 458 | 71% |

So one map tells a planner that carts remove 98% of the loss, and another that they should be sold.
README.md warns that a cart can cost more than it saves by bunching trucks, but not that the drawing
decides it, or that carts can add dust.
- With two trucks, the carts take 37 minutes to 0.5 on one stretch each way, and 44 to 136 at 20 m.
- At 20 m, one cart loses 129, two lose 184 and three lose 246.
- Busier roads suffer less. With six trucks, the carts leave 10 minutes, or 217 at 20 m, of about
  500. The example pit with two carts loses 6 minutes to dust, or 35 if it's drawn every 25 metres.

### Bug 2: a cart drives a service road at the wrong speed, even above its own
**Input.** What isn't given is the default.
- Take bug 1's road, but 2 km long with `n` of 4, and five trucks that start on leg `t * 8 / 5`.
- A level, two-way service road runs 4,200 metres north from junction 0, in equal stretches at
  50 km/h. No circuit uses it. The only standpipe is at its far end.
- Junction 0 has one cart of 75,000 litres, with `speed: 50` and `load: Some(0)`.
- Call `run(1)` until the cart is filling, and count the reports in which it's driving.

**The right answer** is 302 seconds, which is 4,200 metres at 50 km/h. The program gives just that
for stretches of 20, 21 and 100 metres if the plan also has a circuit, with no trucks, along the road.

**What it did.** The plan was accepted each time, and the drive took from 210 to 400 seconds on
stretches that README.md allows.

| Each stretch | Seconds to drive | The cart's km/h | Minutes lost in 12 hours | With the empty circuit |
|-|-|-|-|-|
| 4,200 m | 302 | 50 | 40 | 41 |
| 100 m | 294 | 51 | 45 | 41 |
| 21 m | **400** | 38 | 54 | 40 |
| 20 m | **210** | 72 | 33 | 40 |

### More known gaps, for the owner to decide
README.md or NOTES.md names each of these, so they aren't counted as bugs.

1. **Only a circuit is refused for being drawn too finely.** Draw bug 2's service road every 5 metres,
   and it's accepted. The drive takes 840 seconds, and the trucks lose 133 minutes against 40.
2. **The gap is only kept within a stretch, so a short last stretch speeds up a shovel.** Take a 2 km
   road like bug 1's, in two stretches each way, with no silt, no carts and 12 trucks. If the stretch
   that ends in the 60-second stop is 50 metres or more, they make 672 laps. At 20 metres they make
   708. With 40 trucks at 10 km/h, it's 535 against 622, so production is 16% too high.
3. **A slow cart can be much worse than none on a long road.** Take bug 1's road with `n` of 4 and 12
   trucks. They lose 1,937 minutes with no cart, and 2,373 with one of 20 km/h. With three trucks
   and `n` of 1, three carts at the default speed take 105 to 212.
