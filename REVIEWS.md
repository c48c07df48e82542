# Reviews

## 2027-01-08, after overspray

One bug, and it's of speed. I found no wrong answer, lost water or panic.

### What I tried
All of it was from a Rust caller, against the built crate.
- 10,000 random pits of two hours each, half of them with numbers at the ends of their ranges. In
  every second, each stretch got just its share of what left the tanks, and no sprayed ramp was over
  its limit. Listing the carts in another order, or running in one call, changed nothing.
- 1,500 pits with no overspray, whose final reports were the same as before the ticket.
- 3,000 pits of six hours, looking for carts that drive for nothing, or idle in dust.
- Long roads of up to 2,000 stretches, 100 carts, a 60-day run, new weather every second, and
  numbers that are out of range.

### Bug: slower carts make a shift on a long road take minutes to run
**Input.** What isn't given is the default.
- A straight, level road has junctions 0 to 1,000, each 20 metres east of the last.
- Stretches 0 to 999 run out, and 1,000 to 1,999 run back, all at 50 km/h.
- One circuit takes them in order. It stops for 45 seconds after leg 999, and 60 after leg 1,999.
- There are 60 trucks, and truck `t` starts on leg `t * 2000 / 60`. Evaporation is 900.
- Junction 0 has a standpipe with no supply, and ten carts of 120,000 litres with `speed: 20`.
- Call `run(12 * 3600)`.

**The right answer** takes seconds, as it does with carts of 30 km/h. It's an ordinary 20 km haul
road, drawn no finer than README.md allows, and 20 km/h is an ordinary speed for a cart. README.md
gives 7 seconds for 1,000 stretches and twice the trucks, and 30 in its worst case.

**What it did.** It took nearly five minutes. At README.md's own size, it took 82 seconds.

| The same 20 km road | Carts | Seconds to run |
|-|-|-|
| 2,000 stretches of 20 m | none | 2.3 |
| | ten at 30 km/h | 5.5 |
| | ten at 25 km/h | 27 |
| | ten at 20 km/h | **288** |
| | four at 20 km/h | **104** |
| 1,000 stretches of 40 m | ten at 30 km/h | 2.7 |
| | ten at 20 km/h | **82** |
| 200 stretches of 200 m | ten at 20 km/h | 2.7 |

### Known gaps, for the owner to decide
README.md or NOTES.md names each of these, so they aren't counted as bugs. The figures are all the
truck minutes lost in a shift. The ticket's short road loses 95 with no cart, and 0.3 with a cart
that has no overspray.

1. **A full ramp opposite stops a cart from watering its own stretch,** and it keeps trying. This is
   the open question in NOTES.md. The ramp needn't have a limit of 0, and the overspray can be tiny.
   Make the short road's way back a ramp that never gets slippery:
   - With a limit of 0 and an overspray of just 1, it loses 190.
   - With a limit of 50 and an overspray of 50, it loses 161.
   - With a limit of 400, 1,500 microns left by a storm and evaporation of 100, an overspray of 1
     loses 175, against 0.5 with none.
2. **A cart keeps making the opposite ramp slippery.** Make the way back a ramp 8 metres wide, with
   `slippery_above` 250, and `crawl_at` and `water_limit` 1,200. An overspray of 50 loses 746, of
   which 679 are to slippery ground. The ticket asks for carts that don't foresee this.
3. **A cart won't fetch water along a road that no truck uses, if that road is fast.** Put the short
   road's only standpipe 3 km north of junction 0, on a two-way service road, and slow the cart to
   15 km/h. If that road's speed is 50, the cart never refills, and 77 are lost. If it's 15, which
   changes no vehicle's speed, the cart refills, and 7 are lost.
4. **Scarce water can make carts worse than none.** The example pit loses 315 with no carts, and 343
   with two at a supply that pumps 5 litres a second. The large mine loses 4,850 with none, and
   6,900 on bores of 20 kL an hour.
5. **A cart can keep making trips on which it sprays nothing,** with no overspray. In one random
   pit, it drove for two of the last three hours without laying a drop. The trucks lost 435 in six
   hours, against 379 without it. README.md only warns that a cart may water where it doesn't pay.

### What README.md calls proved
On a scratch copy, each of these four slips left all 151 claims proved, and each failed tests.
README.md now calls those parts tested.
- A cart at one standpipe is filled from another.
- The loop over the carts puts their spray on stretch 0, without going through `spray_step`.
- A moving cart passes on dust as the cause to the trucks behind it.
- Every lost second is charged to stretch 0.
