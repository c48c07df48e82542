# Notes

## Open questions
None.

## Rules that must always hold
1. A cart never sprays more than it carries.
2. A cart never wets a ramp beyond the supplied limit, even by overspray.
3. Trucks keep their order on a single lane.
4. Every lost truck second is charged to exactly one cause.
5. The same plan and weather give the same answer, however the time is split into calls.
6. No cart takes to the road, for water or to spray, expecting to cost the trucks more than it saves
   them.
7. The order in which carts are listed changes nothing but their numbers.
8. No water comes from nowhere. A store's start and inflow equal its level, spill and draw, and it's
   never below empty or above capacity. All that carts load after starting was drawn at a standpipe.
9. A supply fills one cart at a time, in turn, no faster than its rate.
10. Every millilitre that leaves a tank is reported on exactly one stretch. The opposite gets the
    cart's overspray, as far as it has room, and the cart's own gets the rest of each second's
    water. What the opposite has no room for stays in the tank, and takes nothing from the cart's
    own.

## Other rules
Roads and dust
- A stretch's area is its width times its length along the slope, to the nearest metre.
- Water that a stretch can't hold runs off in the next second, so one report may still show it.
- Rain, or the water that a ramp starts with, can put it over its limit. Carts then add none.
- Only ramps get slippery, and a stretch is a ramp only if the plan says so, whatever its grade.
- The weather is the same over the whole mine, and the last change holds for ever.
- Dust from trucks and carts drifts level with the wind, spreads to 42 metres, and settles in a
  minute. A truck senses it 30 metres ahead. Nothing is random.

Refusals
- In judging whether a road is drawn too finely, a stretch's true time is its length, to the nearest
  metre, over its speed. Stops are left out, and a circuit counts even if it has no trucks. The
  refusal names the first such circuit and its first leg under a second, or a service road's first
  stretch under a second.
- A plan is refused for a supply where there's no standpipe, a second supply at one junction, or a
  store or cart that starts above its capacity.
- Of several faults, these come last, in this order: a circuit that's too fine, each supply in turn,
  each cart's starting load, and a service road that's too fine.

Traffic
- A stretch's driving time is rounded up or down to whole seconds, whichever keeps the first circuit
  that uses it closer to its true time, or else its service road. It's at least one.
- A branch is any junction but one where a one-way or two-way road simply carries on.
- Nothing overtakes, even a cart or a truck that's loading.
- The gap is rounded to the nearest second at the stretch's speed, so it can be shorter or longer
  than the plan's.
- After a truck leaves a stop on a stretch that's shorter than the gap, the queue waits at the
  start for as long as the rest of the gap would take a truck on that ground, dust aside. It waits
  again behind each vehicle that waited. That's queueing. No truck waits for itself, and a cart only
  waits if another truck is behind it.
- A slowed vehicle moves a whole second's distance at a time, and takes what's left of its last
  second to the next stretch, where it drives at that one's speed.
- Vehicles that reach a junction in the same second go on in the order of the stretches they came
  by.

Lost time
- A truck that waits for another to load, tip or merge is queueing.
- A truck that's held up by the vehicle ahead is charged to what last delayed that one on the
  stretch. If nothing did, it's following a cart or queueing.
- A cart that's free to move passes on slippery ground if a wet ramp holds it below both its own
  speed and the stretch's, and otherwise following a cart.
- If dust and ground slow a truck equally, it's charged to dust.

Carts
- A cart ignores dust, and slows on a wet ramp.
- Carts judge a stretch by its traffic, by what its dust would have cost if it were dry, wherever
  that drifts, and by the next hour of rain and evaporation. So none sets off before trucks
  have run. A cart's own dust slows trucks, but is no reason to spray.
- Neighbouring stretches that are each under a kilometre form a section. It follows the first
  circuit with trucks that uses them, until that turns back. Half of what each one's dust would cost
  is shared over the section, by length, speed, silt and number of trucks.
- A dose has to save a second, or in a section, its stretch's share of one by length.
- The carts' memory fades by a factor of e each half hour, so they may water a stretch for some
  hours after trucks have stopped meeting the dust that it would raise.
- Apart from overspray, a stretch is only sprayed if it would be raising dust five minutes later,
  and by one cart at a time.
- Of the carts that are free in the same second, the one whose trip is expected to help most
  chooses and sets off first, and so on among the rest. Help is the truck time gained for each
  second of the cart's own. A drive for water counts the trips that it's for, but books none of
  them. Carts that fill where they stand choose before all of those.
- A resting cart has no say, so a far one can take a job during a near one's rest.
- A tie goes to the cart with the lower `start`, and then by `capacity`, `speed`, `heaviest_spray`,
  `fill_per_second`, starting load and `overspray`. Only carts that are alike in all seven go by the
  plan's order.
- The price of water is taken off what each dose is expected to save, and so off each trip and each
  drive for water. It's never reported as lost time, and filling a tank costs nothing.
- A link ends at a branch, a standpipe or a cart's start. A stretch of over 250 metres is a
  link itself. A cart only stops or turns where one ends.
- A trip's water goes first to the links where it saves the most, and likewise within a link. A cart
  drives over one without spraying if it would save too little for the time that the water takes to
  replace.
- A cart may make a ramp somewhat slippery, within its limit, if the dust would cost more.
- A cart never goes where it can't come back from. With no job, it stays parked and looks again in
  20 seconds.
- It rests for 20 seconds after each trip. Parking, waiting and filling are off the road.

Overspray
- Only a stretch between the same two junctions can be an opposite. Other junctions in the same
  places don't count.
- A second's water is the most that keeps the cart's own stretch within its limit. What either
  stretch is denied isn't made up later in the pass.
- Carts that spray in the same second go by the tie rule, so the first gets a ramp's last room.

Supplies
- Each second, a store's inflow arrives before any is drawn. Weather doesn't touch a store.
- A supply fills at the lesser of its rate and the cart's. Carts wait in the order that they became
  ready, and by the tie rule within a second. The next turn begins the second after one ends.
- A turn ends when the cart is full, or in a second when the store can't keep up that rate. The cart
  gets what's left in that second.
- A report shows a cart as filling if the next second is its turn, and as waiting if it's another's.
- What's drawn at a standpipe that's listed twice is reported under its first entry.

Going for water
- A cart that isn't full wants water when it starts or ends a trip at a standpipe. Elsewhere it
  wants water when it's under a quarter full, or when a trip would only pay with a full tank.
- A cart that's left short rests 20 seconds. Until it next drives or fills, it chooses like one away
  from a standpipe. So with a quarter of a tank or more and no work, it stays parked, even while the
  store spills.
- In picking a standpipe, it counts its seconds of driving there, waiting, filling and, if it would
  be left short, resting. Ties go to the nearest.
- It allows for inflow. If it has to drive, it expects to wait for those that arrive no later than
  it does, and doesn't count water that it would take from the rest. So it never races one that's on
  its way, though a cart that's standing at the supply may take that one's water.
- It never drives to, or queues at, a standpipe where it expects none. If it arrives and then
  expects none, it's left short without queueing.
- The water has to save more than the drive there and back to the cart's work costs, unless it
  expects to hold up no truck either way. That water is all that the cart would then carry, or just
  what it would get if it's only topping up, with a quarter of a tank or more.
- If the drive doesn't pay and it can't fill where it stands, it sprays what it has left if that
  pays.
- If it carries more than it could add from its turn and twelve hours of inflow, it first sprays
  what it has, if that pays. That doesn't stop it from topping up where a trip ends.
- Water is worth what the trips that the cart would choose from the standpipe would save. Each
  link counts once, with each stretch as it will be when it's next due after the turn, up to an hour
  ahead.
