# Notes

## Open questions
- **Which cause gets a wait at the shovel?** The spec names three causes, and says that every lost
  second has exactly one. A truck that waits for another to load, or to merge, fits none of them.
  Those seconds go to a fourth cause, `queueing`, so that they don't inflate the other three.
- **Can a single lane carry traffic both ways?** Here each stretch is one lane, one way, and a
  two-way road is two stretches. Opposing trucks never take turns on a lane.

## Rules that must always hold
1. A cart never sprays more than it carries.
2. A cart never wets a ramp beyond the supplied limit.
3. Trucks keep their order on a single lane.
4. Every lost truck second is charged to exactly one cause.
5. The same plan and weather give the same answer, however the time is split into calls.
