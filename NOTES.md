# Notes

## Open questions
- **Is one coasting point enough?** A plan here is one cruising speed and one point after which the
  power stays off. It doesn't also coast up to a lower limit in the middle of the line, which would
  save a little more on a line that has many.
- **What is "on time"?** The spec names no timetable. Here it means no later than `--time`, and
  without that option, no later than the fastest run plus 5%.
- **Which delay is "the delay with one motor out"?** Both readings are printed: how much later the
  best plan arrives, and whether another plan can still keep the timetable.

## Rules that must always hold
1. No accepted run exceeds a speed limit while any part of the train is inside it.
2. An accepted run stops at the platform, and never needs more brakes than the train has.
3. Journey times match a plain version to the second.
4. The chosen plan uses the least energy of those tested that stop at the platform on time.
5. A run that's late, even by part of a second, is never shown as on time.
6. A mistake in a train or a line is refused, and never turned into a timetable.
