# Notes

## Open questions
- **Should input that's too slow for 10 m steps be refused?** Today it gets a report with no warning,
  and its times can be seconds or minutes out, either way. README.md has the cases. The plain version
  takes the same steps, so the two still match. The alternatives are to refuse such input, or to take
  finer steps at low speed, which means reworking the model and its proofs.
- **Should a plan keep some speed in hand?** With a slack timetable, the cheapest plan may roll in at
  walking pace, so that coasting 5 m early would stall. It's accepted today. A least speed, such as
  10 km/h, would cost a little energy.
- **Is one coasting point enough?** A plan here is one cruising speed and one point after which the
  power stays off. It doesn't also coast up to a lower limit in the middle of the line, which would
  save a little more on a line that has many.
- **What is "on time"?** The spec names no timetable. Here it means no later than `--time`, and
  without that option, no later than the fastest run plus 5%.
- **Which delay is "the delay with one motor out"?** Both readings are printed: how much later the
  best plan arrives, and whether another plan can still keep the timetable.

## Rules that must always hold
1. No accepted run exceeds a speed limit while any part of the train is inside it.
2. An accepted run stops at the platform, and never needs more brakes than the train has.
3. Journey times match a plain version to the second.
4. The chosen plan uses the least energy of those tested that stop at the platform on time.
5. A run that's late, even by part of a second, is never shown as on time.
6. A mistake in a train or a line is refused, and never turned into a timetable.
7. A report is the same as if every plan had been driven to its end, on any number of cores.

## Other rules
- The cruising speeds run evenly from the most that the train reaches down to half of that, or down
  to the timetable's average speed if that's lower. They're in tenths of a km/h.
- The coasting points run evenly from the earliest that could reach the platform to the platform
  itself, which means never coasting. Each is moved up to where a step starts, so the power goes off
  just where the report says. Points that then coincide count once.
- A train never brakes to hold its cruising speed, so a descent may take it up to the limit.
- A train that falls below 0.5 km/h short of the platform has stalled, and its run isn't accepted.
- Journey times are rounded up to whole seconds, and `--time` is rounded down.
- Of punctual runs with the same energy, the quickest is chosen. Of those with the same time too, it's
  the first to coast, and then the one with the higher cruising speed.
- Energy is what's drawn from the wire less what's returned, so it can be negative.
- Gradients and tunnels act on the part of the train that's in them. Where none is listed, and behind
  the start, the line is level and in the open. Where no limit is listed, the top speed applies.
- Gradients may not overlap, nor may tunnels, and nothing may end past the platform. An unknown field
  is refused, and so is a number far outside any railway's range, with that range in the message.
- A descent that beats the brakes is entered slowly enough. If the brakes can only meet a limit or
  stop at the platform from below 0.5 km/h, the line is refused.
- A motor that's out takes its equal share of the force and the power for the whole journey. The
  brakes and regeneration are unchanged. Being late or stalling then doesn't change the exit code.
- With a motor out, the cruising speeds are spread afresh, from the weaker train's highest. The best
  plan stays the advice if it does better than all of those.
- If no plan is on time, the trade-off is still printed, but there's no chart or motor-out study.
- Each column of the chart shows the speed where its lowest limit is, and any braking or pulling in it.
