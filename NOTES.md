# Notes

## Open questions
- **May Down's last row say that it saves 521.0 kWh, where the owner's case has 520.9?** The saving is
  520.958 in the program's 32-bit steps, and 520.937 in 64-bit ones. The row has always said 521.0, and
  other arithmetic would move last digits in reports that have to stay the same. So it's left as it is,
  and test/standing/down.txt differs from the case in that one cell.

## Rules that must always hold
1. No accepted run exceeds a speed limit while any part of the train is inside it, even when leaving
   a stop.
2. An accepted run stops at the platform, and never needs more brakes than the train has.
3. Journey times match a plain version to the second.
4. The chosen plan uses the least energy of those tested that stop at the platform on time.
5. A run that's late, even by part of a second, is never shown as on time.
6. A mistake in a train or a line is refused, and never turned into a timetable.
7. A report is the same as if every plan had been driven to its end, on any number of cores.
8. No combination of the legs' tested plans keeps the timetable for less energy than the best plan, or
   a row's time for less than that row.
9. The train is at rest at every stop for its whole dwell, and, driven as printed, arrives nowhere
   later than printed.
10. Every plan that's shown, with all motors or one out, passes km 0 at the line's starting speed.
11. A line with no starting speed, or one of 0, gets the report of a start from rest, with no word of
    that speed, and takes no longer to plan for it.
12. Without `--time`, the report is exactly that of giving the timetable that it prints.
13. No plan that's shown or counted as arriving, with all motors or one out, sets off where the train
    couldn't move, or stops on a descent where its brakes couldn't hold it.

## Other rules
- Stops cut the line into legs, and a line with none is one leg. A leg's platform is its end. Each leg
  has its own grid, and its plan is one cruising speed and one point after which the power stays off.
- Only the first leg starts at the starting speed, and the clock starts as the nose passes km 0. That
  speed costs no energy, and braking it away returns energy as usual.
- A train that's standing at a stop is held, however steep the climb, and only has to be able to start
  again. The line's ends are treated in the same way.
- A train at rest sets off only if its pull, which is nothing when coasting, is more than the constant
  drag plus the gradient under it where it stands. Otherwise it stalls there, and its plan still counts
  as tested. Forces on a standing train that are within a millionth of a newton count as equal.
- Positions count from the line's start, and so do the 10 m steps, which a stop cuts short. Input
  that's too slow for such steps isn't refused.
- A journey takes its legs' times, each rounded up to whole seconds, plus the dwells. It uses its legs'
  energy, plus auxiliary power during the dwells.
- On time means no later than `--time`, rounded down. Without that option, it means no later than the
  legs' total at full power plus 5%, rounded up, plus the dwells.
- The cruising speeds run evenly from the most that the train reaches down to half of that, or down
  to the timetable's average speed if that's lower, whether or not it was given. They're in tenths of a
  km/h. The average is the whole line's, without the dwells, and is ignored if they leave no time. The
  starting speed counts as one that the train reaches.
- The coasting points run evenly from the earliest that could reach the platform to the platform
  itself, which means never coasting. Each is moved up to where a step starts, so the power goes off
  just where the report says. Points that then coincide count once. A plan may coast from km 0.
- A train never brakes to hold its cruising speed, so a descent may take it up to the limit. One that
  starts above its cruising speed rolls down to it.
- A train that falls below 0.5 km/h short of the platform has stalled, and its run isn't accepted.
  There's no other least speed.
- If several legs can't be driven, the message is about the first.
- Of punctual journeys with the same energy, the quickest is chosen, and then the one that's quicker on
  the first leg whose times differ. Of a leg's plans with the same time and energy, it's the first to
  coast, and then the one with the higher cruising speed.
- Energy is what's drawn from the wire less what's returned, so it can be negative.
- Gradients and tunnels act on the part of the train that's in them. Where none is listed, and behind
  the start, the line is level and in the open. Where no limit is listed, the top speed applies.
- Gradients may not overlap, nor may tunnels, and nothing may end past the platform. An unknown field
  is refused, and so is a number far outside any railway's range, with that range in the message.
- A descent that beats the brakes is entered slowly enough. If the brakes can only meet a limit or
  stop at the platform from below 0.5 km/h, the line is refused. So it is unless, at every stop and at
  the line's end, the brakes plus the constant drag are more than a descent's push on the standing train.
- That refusal names the `from_m` of the steepest descent under the train where the brakes fall short,
  and the earlier of two that are as steep. That place is the leg's platform, if they can't hold the
  train there. Otherwise it's the middle of the last step from which even a train at 0.5 km/h would overrun.
- A start that needs every last bit of the brakes may be refused, since rounding can lower the braking
  curve by a hair.
- A motor that's out takes its equal share of the force and the power for the whole journey. The
  brakes and regeneration are unchanged. Being late or stalling then doesn't change the exit code.
- With a motor out, the report gives the delay at the end, or the first stall, if every leg's plan and
  every dwell is kept. It also says whether other plans can still keep the timetable.
- For that advice, each leg's cruising speeds are spread afresh, from the weaker train's highest, and
  the time is shared out afresh. The best plan, as a whole, stays the advice if it does better than all
  of those.
- If no plan is on time, the trade-off is still printed, but there's no chart or motor-out study.
- Each column of the chart shows the speed where its lowest limit is, and any braking or pulling in it.
  One that holds a stop shows speed 0. A stop between two columns belongs to the later.
