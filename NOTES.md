# Notes

## Rules that must always hold
1. No accepted run exceeds a speed limit while any part of the train is inside it, even when leaving
   a stop.
2. An accepted run stops at the platform, and never needs more brakes than the train has. No plan
   that's shown or counted as arriving, with all motors or one out, sets off where the train couldn't
   move, or stops on a descent where its brakes couldn't hold it.
3. Journey times match a plain version to the second.
4. No tested plan, or combination of the legs' tested plans, keeps the timetable for less energy than
   the best plan, or a row's time for less than that row.
5. Driven as printed, the train is at rest at every stop for its whole dwell, and arrives nowhere later
   than printed. A run that's late, even by part of a second, is never shown as on time.
6. A mistake in a train or a line is refused, and never turned into a timetable.
7. A report is the same as if every plan had been driven to its end, on any number of cores.
8. Every plan that's shown, with all motors or one out, passes km 0 at the line's starting speed. If
   that's 0 or isn't given, the train starts from rest, and the report has no word of that speed.
9. Without `--time`, the report is exactly that of giving the timetable that it prints.

## Other rules
**The input**
- Gradients may not overlap, nor may tunnels, and nothing may end past the line's end. An unknown field
  is refused, and so is a number far outside any railway's range, with that range in the message.
- Gradients and tunnels act on the part of the train that's in them. Where none is listed, and behind
  the start, the line is level and in the open. Where no limit is listed, the top speed applies.

**Driving**
- A train never brakes to hold its cruising speed, so a descent may take it up to the limit. One that
  starts above its cruising speed rolls down to it. A descent that beats the brakes is entered slowly.
- The starting speed costs no energy, and braking it away returns energy. Energy is what's drawn from
  the wire less what's returned, so it can be negative.
- A train that falls below 0.5 km/h short of the platform has stalled. One at rest also stalls unless
  its pull, which is nothing when coasting, is more than the constant drag plus the gradient under it.
  A plan that stalls isn't accepted, but counts as tested.
- A standing train is held on any climb, however steep. Forces on it that are within a millionth of a
  newton count as equal.

**The plans that are tested**
- The cruising speeds run evenly, in tenths of a km/h, from the most that the train reaches on the leg,
  counting its starting speed, down to half of that, or to the timetable's average speed if that's
  lower. The average is the whole line's, without the dwells, and is ignored if they leave no time.
- The coasting points run evenly from the earliest that could reach the leg's platform, which may be
  its start, to the platform itself, which means never coasting. Each is moved up to where a step
  starts, so the power goes off just where the report says. Points that then coincide count once.

**Choosing**
- A journey takes its legs' times, each rounded up to whole seconds, plus the dwells. `--time` is
  rounded down. The auxiliary power during the dwells is in a journey's energy, and in no leg's.
- Of punctual journeys with the same energy, the quickest is chosen, and then the one that's quicker on
  the first leg whose times differ. Of a leg's plans with the same time and energy, it's the first to
  coast, and then the one with the higher cruising speed.
- If no plan is on time, the trade-off is still printed, but there's no chart or motor-out study.

**Lines that can't be driven**
- A line is refused if the train stalls at full power, or if the brakes can only meet a limit or stop
  at a platform from below 0.5 km/h. It's also refused unless, at every stop and at the line's end, the
  brakes plus the constant drag are more than a descent's push on the standing train.
- A descent is named by the `from_m` of the steepest that's under the train where the brakes fall short,
  and the earlier of two that are as steep. That place is the leg's platform, if they can't hold the
  train there. Otherwise it's the middle of the last step from which even a train at 0.5 km/h would overrun.
- A start is refused if it's above the top speed or the limit at km 0, or too fast to brake for a limit
  or the first platform. The message gives the highest speed that would do.
- If several legs can't be driven, the message is about the first.

**With a motor out**
- The motor takes its equal share of the force and the power for the whole journey, and none of the
  brakes or the regeneration. Being late or stalling then doesn't change the exit code.
- The report gives the delay at the end, or the first stall, if every leg's plan and every dwell is
  kept. It also says whether other plans can still keep the timetable.
- For that advice, each leg's cruising speeds are spread afresh, from the weaker train's highest, and
  the time is shared out afresh. The best plan, as a whole, stays the advice if it does better than all
  of those.

**The chart**
- Each column shows the speed where its lowest limit is, and any braking or pulling in it. One that
  holds a stop shows speed 0. A stop between two columns belongs to the later.
