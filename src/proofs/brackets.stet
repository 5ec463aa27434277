// Why a pair of lanes bounds each plan of its range, a coasting point at a time.
part of brackets

spec fn are_alternating(pushes: Row, push: F32) -> Bool {
  every lane in 0..lanes.width {
    identical(pushes[lane], if lane % 2 == 0 { push } else { -push })
  }
}

spec fn are_pairs(cruise_squared: Row, ranges: [[TenthsOfKmh]]) -> Bool {
  opaque
  ranges.size <= ranges_per_block and every k, range in ranges {
    every cruise in range {
      cruise_squared[2 * k + 1] <= runs.squared_speed(cruise) <= cruise_squared[2 * k]
    }
  }
}

spec fn are_squared_in_order(a: TenthsOfKmh, b: TenthsOfKmh) -> Bool {
  a > b or runs.squared_speed(a) <= runs.squared_speed(b)
}

proof fn squares_keep_order(a: TenthsOfKmh, b: TenthsOfKmh) { claim are_squared_in_order(a, b) }

proof fn start_pushed(course: Course, trains: Lanes, pushes: Row, push: F32) {
  require trains.have_cruised(course, 0)
    and are_alternating(pushes, push)
    and pushing.is_push(push, course)
  claim trains.have_been_pushed(course, pushes, 0)

  pushing.push_is_small(push, course)
}

// A train with this cruising speed is between the two at this cutoff.
spec fn Pair.surround(self, course: Course, cruise: F32, cutoff: Size) -> Bool {
  opaque
  train = motion.cruised(course, cruise, cutoff) else return true
  @are_around(train, course, cutoff)
}

spec fn Pair.are_around(self, train: Progress, course: Course, cutoff: Size) -> Bool {
  1e-8 <= @push <= 10.0
    and motion.can_be_at(course, cutoff, train)
    and @fast is some(fast)
    and motion.can_be_at(course, cutoff, fast)
    and train.squared <= fast.squared
    and pushing.is_no_later(fast.seconds, train.seconds, cutoff)
    and if @slow is some(slow) {
      motion.can_be_at(course, cutoff, slow)
        and slow.squared <= train.squared
        and pushing.has_spent_less(slow, train, F64(@push) * F64(cutoff))
    } else {
      true
    }
}

spec fn allows_from(
  least: F64,
  course: Course,
  cutoff: Size,
  train: Progress,
  plan: Plan,
  deadline: Int,
) -> Bool {
  end = motion.rolled(course, train, cutoff, course.steps.size) else return true
  allows(least, runs.billed(course, plan, end.seconds, end.drawn), deadline)
}

spec fn Pair.bounds(self, least: F64, course: Course, cutoff: Size, deadline: Int) -> Bool {
  opaque
  every train: Progress {
    every plan: Plan {
      if @are_around(train, course, cutoff) {
        allows_from(least, course, cutoff, train, plan, deadline)
      }
    }
  }
}

spec fn allows_plan(
  least: F64,
  course: Course,
  survey: Survey,
  point: Int,
  cruise: Int,
  deadline: Int,
) -> Bool {
  if survey.points.outcome(course, point, cruise) is some(run) {
    allows(least, run, deadline)
  } else {
    true
  }
}

// It bounds the range's plans that coast from the first `count` points.
spec fn bounds_up_to(
  least: F64,
  course: Course,
  survey: Survey,
  range: [TenthsOfKmh],
  count: Int,
  deadline: Int,
) -> Bool {
  opaque
  least <= F64.infinity() and every point in 0..count {
    every cruise in range { allows_plan(least, course, survey, point, cruise, deadline) }
  }
}

proof fn Pair.is_in_lanes(
  self,
  course: Course,
  trains: Lanes,
  pushes: Row,
  ranges: [[TenthsOfKmh]],
  k: Int,
  cutoff: Size,
) {
  require pushing.is_push(@push, course)
    and are_alternating(pushes, @push)
    and cutoff <= course.steps.size
  require trains.have_been_pushed(course, pushes, cutoff)
    and are_pairs(trains.cruise_squared, ranges)
    and 0 <= k < ranges.size
  require identical(@fast, trains.train(2 * k)) and identical(@slow, trains.train(2 * k + 1))
  claim every cruise in ranges[k] { @surround(course, runs.squared_speed(cruise), cutoff) }

  prove trains.lane_has_been_pushed(2 * k, course, pushes, cutoff)
    and trains.lane_has_been_pushed(2 * k + 1, course, pushes, cutoff)
  prove every cruise in ranges[k] { @surround(course, runs.squared_speed(cruise), cutoff) } by {
    @surround_between(
      course,
      trains.cruise_squared[2 * k + 1],
      runs.squared_speed(cruise),
      trains.cruise_squared[2 * k],
      cutoff,
    )
  }
}

proof fn Pair.surround_between(
  self,
  course: Course,
  lowest: F32,
  cruise: F32,
  highest: F32,
  cutoff: Size,
) {
  require pushing.is_push(@push, course)
    and cutoff <= course.steps.size
    and 0.0 <= lowest <= cruise <= highest <= 1e6
  require identical(@fast, pushing.pushed(course, highest, @push, cutoff))
  require identical(@slow, pushing.pushed(course, lowest, -@push, cutoff))
  claim @surround(course, cruise, cutoff)

  pushing.push_is_small(@push, course)
  pushing.fast_one_leads(course, cruise, highest, @push, cutoff)
  pushing.slow_one_trails(course, lowest, cruise, @push, cutoff)
  pushing.stays_possible(course, highest, @push, cutoff)
  motion.cruising_is_possible(course, cruise, cutoff)
}

proof fn Pair.bounds_one_more(
  self,
  least: F64,
  joules: F64,
  course: Course,
  survey: Survey,
  range: [TenthsOfKmh],
  point: Int,
  deadline: Int,
) {
  require survey.is_of(course) and 0 <= point < survey.points.cutoffs.size

  cutoff = survey.points.cutoffs[point]

  require bounds_up_to(least, course, survey, range, point, deadline)
    and @bounds(joules, course, cutoff, deadline)
  require every cruise in range { @surround(course, runs.squared_speed(cruise), cutoff) }

  lower = if joules < least { joules } else { least }
  claim bounds_up_to(lower, course, survey, range, point + 1, deadline)

  prove every cruise in range { allows_plan(joules, course, survey, point, cruise, deadline) } by {
    survey.points.forks_there(course, point, cruise)
    if motion.cruised(course, runs.squared_speed(cruise), cutoff) is some(train) {
      prove allows_from(
        joules,
        course,
        cutoff,
        train,
        Plan { cruise, coast_from_m: survey.points.positions[point] },
        deadline,
      )
    }
  }
}

proof fn bounds_every_point(
  least: F64,
  course: Course,
  survey: Survey,
  range: [TenthsOfKmh],
  deadline: Int,
) {
  points = survey.points

  require survey.is_of(course)
    and bounds_up_to(least, course, survey, range, points.cutoffs.size, deadline)

  claim is_bound(least, course, range, points.positions, deadline)

  prove every run: Run {
    if sweep.is_tested(run, course, range, points.positions) { allows(least, run, deadline) }
  } by {
    if points.positions.find(run.plan.coast_from_m) is some(point) {
      prove allows_plan(least, course, survey, point, run.plan.cruise, deadline)
    }
  }
}

// If the fast one has stalled, or is sure to, no train of the range arrives.
proof fn Pair.rules_out(self, course: Course, survey: Survey, point: Int, deadline: Int) {
  require survey.is_of(course) and 0 <= point < survey.points.cutoffs.size

  cutoff = survey.points.cutoffs[point]
  claim point < survey.reaches.size
    and every tail in survey.rough.tails_at(point) { tail.is_sound(course, cutoff) }
  claim if @fast is none
      or (@fast is some(fast)
        and survey.reaches.get(point) is some(known)
        and fast.squared <= known.stalls_up_to) {
    @bounds(F64.infinity(), course, cutoff, deadline)
  }

  unfold survey.is_of(course)
}

proof fn Pair.bounds_by(
  self,
  tail: Tail?,
  fast: Progress,
  course: Course,
  cutoff: Size,
  deadline: Int,
) {
  require identical(@fast, some(fast)) and Int.min_value() <= deadline <= Int.max_value()
  require if tail is some(left) {
    fast.squared <= left.squared and left.is_sound(course, cutoff)
  }

  least = @least_by(tail, fast, course, cutoff, deadline)
  claim @bounds(least, course, cutoff, deadline)

  prove every train: Progress {
    every plan: Plan {
      if @are_around(train, course, cutoff) {
        allows_from(least, course, cutoff, train, plan, deadline)
      }
    }
  } by {
    motion.can_roll(course, train, cutoff, course.steps.size)
    if motion.rolled(course, train, cutoff, course.steps.size) is some(end) {
      if tail is some(left) {
        prove identical(tails.end_from(course, cutoff, left.squared, train), some(end))
      } else {
        prove tails.gains(train.seconds, end.seconds, 0.0)
      }

      @bounds_a_run(tail, fast, course, cutoff, deadline, train, end, plan)
    }
  }
}

proof fn Pair.bounds_a_run(
  self,
  tail: Tail?,
  fast: Progress,
  course: Course,
  cutoff: Size,
  deadline: Int,
  train: Progress,
  end: Progress,
  plan: Plan,
) {
  require identical(@fast, some(fast)) and Int.min_value() <= deadline <= Int.max_value()
  require @are_around(train, course, cutoff)
    and motion.can_be_at(course, course.steps.size, end)
    and train.seconds <= end.seconds
  require tails.gains(train.seconds, end.seconds, tail?.seconds else 0.0)
  require if tail is some(left) { tails.gains(train.drawn, end.drawn, left.drawn) }
  claim allows(
    @least_by(tail, fast, course, cutoff, deadline),
    runs.billed(course, plan, end.seconds, end.drawn),
    deadline,
  )

  seconds = least_seconds(fast.seconds, tail?.seconds else 0.0)
  seconds_are_least(fast.seconds, train.seconds, end.seconds, tail?.seconds else 0.0, cutoff)
  if seconds > F64(deadline) {
    is_late(end.seconds, deadline)
  } else if @slow is some(slow) and tail is some(left) {
    dragged = F64(@push) * F64(cutoff)
    (price, watts) = (course.joules_per_squared, course.auxiliary_watts)
    drawn = least_drawn(slow.drawn - 3.0 * dragged, left.drawn)
    has_drawn_less(slow, train, dragged)
    drawn_is_least(slow.drawn - 3.0 * dragged, train.drawn, end.drawn, left.drawn)
    costs_keep_order(drawn, end.drawn, price)
    costs_keep_order(seconds, end.seconds, watts)
    bill_is_least(drawn * price, seconds * watts, end.drawn * price, end.seconds * watts)
  }
}

proof fn seconds_are_least(fast: F64, now: F64, end: F64, left: F32, cutoff: Int) {
  require 0.0 <= fast <= 1e10
    and 0.0 <= now <= end <= 1e10
    and tails.gains(now, end, left)
    and pushing.is_no_later(fast, now, cutoff)
  claim -2e18 <= least_seconds(fast, left)
  claim least_seconds(fast, left) <= end * 0.99999999 - 1e-7

  prove fast <= now * 1.00000062 + 1e-12

  cases fast + F64(left) >= 0.0, now + F64(left) >= 0.0
}

proof fn is_late(seconds: F64, deadline: Int) {
  require Int.min_value() <= deadline <= Int.max_value()
    and 0.0 <= seconds <= 1e10
    and seconds * 0.99999999 - 1e-7 > F64(deadline)
  claim runs.whole(seconds.ceil()) > deadline
}

proof fn has_drawn_less(slow: Progress, train: Progress, dragged: F64) {
  require pushing.has_spent_less(slow, train, dragged)
    and 0.0 <= slow.squared <= train.squared <= 1e6
  require -1e17 <= slow.drawn <= 1e17 and -1e17 <= train.drawn <= 1e17
  require dragged == 0.0 or 9e-9 <= dragged <= 1e9
  claim -2e17 <= slow.drawn - 3.0 * dragged <= train.drawn
}

proof fn drawn_is_least(so_far: F64, now: F64, end: F64, left: F32) {
  require -2e17 <= so_far <= now <= 1e17 and -1e17 <= end <= 1e17 and tails.gains(now, end, left)
  claim -2e18 <= least_drawn(so_far, left)
  claim least_drawn(so_far, left) <= end

  cases so_far >= 0.0, now >= 0.0, end >= 0.0, left >= 0.0
}

proof fn costs_keep_order(less: F64, more: F64, price: F64) {
  require -2e18 <= less <= more <= 2e18 and 0.0 <= price <= 1e9
  claim -1e28 <= less * price and more * price <= 1e28
  claim less * price <= more * price
}

proof fn bill_is_least(a: F64, b: F64, more_a: F64, more_b: F64) {
  require -1e28 <= a <= more_a <= 1e28 and -1e28 <= b <= more_b <= 1e28

  claim is_at_most(just_under(a + b), runs.whole((more_a + more_b).round()))

  prove a + b <= more_a + more_b
  prove just_under(a + b) <= 1e30
}
