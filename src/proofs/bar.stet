// Follows the rounding through the bar's test.
part of bar

// A run that takes `seconds` or longer, and uses more than `level`, isn't needed.
spec fn is_fair(level: F32, seconds: Int, question: Question, known: [Run]) -> Bool {
  opaque
  if level == F32.infinity() { return true }
  if level == -F32.infinity() {
    return every deadline: Int {
      if question.asks_for(deadline) { deadline < seconds }
    }
  }

  any rival in known {
    identical(level, just_over(rival.joules)) and every deadline: Int {
      if question.asks_for(deadline) and seconds <= deadline { rival.seconds <= deadline }
    }
  }
}

spec fn are_fair(levels: [F32], width: Int, question: Question, known: [Run]) -> Bool {
  every slot, level in levels {
    if slot == 0 {
      level == F32.infinity()
    } else {
      is_fair(level, question.quickest + (slot - 1) * width, question, known)
    }
  }
}

proof fn stay_fair(
  levels: [F32],
  level: F32,
  width: Int,
  seconds: Int,
  question: Question,
  known: [Run],
) {
  require levels.size >= 1 and seconds == question.quickest + (levels.size - 1) * width
  require are_fair(levels, width, question, known) and is_fair(level, seconds, question, known)
  claim are_fair(levels + [level], width, question, known)
}

spec fn is_finite(train: Progress) -> Bool {
  0.0 <= train.seconds <= 1e10 and -1e17 <= train.drawn <= 1e17
}

proof fn just_over_is_over(joules: Int) {
  require Int.min_value() <= joules <= Int.max_value()
  claim -1e19 <= just_over(joules) <= 1e19
    and F64(just_over(joules)) >= F64(joules) + 1e-7 * F64(joules).abs() + 0.9
}

proof fn Bar.never_rejects_the_unbounded(
  self,
  course: Course,
  question: Question,
  known: [Run],
  train: Progress,
) {
  require @is_set_by(course, question, known) and is_finite(train)
  claim not @rejects(train, unbounded)

  unfold @is_set_by(course, question, known)
  time = least_seconds(F32(train.seconds), 0.0)
  prove every rival in known { just_over(rival.joules) >= -1e19 } by {
    just_over_is_over(rival.joules)
  }

  prove every level in @joules { level >= -F32.infinity() }
  unbounded_costs_nothing(
    F32(train.drawn),
    time,
    F32(course.joules_per_squared),
    F32(course.auxiliary_watts),
  )
  unfold @rejects_at(F32(train.seconds), F32(train.drawn), unbounded.seconds, unbounded.drawn)
}

proof fn unbounded_costs_nothing(drawn: F32, time: F32, price: F32, watts: F32) {
  require drawn.abs() <= 1e18
    and time.abs() <= 1e11
    and 1.0 <= price <= 1e10
    and 0.0 <= watts <= 1e9
  claim least_drawn(drawn, -F32.infinity()) * price + time * watts <= -F32.infinity()

  prove least_drawn(drawn, -F32.infinity()) <= -F32.infinity()
  prove least_drawn(drawn, -F32.infinity()) * price <= -F32.infinity()
  prove -1e21 <= time * watts <= 1e21
}

proof fn seconds_are_least(now: F64, end: F64, left: F32) {
  require 0.0 <= now <= end <= 1e10 and tails.gains(now, end, left)

  least = least_seconds(F32(now), left)
  claim least.abs() <= 2e18 and F64(least) <= end * 0.99999953 + 1e-20

  prove F64(F32(now) + left) <= end * 1.00000034 + 1e-25 by {
    cases F32(now) + left >= 0.0, now + F64(left) >= 0.0
  }
}

proof fn drawn_is_least(now: F64, end: F64, left: F32) {
  require -1e17 <= now <= 1e17 and -1e17 <= end <= 1e17 and tails.gains(now, end, left)

  least = least_drawn(F32(now), left)
  claim least.abs() <= 2e18 and F64(least) + 4e-7 * F64(least).abs() <= end + 1e-20

  size = now.abs() + F64(left).abs()
  (sum, cut) = (F32(now) + left, (F32(now).abs() + left.abs()) * rounding)
  unfold tails.gains(now, end, left)
  prove now + F64(left) <= end + 2.1e-7 * size + 1e-30 by {
    cases now >= 0.0, end >= 0.0, left >= 0.0
  }

  sum_is_close(now, left)
  cut_covers_the_sum(sum, cut, size, end)
}

proof fn sum_is_close(now: F64, left: F32) {
  require -1e17 <= now <= 1e17 and left.abs() <= 1e18

  size = now.abs() + F64(left).abs()
  (sum, cut) = (F32(now) + left, (F32(now).abs() + left.abs()) * rounding)
  claim F64(sum) <= now + F64(left) + 1.3e-7 * size + 1e-30
    and F64(sum).abs() <= 1.001 * size + 1e-30
  claim 9.5e-7 * size - 1e-30 <= F64(cut) <= 1e-6 * size + 1e-30
  claim sum.abs() <= 1.2e18 and 0.0 <= cut <= 1e13

  cases now >= 0.0, left >= 0.0, sum >= 0.0
}

proof fn cut_covers_the_sum(sum: F32, cut: F32, size: F64, end: F64) {
  require sum.abs() <= 1.2e18
    and 0.0 <= cut <= 1e13
    and 0.0 <= size <= 2e18
    and -1e17 <= end <= 1e17
  require F64(sum) <= end + 3.5e-7 * size + 1e-9 * end.abs() + 1e-28
    and F64(sum).abs() <= 1.001 * size + 1e-30
  require 9.5e-7 * size - 1e-30 <= F64(cut) <= 1e-6 * size + 1e-30
  claim F64(sum - cut) + 4e-7 * F64(sum - cut).abs() <= end + 1e-20

  cases sum >= 0.0, sum - cut >= 0.0, end >= 0.0
}

proof fn price_is_least(least: F32, actual: F64, price: F64) {
  require least.abs() <= 2e18 and -1e17 <= actual <= 1e17 and 100.0 <= price <= 1e9
  require F64(least) + 4e-7 * F64(least).abs() <= actual + 1e-20

  cost = least * F32(price)
  claim cost.abs() <= 1e28 and F64(cost) + 1e-7 * F64(cost).abs() <= actual * price + 1e-9

  cases least >= 0.0, actual >= 0.0
}

proof fn running_cost_is_least(least: F32, actual: F64, watts: F64) {
  require least.abs() <= 2e18 and 0.0 <= actual <= 1e10 and 0.0 <= watts <= 1e8
  require F64(least) <= actual * 0.99999953 + 1e-20

  cost = least * F32(watts)
  claim cost.abs() <= 1e28 and F64(cost) + 1e-7 * F64(cost).abs() <= actual * watts + 1e-9
}

proof fn bill_is_least(a: F32, b: F32, actual_a: F64, actual_b: F64) {
  require a.abs() <= 1e28 and b.abs() <= 1e28 and actual_a.abs() <= 1e28 and actual_b.abs() <= 1e28
  require F64(a) + 1e-7 * F64(a).abs() <= actual_a + 1e-9
    and F64(b) + 1e-7 * F64(b).abs() <= actual_b + 1e-9
  claim (a + b).abs() <= 1e29 and F64(a + b) <= actual_a + actual_b + 0.1

  cases a >= 0.0, b >= 0.0, a + b >= 0.0, actual_a >= 0.0, actual_b >= 0.0
}

proof fn dearer_than(rival: Int, least: F32, actual: F64) {
  require Int.min_value() <= rival <= Int.max_value()
    and least.abs() <= 1e29
    and actual.abs() <= 1e29
  require F64(least) <= actual + 0.1 and not (least <= just_over(rival))
  claim rival <= runs.whole(actual.round())

  just_over_is_over(rival)
  prove actual >= F64(rival) + 0.5e-7 * F64(rival).abs() + 0.7 by {
    cases rival >= 0, actual >= 0.0
  }

  runs.rounds_to_no_less(actual, rival)
}

proof fn later_than(start: Int, width: Int, slot: Int, least: F32, actual: F64) {
  require 0 <= start <= max_seconds and 1 <= width <= max_seconds and 1 <= slot <= max_slots
  require least.abs() <= 2e18
    and 0.0 <= actual <= 1e10
    and F64(least) <= actual * 0.99999953 + 1e-20
  require F32(slot) <= (least - F32(start)) * (1.0 / F32(width))
  claim runs.whole(actual.ceil()) > start + slot * width
}

proof fn Bar.rejects_by_a_lower_bound(
  self,
  course: Course,
  question: Question,
  known: [Run],
  plan: Plan,
  train: Progress,
  end: Progress,
  tail: Tail,
) {
  require @is_set_by(course, question, known) and @rejects(train, tail)
  require is_finite(train) and is_finite(end) and train.seconds <= end.seconds
  require tails.gains(train.seconds, end.seconds, tail.seconds)
    and tails.gains(train.drawn, end.drawn, tail.drawn)

  run = runs.billed(course, plan, end.seconds, end.drawn)
  claim question.can_do_without(run, known)

  (price, watts) = (course.joules_per_squared, course.auxiliary_watts)
  (time, drawn) =
    (least_seconds(F32(train.seconds), tail.seconds), least_drawn(F32(train.drawn), tail.drawn))
  joules = drawn * F32(price) + time * F32(watts)
  seconds_are_least(train.seconds, end.seconds, tail.seconds)
  drawn_is_least(train.drawn, end.drawn, tail.drawn)
  price_is_least(drawn, end.drawn, price)
  running_cost_is_least(time, end.seconds, watts)
  bill_is_least(drawn * F32(price), time * F32(watts), end.drawn * price, end.seconds * watts)
  prove every rival in known {
    joules <= just_over(rival.joules) or rival.joules <= run.joules
  } by {
    dearer_than(rival.joules, joules, end.drawn * price + end.seconds * watts)
  }

  unfold @is_set_by(course, question, known)
  prove every slot in 1..@joules.size {
    if @has_reached(slot, time) {
      run.seconds >= question.quickest + (slot - 1) * @slot_seconds
    }
  } by {
    later_than(
      max(question.quickest - 1 - @slot_seconds, 0),
      @slot_seconds,
      slot,
      time,
      end.seconds,
    )
  }

  unfold @rejects_at(F32(train.seconds), F32(train.drawn), tail.seconds, tail.drawn)
  unfold question.can_do_without(run, known)
}
