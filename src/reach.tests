import sim
import ./fixtures

fn coasts_in(course: Course, from: Size, start: F32) -> Bool {
  var squared = start
  for step in course.steps[from..] {
    coasted = squared - step.loss(course.rates(step), squared)
    if coasted < stall_squared { return false }
    squared = min(coasted, step.ceiling)
  }

  true
}

// Tries both speeds, the few floats beyond each, and one that's well beyond.
fn expect_right(course: Course, cutoff: Size, reach: Reach) {
  top = course.steps[cutoff - 1].ceiling
  var slow = min(reach.stalls_up_to, top), fast = reach.arrives_from
  if slow / 2.0 >= stall_squared { expect not coasts_in(course, cutoff, slow / 2.0) }
  if fast <= top { expect coasts_in(course, cutoff, top) }
  for _ in 0..4 {
    if slow >= stall_squared { expect not coasts_in(course, cutoff, slow) }
    if fast <= top { expect coasts_in(course, cutoff, fast) }
    (slow, fast) = (slow.nextafter(0.0), fast.nextafter(F32.infinity()))
  }
}

test "on the sample, the two speeds are right, and a hair apart" {
  course = Course(fixtures.sample_train(), fixtures.sample_line())
  cutoffs: List<Size> = [8500, 9200, 10_500, 14_000, 17_000, 17_990]
  for i, reach in at_cutoffs(course, cutoffs) {
    expect_right(course, cutoffs[i], reach)
    expect 0.0 < reach.arrives_from.sqrt() - reach.stalls_up_to.sqrt() < 0.05
  }
}

test "on any line, the two speeds are right" (_run: u16) {
  course = Course(fixtures.any_train(), fixtures.any_line()) catch _ { return }
  cutoffs = List.filled_by(4, _ => Size(1 + Sim.below(course.steps.size))).sorted()
  for i, reach in at_cutoffs(course, cutoffs) { expect_right(course, cutoffs[i], reach) }
}
