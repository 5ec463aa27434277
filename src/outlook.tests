import sim
import ./fixtures
import ./line { Position }
import ./reach

// Returns the seconds and the drawn of a train that coasts in.
fn plain_tail(course: Course, from: Size, start: F32) -> (F64, F64) {
  var squared = start, seconds = 0.0, drawn = 0.0
  for step in course.steps[from..] {
    rates = course.rates(step)
    coasted = squared - step.loss(rates, squared)
    next = min(coasted, step.ceiling)
    seconds += F64(rates.pace / (squared.sqrt() + next.sqrt()))
    drawn += F64((next - coasted) * course.refund)
    squared = next
  }

  (seconds, drawn)
}

// Returns bands of all the speeds that arrive.
fn whole_bands(course: Course, points: Points) -> List<Band> {
  reaches = reach.at_cutoffs(course, points.cutoffs)
  List.filled_by(reaches.size, point => {
    (floor, cutoff) = (reaches[point].arrives_from, points.cutoffs[point])
    Band {
      floor,
      low: floor,
      high: if cutoff == 0 { 0.0 } else { course.steps[cutoff - 1].ceiling },
    }
  })
}

test "on the sample, the bounds are tight at a scout's own speed" {
  course = Course(fixtures.sample_train(), fixtures.sample_line())
  points = Points(course, [100_000, 150_000, 160_000, 175_000, 180_000])
  bands = whole_bands(course, points)
  outlook = Outlook(course, points, bands, 8000.0)
  for point, cutoff in points.cutoffs {
    for rank, tail in outlook.at(point) {
      (seconds, drawn) = plain_tail(course, cutoff, tail.squared)
      expect F64(tail.seconds) <= seconds and F64(tail.drawn) <= drawn

      // The top scout may be boosted further on, and one near the floor crawls on its allowance.
      if rank == 0 or tail.squared < bands[point].floor + 100.0 { continue }
      expect seconds - F64(tail.seconds) < 0.5 and drawn - F64(tail.drawn) < 5.0
    }
  }
}

test "on any line, the tails cover each band, and no slower train beats one" (_run: u16) {
  line = fixtures.any_line()
  course = Course(fixtures.any_train(), line) catch _ { return }
  (first, spacing) = (Sim.below(line.length_m), sim.one_of([10, 3, 200]))
  points = Points(course, List.filled_by(6, i => Position(min(first + i * spacing, line.length_m))))
  bands = whole_bands(course, points)
  gap = course.harshest.squared / sim.one_of([F32(6), F32(1), F32(40)])
  outlook = Outlook(course, points, bands, gap)
  for point, band in bands {
    tails = outlook.at(point)
    if band.high < band.low { continue }
    expect tails[0].squared >= band.high and tails[tails.size - 1].squared <= band.low

    tail = tails[Sim.below(tails.size)]
    for start in [tail.squared, tail.squared.nextafter(0.0), band.floor] {
      if not (band.floor <= start <= tail.squared) { continue }
      (seconds, drawn) = plain_tail(course, points.cutoffs[point], start)
      expect F64(tail.seconds) <= seconds and F64(tail.drawn) <= drawn
    }
  }
}
