// What's known about coasting from each point of a grid. None of it depends on the motors, so the
// study with one motor out uses it too.
import ./course { Course }
import ./forks { Points }
import ./line { Position }
import ./motion { Progress }
import ./outlook { Band, Outlook }
import ./reach { Reach }
import ./tails { Tail }

pub data Survey {
  points: Points,
  reaches: List<Reach>,
  rough: Outlook,  // covers every speed that's sure to arrive
}

pub spec fn Survey.is_of(self, course: Course) -> Bool {
  opaque
  @points.are_on(course.steps)
    and reach.are_right(@reaches, course, @points.cutoffs)
    and @rough.is_sound(course, @points.cutoffs)
}

pub proof fn Survey.ignores_the_motors(self, course: Course, other: Course) {
  require @is_of(course) and other.coasts_like(course)
  claim @is_of(other)

  prove every point, cutoff in @points.cutoffs {
    every tail in @rough.tails_at(point) { tail.is_sound(other, cutoff) }
  } by {
    tail_is_shared(tail, course, other, cutoff)
  }
}

proof fn tail_is_shared(tail: Tail, course: Course, other: Course, cutoff: Int) {
  require tail.is_sound(course, cutoff) and other.coasts_like(course)
  claim tail.is_sound(other, cutoff)

  prove every train: Progress {
    identical(
      tails.end_from(other, cutoff, tail.squared, train),
      tails.end_from(course, cutoff, tail.squared, train),
    )
  } by {
    motion.rolls_alike(other, course, train, cutoff, course.steps.size)
  }
}

// The positions are in order. `scouts` is how many would span every speed, and only affects how
// long a search takes.
pub fn Survey.new(course: Course, take positions: List<Position>, scouts: Int) -> Survey {
  require scouts > 0
  claim result.is_of(course) and result.points.positions == positions

  points = Points(course, positions)
  reaches = reach.at_cutoffs(course, points.cutoffs)
  bands = List.filled_by(reaches.size, point => {
    (cutoff, floor) = (points.cutoffs[point], reaches[point].arrives_from)
    Band {
      floor,
      low: floor,
      high: if cutoff == 0 { 0.0 } else { course.steps[cutoff - 1].ceiling },
    }
  })

  highest = max(bands.map(band => band.high).max() else 0.0, 1.0)
  rough = Outlook(course, points, bands, highest / F32(scouts))
  Survey { points, reaches, rough }
}
