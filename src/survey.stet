// What's known about coasting from each point of a grid. None of it depends on the motors, so the
// study with one motor out uses it too.
import ./course { Course }
import ./forks { Points }
import ./line { Position }
import ./outlook { Band, Outlook }
import ./reach { Reach }

pub data Survey {
  points: Points,
  reaches: List<Reach>,
  rough: Outlook,  // covers every speed that's sure to arrive
}

pub spec fn Survey.is_of(self, course: Course) -> Bool { @points.are_on(course.steps) }

// The positions are in order. `scouts` is how many would span every speed, and only affects how
// long a search takes.
pub fn Survey.new(course: Course, take positions: List<Position>, scouts: Int) -> Survey {
  require scouts > 0
  claim result.is_of(course)

  points = Points(course, positions)
  reaches = reach.at_stops(course, points.stops)
  bands = List.filled_by(reaches.size, point => {
    (stop, floor) = (points.stops[point], reaches[point].arrives_from)
    Band { floor, low: floor, high: if stop == 0 { 0.0 } else { course.steps[stop - 1].ceiling } }
  })

  highest = max(bands.map(band => band.high).max() else 0.0, 1.0)
  rough = Outlook(course, points, bands, highest / F32(scouts))
  Survey { points, reaches, rough }
}
