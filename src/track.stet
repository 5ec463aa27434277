// Cuts a line into spans, and finds the speed limit that binds the train in each.
import ./line { Limit, Line, Position }
import ./train { Kmh, Train }

// Cores lay out the steps a span at a time, so a long one is cut up.
const max_span_m = 10_000

// The train's nose moves from `from_m` to `to_m`, at no more than `limit_kmh`.
pub data Span { from_m: Position, to_m: Position, limit_kmh: Kmh }

// Some part of the train is inside the limit at some time while its nose moves between the two.
pub spec fn touches(from_m: Int, to_m: Int, train_length_m: Int, limit: Limit) -> Bool {
  to_m > limit.from_m and from_m - train_length_m < limit.to_m
}

pub spec fn obeys_limits(from_m: Int, to_m: Int, kmh: Int, train: Train, line: Line) -> Bool {
  kmh <= train.top_speed_kmh and every limit in line.limits {
    if touches(from_m, to_m, train.length_m, limit) { kmh <= limit.kmh }
  }
}

// Returns where the spans meet. There's a post wherever the nose enters a limit or the tail leaves
// one, so that no limit binds for longer than it has to.
fn posts(train: Train, line: Line) -> List<Position> {
  claim every i in 0..result.size {
    every j in i..result.size { result[i] <= result[j] }
  }

  var found: List<Position> = [line.length_m]
  for at in 0..line.length_m by max_span_m { found.push(at) }
  for limit in line.limits {
    found.push(limit.from_m)
    cleared_at = limit.to_m + train.length_m
    if cleared_at < line.length_m { found.push(cleared_at) }
  }

  found.sort()
  found.dedup()
  found
}

pub fn spans(train: Train, line: Line) -> List<Span> {
  claim every span in result {
    obeys_limits(span.from_m, span.to_m, span.limit_kmh, train, line)
  }

  ends = posts(train, line)
  var cut = List.filled_by(ends.size - 1, i => {
    Span { from_m: ends[i], to_m: ends[i + 1], limit_kmh: train.top_speed_kmh }
  })

  for limit in line.limits {
    first = cut.partition_point(span => span.to_m <= limit.from_m)
    end = cut.partition_point(span => span.from_m - train.length_m < limit.to_m)
    for i in first..end { cut[i].limit_kmh = min(cut[i].limit_kmh, limit.kmh) }
  }

  cut
}
