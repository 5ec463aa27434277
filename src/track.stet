// Cuts a leg of a line into spans, and finds the speed limit that binds the train in each.
import ./line { Leg, Limit, Line, Position }
import ./train { Kmh, Train, TrainLength }

// Cores lay out the steps a span at a time, so a long one is cut up.
const max_span_m = 10_000

// The train's nose moves from `from_m` to `to_m`, at no more than `limit_kmh`.
pub data Span { from_m: Position, to_m: Position, limit_kmh: Kmh }

// Some part of the train is inside the limit at some time while its nose moves between the two.
pub spec fn touches(from_m: Int, to_m: Int, train_length_m: Int, limit: Limit) -> Bool {
  to_m > limit.from_m and from_m - train_length_m < limit.to_m
}

pub spec fn obeys_limits(from_m: Int, to_m: Int, kmh: Int, train: Train, line: Line) -> Bool {
  kmh <= train.top_speed_kmh and every limit in line.limits {
    if touches(from_m, to_m, train.length_m, limit) { kmh <= limit.kmh }
  }
}

// Returns where the spans meet. There's a post wherever the nose enters a limit or the tail leaves
// one, so that no limit binds for longer than it has to.
fn posts(train: Train, line: Line, leg: Leg) -> List<Position> {
  claim result.size >= 2 and result[0] == leg.from_m and result[result.size - 1] == leg.to_m
  claim every i in 0..result.size {
    every j in i + 1..result.size { result[i] < result[j] }
  }

  var found: List<Position> = [leg.from_m, leg.to_m]
  for at in leg.from_m + max_span_m..leg.to_m by max_span_m { found.push(at) }
  for limit in line.limits {
    if leg.from_m < limit.from_m < leg.to_m { found.push(limit.from_m) }
    cleared_at = limit.to_m + train.length_m
    if leg.from_m < cleared_at < leg.to_m { found.push(cleared_at) }
  }

  prove every at in found { leg.from_m <= at <= leg.to_m }
  found.sort()
  found.dedup()
  prove found.has(leg.to_m) and every at in found { leg.from_m <= at <= leg.to_m }
  found
}

// The spans run from the leg's start to its platform, with no gap and no overlap.
pub spec fn covers(spans: [Span], leg: Leg) -> Bool {
  spans.size > 0
    and spans[0].from_m == leg.from_m
    and spans[spans.size - 1].to_m == leg.to_m
    and (every span in spans { span.from_m < span.to_m })
    and every i in 1..spans.size { spans[i - 1].to_m == spans[i].from_m }
}

pub fn spans(train: Train, line: Line, leg: Leg) -> List<Span> {
  claim covers(result, leg)
  claim every span in result {
    obeys_limits(span.from_m, span.to_m, span.limit_kmh, train, line)
  }

  ends = posts(train, line, leg)
  var cut = List.filled_by(ends.size - 1, i => {
    Span { from_m: ends[i], to_m: ends[i + 1], limit_kmh: train.top_speed_kmh }
  })

  for limit in line.limits { impose(edit cut, limit, train.length_m) }
  cut
}

fn impose(edit spans: [Span], limit: Limit, train_length_m: TrainLength) {
  proved require every i in 0..spans.size {
    every j in i..spans.size {
      spans[i].from_m <= spans[j].from_m and spans[i].to_m <= spans[j].to_m
    }
  }

  claim every i, span in spans {
    was = (old spans)[i]
    span.from_m == was.from_m and span.to_m == was.to_m and span.limit_kmh <= was.limit_kmh
  }

  claim every span in spans {
    if touches(span.from_m, span.to_m, train_length_m, limit) { span.limit_kmh <= limit.kmh }
  }

  first = spans.partition_point(span => span.to_m <= limit.from_m)
  end = spans.partition_point(span => span.from_m - train_length_m < limit.to_m)
  for i in first..end { spans[i].limit_kmh = min(spans[i].limit_kmh, limit.kmh) }
}
