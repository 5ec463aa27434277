// Looks at a batch of plans at their coasting point. It counts those that are sure to arrive, and
// keeps the few that have to be driven to the end.
import masks
import cpu/simd
import cpu/simd512
import ./bar { Bar, unbounded }
import ./forks { Fork }
import ./lanes { Lanes, Row, Sums, width }
import ./lists { holds }
import ./outlook { Finder, Outlook }
import ./reach { Reach }
import ./runs { TenthsOfKmh }
import ./step { stall_squared }
import ./tails { Tail }

pub data Sifted {
  sure_to_arrive: Int = 0,
  hopeful: List<Fork> = [],   // sure to arrive, and not yet beaten
  doubtful: List<Fork> = [],  // too close to stalling to tell
}

// No fork is lost, and each new one is that of a moving lane.
pub spec fn only_adds(
  forks: [Fork],
  before: [Fork],
  trains: Lanes,
  cruises: [TenthsOfKmh],
  point: Int,
) -> Bool {
  before.size <= forks.size and every i, fork in forks {
    if i < before.size {
      identical(fork, before[i])
    } else {
      any lane in 0..width { fork.is_from(trains, cruises, point, lane) }
    }
  }
}

// A lane's plan is kept, unless it has stalled, the reach says that it will, or the bar rejects it.
pub spec fn Sifted.has_sorted(
  self,
  trains: Lanes,
  cruises: [TenthsOfKmh],
  point: Int,
  lane: Int,
  reach: Reach,
  tails: [Tail],
  bar: Bar,
) -> Bool {
  train = trains.train(lane) else return true
  train.squared <= reach.stalls_up_to
    or bar.rejects_by_any(train, tails)
    or (cruises.get(lane) is some(cruise) and @keeps(point, cruise))
}

pub spec fn Sifted.keeps(self, point: Int, cruise: Int) -> Bool {
  (any fork in @hopeful { fork.point == point and fork.cruise == cruise })
    or any fork in @doubtful { fork.point == point and fork.cruise == cruise }
}

// Sorts the plans that fork from `trains` at one point, which has this reach and these tails.
pub simd fn Sifted.add(
  edit self,
  trains: Lanes,
  cruises: [TenthsOfKmh],
  point: Int,
  reach: Reach,
  tails: [Tail],
  bar: Bar,
) {
  claim only_adds(@hopeful, old @hopeful, trains, cruises, point)
  claim only_adds(@doubtful, old @doubtful, trains, cruises, point)
  claim every lane in 0..cruises.size {
    @has_sorted(trains, cruises, point, lane, reach, tails, bar)
  }

  simd512.enable()
  simd.enable_gathers()
  in_use = u32((1 << cruises.size) - 1)
  moving = in_use & masks.bitmask_x32(k => trains.slowest[k] >= stall_squared)
  sure = moving & masks.bitmask_x32(k => trains.squared[k] >= reach.arrives_from)
  doubtful = moving & ~sure & ~masks.bitmask_x32(k => trains.squared[k] <= reach.stalls_up_to)
  if doubtful != 0 { push_forks(edit @doubtful, doubtful, trains, cruises, point) }
  if sure == 0 { return }
  @sure_to_arrive += sure.count_ones()

  hopeful = sure & may_meet(bar, trains, sure, tails)
  if hopeful != 0 { push_forks(edit @hopeful, hopeful, trains, cruises, point) }
}

// Returns a mask of the lanes that may meet the bar. Those in `sure` get the closest bounds.
inline fn may_meet(bar: Bar, trains: Lanes, sure: u32, tails: [Tail]) -> u32 {
  claim every k in 0..width {
    has_bit(result, k) or bar.rejects_by_any(trains.progress(k), tails)
  }

  // Each lane takes the slowest tail that bounds it. The lanes are nearly always in order of speed,
  // and one that isn't just gets a looser bound.
  fastest = trains.squared[sure.trailing_zeros()]
  slowest = trains.squared[width - 1 - sure.leading_zeros()]
  first = max(tails.partition_point(tail => tail.squared >= fastest) - 1, 0)
  var tail_seconds = [unbounded.seconds; width], tail_drawn = [unbounded.drawn; width]
  for tail in tails[first..] {
    invariant every k in 0..width {
      is_tail_for(trains.squared[k], tail_seconds[k], tail_drawn[k], tails)
    }

    if tail.squared < slowest { break }
    tighten(edit tail_seconds, edit tail_drawn, trains.squared, tail)
  }

  (seconds, drawn) = (narrowed(trains.seconds), narrowed(trains.drawn))

  masks.bitmask_x32(k => bar.may_be_met(seconds[k], drawn[k], tail_seconds[k], tail_drawn[k]))
}

inline fn narrowed(sums: Sums) -> Row {
  claim every k in 0..width { identical(result[k], F32(sums[k])) }

  var row = [F32(0); width]
  for k in 0..width { row[k] = F32(sums[k]) }
  row
}

spec fn is_tail_for(squared: F32, seconds: F32, drawn: F32, tails: [Tail]) -> Bool {
  identical((seconds, drawn), (unbounded.seconds, unbounded.drawn)) or any tail in tails {
    squared <= tail.squared and identical((seconds, drawn), (tail.seconds, tail.drawn))
  }
}

// Gives this tail to each lane that it bounds.
inline fn tighten(edit seconds: Row, edit drawn: Row, squared: Row, tail: Tail) {
  claim every k in 0..width {
    is_bound = squared[k] <= tail.squared
    identical(seconds[k], if is_bound { tail.seconds } else { (old seconds)[k] })
      and identical(drawn[k], if is_bound { tail.drawn } else { (old drawn)[k] })
  }

  for k in 0..width {
    is_bound = squared[k] <= tail.squared
    seconds[k] = if is_bound { tail.seconds } else { seconds[k] }
    drawn[k] = if is_bound { tail.drawn } else { drawn[k] }
  }
}

fn push_forks(
  edit forks: List<Fork>,
  mask: u32,
  trains: Lanes,
  cruises: [TenthsOfKmh],
  point: Int,
) {
  proved require every k in 0..width {
    if has_bit(mask, k) { trains.slowest[k] >= stall_squared }
  }

  claim only_adds(forks, old forks, trains, cruises, point)
  claim every k in 0..width {
    if has_bit(mask, k) {
      any fork in forks { fork.is_from(trains, cruises, point, k) }
    }
  }

  var left = u64(mask)
  while left != 0 {
    invariant only_adds(forks, old forks, trains, cruises, point)
    invariant every k in 0..width {
      if has_bit(left, k) {
        has_bit(mask, k)
      } else if has_bit(mask, k) {
        any fork in forks { fork.is_from(trains, cruises, point, k) }
      }
    }

    lane = masks.first_set_bit(left)
    forks.push(Fork.of(point, cruises[lane], trains.progress(lane)))
    left = masks.clear_first_set_bit(left)
  }
}

pub spec fn Sifted.is_left_of(self, whole: Sifted, outlook: Outlook, bar: Bar) -> Bool {
  opaque
  identical(@doubtful, whole.doubtful)
    and (every fork in @hopeful { holds(whole.hopeful, fork) })
    and every fork in whole.hopeful {
      holds(@hopeful, fork) or bar.rejects_by_any(fork.progress(), outlook.tails_at(fork.point))
    }
}

pub fn Sifted.drop_beaten(edit self, outlook: Outlook, bar: Bar) {
  claim @is_left_of(old self, outlook, bar)

  var finder = Finder(outlook), kept: Size = 0
  spec all = @hopeful
  for i in 0..@hopeful.size {
    invariant kept <= i
      and identical(@hopeful[i..], all[i..])
      and identical(finder.outlook, outlook)
    invariant every each in @hopeful[..kept] { holds(all, each) }

    fork = copy @hopeful[i]
    tail = finder.find(fork.point, fork.squared) else panic("the bands cover every fork")
    if bar.may_be_met(F32(fork.seconds), F32(fork.drawn), tail.seconds, tail.drawn) {
      @hopeful[kept] = fork
      kept += 1
    }
  }

  @hopeful.truncate(kept)
}
