// Looks at a batch of plans at their coasting point. It counts those that are sure to arrive, and
// keeps the few that have to be driven to the end.
import masks
import cpu/simd
import cpu/simd512
import ./bar { Bar, unbounded }
import ./course { stall_squared }
import ./forks { Fork }
import ./lanes { Lanes, width }
import ./lists { holds }
import ./outlook { Finder, Outlook }
import ./reach { Reach }
import ./runs { TenthsOfKmh }
import ./tails { Tail }

pub data Sifted {
  sure_to_arrive: Int = 0,
  hopeful: List<Fork> = [],   // sure to arrive, and not yet beaten
  doubtful: List<Fork> = [],  // too close to stalling to tell
}

// No fork is lost, and each new one is that of a moving lane.
pub spec fn only_adds(
  forks: [Fork],
  before: [Fork],
  trains: Lanes,
  cruises: [TenthsOfKmh],
  point: Int,
) -> Bool {
  before.size <= forks.size and every i, fork in forks {
    if i < before.size {
      identical(fork, before[i])
    } else {
      any lane in 0..width { fork.is_from(trains, cruises, point, lane) }
    }
  }
}

// Sorts the plans that fork from `trains` at one point, which has this reach and these tails.
pub simd fn Sifted.add(
  edit self,
  trains: Lanes,
  cruises: [TenthsOfKmh],
  point: Int,
  reach: Reach,
  tails: [Tail],
  bar: Bar,
) {
  claim only_adds(@hopeful, old @hopeful, trains, cruises, point)
  claim only_adds(@doubtful, old @doubtful, trains, cruises, point)

  simd512.enable()
  simd.enable_gathers()
  in_use = u32((1 << cruises.size) - 1)
  moving = in_use & masks.bitmask_x32(k => trains.slowest[k] >= stall_squared)
  sure = moving & masks.bitmask_x32(k => trains.squared[k] >= reach.arrives_from)
  doubtful = moving & ~sure & masks.bitmask_x32(k => trains.squared[k] > reach.stalls_up_to)
  if doubtful != 0 { push_forks(edit @doubtful, doubtful, trains, cruises, point) }
  if sure == 0 { return }
  @sure_to_arrive += sure.count_ones()

  // Each lane takes the slowest tail that bounds it. The lanes are nearly always in order of speed,
  // and one that isn't just gets a looser bound.
  fastest = trains.squared[sure.trailing_zeros()]
  slowest = trains.squared[width - 1 - sure.leading_zeros()]
  first = max(tails.partition_point(tail => tail.squared >= fastest) - 1, 0)
  var tail_seconds = [unbounded.seconds; width], tail_drawn = [unbounded.drawn; width]
  for tail in tails[first..] {
    if tail.squared < slowest { break }
    for k in 0..width {
      is_bound = trains.squared[k] <= tail.squared
      tail_seconds[k] = if is_bound { tail.seconds } else { tail_seconds[k] }
      tail_drawn[k] = if is_bound { tail.drawn } else { tail_drawn[k] }
    }
  }

  var seconds = [F32(0); width], drawn = [F32(0); width]
  for k in 0..width {
    (seconds[k], drawn[k]) = (F32(trains.seconds[k]), F32(trains.drawn[k]))
  }

  hopeful = sure
    & masks.bitmask_x32(k => bar.may_be_met(seconds[k], drawn[k], tail_seconds[k], tail_drawn[k]))
  if hopeful != 0 { push_forks(edit @hopeful, hopeful, trains, cruises, point) }
}

fn push_forks(
  edit forks: List<Fork>,
  mask: u32,
  trains: Lanes,
  cruises: [TenthsOfKmh],
  point: Int,
) {
  proved require every k in 0..width {
    if has_bit(mask, k) { trains.slowest[k] >= stall_squared }
  }

  claim only_adds(forks, old forks, trains, cruises, point)
  claim every k in 0..width {
    if has_bit(mask, k) {
      any fork in forks { fork.is_from(trains, cruises, point, k) }
    }
  }

  var left = u64(mask)
  while left != 0 {
    invariant only_adds(forks, old forks, trains, cruises, point)
    invariant every k in 0..width {
      if has_bit(left, k) {
        has_bit(mask, k)
      } else if has_bit(mask, k) {
        any fork in forks { fork.is_from(trains, cruises, point, k) }
      }
    }

    lane = masks.first_set_bit(left)
    forks.push(Fork.of(point, cruises[lane], trains.progress(lane)))
    left = masks.clear_first_set_bit(left)
  }
}

pub spec fn Sifted.is_part_of(self, whole: Sifted) -> Bool {
  identical(@doubtful, whole.doubtful) and every fork in @hopeful { holds(whole.hopeful, fork) }
}

pub fn Sifted.drop_beaten(edit self, outlook: Outlook, bar: Bar) {
  claim @is_part_of(old self)

  var finder = Finder(outlook)
  @hopeful.retain(fork => {
    tail = finder.find(fork.point, fork.squared) else panic("the bands cover every fork")
    bar.may_be_met(F32(fork.seconds), F32(fork.drawn), tail.seconds, tail.drawn)
  })
}
