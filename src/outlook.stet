// Bounds the rest of a coasting train's run, without driving it.
//
// A fan of scouts coasts to the platform, a set gap apart in squared speed, and each passes many
// coasting points on its way. What it has left from there bounds any train that's no
// faster (tails.stet).
import parallel
import ./course { Course }
import ./forks { Points }
import ./lists
import ./overtaking
import ./squad { Squad }
import ./tails { Tail }

// The squared speeds to cover at one coasting point. Every one of them is sure to arrive, and so is
// any from `floor` up. There are none if `high` is below `low`.
pub data Band { floor: F32, low: F32, high: F32 }

// A fan is started afresh for each part of the points, so that cores can share the work.
const max_parts = 4

const steps_between_handovers = 256

pub type Outlook { parts: List<Part>, places: List<Place> }

// A point's tails are `start..end` of a part's.
data Place { part: u32, start: u32, end: u32 }

data Part { tails: List<Tail>, ends: List<u32> }

// Returns the tails from one coasting point, fastest first.
pub fn Outlook.at(self, point: Int) -> [Tail] {
  claim identical(result, @tails_at(point))

  place = @places[point]
  @parts[place.part].tails[place.start..place.end]
}

// Finds where trains fall among the tails. It's quickest if those at a point come fastest first.
pub type Finder {
  pub readonly outlook: read Outlook,
  point: Int = -1,
  tails: [Tail] = [],
  above: Size = 0,
}
  claim identical(@tails, @outlook.tails_at(@point))

pub fn Finder.new(outlook: Outlook) -> Finder { Finder { outlook } }

// Returns the closest bound on a train at a point, or none if it's faster than every scout.
pub inline fn Finder.find(edit self, point: Int, squared: F32) -> Tail? {
  claim if result is some(tail) {
    squared <= tail.squared and lists.holds(@outlook.tails_at(point), tail)
  }

  if point != @point {
    (@point, @tails) = (point, @outlook.at(point))
    @above = @tails.partition_point(tail => tail.squared >= squared)
  }

  while @above < @tails.size and @tails[@above].squared >= squared { @above += 1 }
  while @above > 0 and not (@tails[@above - 1].squared >= squared) { @above -= 1 }
  @tails.get(@above - 1)
}

// Returns the tail after the one that was last found.
pub inline fn Finder.slower(self) -> Tail? { @tails.get(@above) }

pub spec fn are_sound(found: [Tail], course: Course, cutoff: Int) -> Bool {
  every tail in found { tail.is_sound(course, cutoff) }
}

// What `at` returns, or nothing where that would panic.
pub spec fn Outlook.tails_at(self, point: Int) -> [Tail] {
  opaque
  if @places.get(point) is some(place) { place.tails_in(@parts) } else { [] }
}

spec fn Place.tails_in(self, parts: [Part]) -> [Tail] {
  if parts.get(@part) is some(part) { part.between(@start, @end) } else { [] }
}

spec fn Part.between(self, start: Int, end: Int) -> [Tail] {
  if 0 <= start <= end <= @tails.size { @tails[start..end] } else { [] }
}

spec fn Part.is_sound(self, course: Course, cutoffs: [Size]) -> Bool {
  @ends.size == cutoffs.size + 1 and every point, cutoff in cutoffs {
    are_sound(@between(@ends[point], @ends[point + 1]), course, cutoff)
  }
}

pub spec fn Outlook.is_sound(self, course: Course, cutoffs: [Size]) -> Bool {
  every point, cutoff in cutoffs { are_sound(@tails_at(point), course, cutoff) }
}

// There's a band for each point.
pub fn Outlook.new(course: Course, points: Points, bands: [Band], gap: F32) -> Outlook {
  require bands.size == points.cutoffs.size
  claim result.is_sound(course, points.cutoffs)

  first = bands.find_where(band => band.low <= band.high) else 0
  end = 1 + (bands.find_last_where(band => band.low <= band.high) else -1)
  bounds = List.filled_by(max_parts + 1, k => first + (end - first) * k / max_parts)
  parts = parallel.filled_by(
    max_parts,
    k => scout_between(course, points.cutoffs, bands, gap, bounds[k], bounds[k + 1]),
  )

  var places = List.filled(bands.size, Place { part: 0, start: 0, end: 0 })
  for k, part in parts {
    for i in 1..part.ends.size {
      places[bounds[k] + i - 1] = Place { part: u32(k), start: part.ends[i - 1], end: part.ends[i] }
    }
  }

  Outlook { parts, places }
}

// Sends a fan through points `from..to`.
fn scout_between(
  course: Course,
  all_cutoffs: [Size],
  all_bands: [Band],
  gap: F32,
  from: Int,
  to: Int,
) -> Part {
  claim 0 <= from <= to <= all_cutoffs.size and result.is_sound(course, all_cutoffs[from..to])

  (cutoffs, bands) = (all_cutoffs[from..to], all_bands[from..to])

  // If there's no allowance, no speed is sure to arrive, so the bands are empty.
  allowance = overtaking.rounding_allowance(course.harshest)
    else return Part { tails: [], ends: List.filled(cutoffs.size + 1, u32(0)) }
  most = bands.sum(band => if band.high < band.low { 0 } else { 3 + scouts_across(band, gap) })
  var fan = Fan { gap, squad: Squad(course, allowance, most) }, ends: List<u32> = [0]
  for point, band in bands {
    invariant identical(fan.squad.course, course)
      and are_ends(ends, fan.squad.cutoffs, cutoffs[..point])

    if band.low <= band.high {
      fan.glide_to(cutoffs[point])
      fan.cover(band, course.steps[cutoffs[point] - 1].ceiling)
    }

    ends.push(u32(fan.squad.tail_count()))
  }

  while fan.squad.at < course.steps.size {
    fan.glide_to(min(fan.squad.at + steps_between_handovers, course.steps.size))
  }

  Fan { squad: arrived, .. } = take fan
  Part { tails: arrived.finish(), ends }
}

// `ends` cuts the tails, which begin at `begun_at`, into those for each of the cutoffs.
spec fn are_ends(ends: [u32], begun_at: [Size], cutoffs: [Size]) -> Bool {
  ends.size == cutoffs.size + 1
    and ends[cutoffs.size] == begun_at.size
    and every point, cutoff in cutoffs {
      ends[point + 1] <= begun_at.size
        and every i in Int(ends[point])..Int(ends[point + 1]) { begun_at[i] == cutoff }
    }
}

fn scouts_across(band: Band, gap: F32) -> Int {
  ((band.high - band.low) / gap).to_int() else panic("a gap is a fair share of the top speed")
}

// `boost` is how much may yet be added to its squared speed to keep it at the top of the bands.
data Scout { slot: u32, squared: F32, boost: F32 = 0.0 }

// Chooses the scouts, which only affects how close the bounds are.
type Fan {
  gap: F32,
  squad: Squad,
  scouts: List<Scout> = [],  // fastest first
}
  claim @squad.is_valid()
  claim every method { identical(@squad.course, old @squad.course) }

fn Fan.glide_to(edit self, cutoff: Size) {
  claim @squad.at == cutoff and @squad.cutoffs == old @squad.cutoffs

  @squad.glide_to(cutoff)

  var kept: Size = 0
  for i in 0..@scouts.size {
    var scout = @scouts[i]
    scout.squared = @squad.squared(scout.slot)
    if kept > 0 and @scouts[kept - 1].squared == scout.squared {
      @squad.hand_over(scout.slot, @scouts[kept - 1].slot)
      @scouts[kept - 1].boost = 0.0  // It would loosen the other's bounds too.
    } else {
      @scouts[kept] = scout
      kept += 1
    }
  }

  @scouts.truncate(kept)
}

// Starts a scout, as the one at `rank`.
fn Fan.start(edit self, rank: Int, squared: F32) {
  claim @squad.at == old @squad.at and @squad.cutoffs == old @squad.cutoffs

  slot = @squad.start(squared)
  @scouts.insert(rank, Scout { slot, squared })
}

// All that's new since `before` is tails that begin where the squad is.
spec fn has_only_noted(now: Squad, before: Squad) -> Bool {
  now.at == before.at
    and before.cutoffs.is_prefix_of(now.cutoffs)
    and every i in before.cutoffs.size..now.cutoffs.size { now.cutoffs[i] == now.at }
}

// Notes scouts from the top of the band to its bottom, and starts one wherever the gap is too wide.
fn Fan.cover(edit self, band: Band, ceiling: F32) {
  claim has_only_noted(@squad, old @squad)

  var rank = @top_scout(band.high, ceiling)
  @squad.note(@scouts[rank].slot)
  while @scouts[rank].squared > band.low {
    below = @scouts[rank].squared - @gap
    rank += 1
    while rank + 1 < @scouts.size and @scouts[rank + 1].squared >= below { rank += 1 }
    if rank == @scouts.size or @scouts[rank].squared < below - @gap / 4.0 {
      @start(rank, max(below, band.floor))
    }

    @squad.note(@scouts[rank].slot)
  }
}

// Returns the rank of a scout that's at `high` or a little above.
fn Fan.top_scout(edit self, high: F32, ceiling: F32) -> Int {
  claim @squad.at == old @squad.at and @squad.cutoffs == old @squad.cutoffs

  above = @scouts.partition_point(scout => scout.squared >= high)
  if above > 0 and high <= @scouts[above - 1].squared <= high + @gap { return above - 1 }

  // Along a limit, there's no room to start a scout with speed in hand, and each point would need a
  // new one. But a scout that's made faster is still a bound for the points that it has passed.
  if above == 0 and @scouts.first() is some(top) and 0.0 < high - top.squared <= top.boost {
    @squad.boost(top.slot, high)
    @scouts[0] = Scout { ..top, squared: high, boost: top.boost - (high - top.squared) }
    return 0
  }

  squared = min(high + @gap, ceiling)
  @start(above, squared)
  @scouts[above].boost = high + @gap - squared
  above
}
