// Bounds the rest of a coasting train's journey, without driving it.
//
// A fan of scouts coasts to the platform, a set gap apart in squared speed, and each passes many
// coasting points on its way. What it has left from there bounds any train that's no
// faster (tails.stet).
import parallel
import ./course { Course }
import ./forks { Points }
import ./lanes { Lanes }
import ./motion { Progress }
import ./overtaking
import ./tails { Tail, Totals }

// The squared speeds to cover at one coasting point. Every one of them is sure to arrive, and so is
// any from `floor` up. There are none if `high` is below `low`.
pub data Band { floor: F32, low: F32, high: F32 }

// A fan is started afresh for each part of the points, so that cores can share the work.
const max_parts = 4

const steps_between_handovers = 256

pub type Outlook { parts: List<Part>, places: List<Place> }

// A point's tails are `start..end` of a part's.
data Place { part: u32, start: u32, end: u32 }

data Part { tails: List<Tail>, ends: List<u32> }

// Returns the tails from one coasting point, fastest first.
pub fn Outlook.at(self, point: Int) -> [Tail] {
  place = @places[point]
  @parts[place.part].tails[place.start..place.end]
}

// Finds where trains fall among the tails. It's quickest if those at a point come fastest first.
pub type Finder { outlook: read Outlook, point: Int = -1, tails: [Tail] = [], above: Size = 0 }

pub fn Finder.new(outlook: Outlook) -> Finder { Finder { outlook } }

// Returns the closest bound on a train at a point, or none if it's faster than every scout.
pub inline fn Finder.find(edit self, point: Int, squared: F32) -> Tail? {
  if point != @point {
    (@point, @tails) = (point, @outlook.at(point))
    @above = @tails.partition_point(tail => tail.squared >= squared)
  }

  while @above < @tails.size and @tails[@above].squared >= squared { @above += 1 }
  while @above > 0 and not (@tails[@above - 1].squared >= squared) { @above -= 1 }
  @tails.get(@above - 1)
}

// Returns the tail after the one that was last found.
pub inline fn Finder.slower(self) -> Tail? { @tails.get(@above) }

// There's a band for each point.
pub fn Outlook.new(course: Course, points: Points, bands: [Band], gap: F32) -> Outlook {
  first = bands.find_where(band => band.low <= band.high) else 0
  end = 1 + (bands.find_last_where(band => band.low <= band.high) else -1)
  bounds = List.filled_by(max_parts + 1, k => first + (end - first) * k / max_parts)
  parts = parallel.filled_by(max_parts, k => {
    (from, to) = (bounds[k], bounds[k + 1])
    scout(course, points.stops[from..to], bands[from..to], gap)
  })

  var places = List.filled(bands.size, Place { part: 0, start: 0, end: 0 })
  for k, part in parts {
    for i in 1..part.ends.size {
      places[bounds[k] + i - 1] = Place { part: u32(k), start: part.ends[i - 1], end: part.ends[i] }
    }
  }

  Outlook { parts, places }
}

fn scout(course: Course, stops: [Size], bands: [Band], gap: F32) -> Part {
  // If there's no allowance, no speed is sure to arrive, so the bands are empty.
  allowance = overtaking.rounding_allowance(course.harshest) else 0.0
  var fan = Fan { gap }, ends: List<u32> = [0], at: Size = 0
  most = bands.sum(band => if band.high < band.low { 0 } else { 3 + scouts_across(band, gap) })
  fan.tails.reserve(most)
  fan.seen.reserve(most)
  for point, band in bands {
    if band.low <= band.high {
      stop = stops[point]
      fan.glide(course, at, stop, allowance)
      fan.cover(band, course.steps[stop - 1].ceiling)
      at = stop
    }

    ends.push(u32(fan.tails.size))
  }

  while at < course.steps.size {
    stop = Size(min(at + steps_between_handovers, course.steps.size))
    fan.glide(course, at, stop, allowance)
    at = stop
  }

  totals = fan.totals()
  var tails = take fan.tails
  for i in 0..tails.size { tails[i] = tails[i].completed(totals[fan.seen[i]]) }

  Part { tails, ends }
}

fn scouts_across(band: Band, gap: F32) -> Int {
  ((band.high - band.low) / gap).to_int() else panic("a gap is a fair share of the top speed")
}

// `boost` is how much may yet be added to its squared speed to keep it at the top of the bands.
data Scout { id: u32, slot: u32, squared: F32, boost: F32 = 0.0 }

// A scout that comes to the same speed as another, as at a limit, leaves the rest to that one.
data Handover { from: u32, to: u32, from_so_far: Totals, to_so_far: Totals }

type Fan {
  gap: F32,
  blocks: List<Lanes> = [],  // A scout's slot is its lane in these.
  free_slots: List<u32> = [],
  scouts: List<Scout> = [],  // fastest first
  handovers: List<Handover> = [],
  // Until the scouts have arrived, these have the time and energy so far of the scouts in `seen`.
  tails: List<Tail> = [],
  seen: List<u32> = [],
}

fn Fan.progress(self, scout: Scout) -> Progress {
  (block, lane) = (scout.slot / lanes.width, scout.slot % lanes.width)
  if @blocks[block].has_stalled(lane) { panic("a scout starts fast enough to arrive") }
  @blocks[block].progress(lane)
}

fn Fan.so_far(self, scout: Scout) -> Totals {
  progress = @progress(scout)
  Totals { seconds: progress.seconds, drawn: progress.drawn }
}

fn Fan.glide(edit self, course: Course, from: Size, to: Size, allowance: F32) {
  for edit block in @blocks { block.glide(course, from, to, allowance) }

  var kept: Size = 0
  for i in 0..@scouts.size {
    var scout = @scouts[i]
    scout.squared = @blocks[scout.slot / lanes.width].squared[scout.slot % lanes.width]
    if kept > 0 and @scouts[kept - 1].squared == scout.squared {
      @hand_over(scout, @scouts[kept - 1])
      @scouts[kept - 1].boost = 0.0  // It would loosen the other's bounds too.
    } else {
      @scouts[kept] = scout
      kept += 1
    }
  }

  @scouts.truncate(kept)
}

fn Fan.hand_over(edit self, from: Scout, to: Scout) {
  @handovers.push(Handover {
    from: from.id,
    to: to.id,
    from_so_far: @so_far(from),
    to_so_far: @so_far(to),
  })

  // A block whose lanes have all stalled costs nothing to drive.
  @blocks[from.slot / lanes.width].slowest[from.slot % lanes.width] = 0.0
  @free_slots.push(from.slot)
}

// Starts a scout, as the one at `rank`.
fn Fan.start(edit self, rank: Int, squared: F32) {
  if @free_slots.is_empty() {
    first = @blocks.size * lanes.width
    for slot in reverse first..first + lanes.width { @free_slots.push(u32(slot)) }
    @blocks.push(Lanes.empty())
  }

  slot = @free_slots.pop() else panic("there's a free slot")
  @blocks[slot / lanes.width].place(slot % lanes.width, Progress {
    squared,
    seconds: 0.0,
    drawn: 0.0,
  })

  @scouts.insert(rank, Scout { id: u32(@scouts.size + @handovers.size), slot, squared })
}

// Notes scouts from the top of the band to its bottom, and starts one wherever the gap is too wide.
fn Fan.cover(edit self, band: Band, ceiling: F32) {
  var rank = @top_scout(band.high, ceiling)
  @note(rank)
  while @scouts[rank].squared > band.low {
    below = @scouts[rank].squared - @gap
    rank += 1
    while rank + 1 < @scouts.size and @scouts[rank + 1].squared >= below { rank += 1 }
    if rank == @scouts.size or @scouts[rank].squared < below - @gap / 4.0 {
      @start(rank, max(below, band.floor))
    }

    @note(rank)
  }
}

// Returns the rank of a scout that's at `high` or a little above.
fn Fan.top_scout(edit self, high: F32, ceiling: F32) -> Int {
  above = @scouts.partition_point(scout => scout.squared >= high)
  if above > 0 and high <= @scouts[above - 1].squared <= high + @gap { return above - 1 }

  // Along a limit, there's no room to start a scout with speed in hand, and each point would need a
  // new one. But a scout that's made faster is still a bound for the points that it has passed.
  if above == 0 and @scouts.first() is some(top) and 0.0 < high - top.squared <= top.boost {
    @blocks[top.slot / lanes.width].squared[top.slot % lanes.width] = high
    @scouts[0] = Scout { ..top, squared: high, boost: top.boost - (high - top.squared) }
    return 0
  }

  squared = min(high + @gap, ceiling)
  @start(above, squared)
  @scouts[above].boost = high + @gap - squared
  above
}

inline fn Fan.note(edit self, rank: Int) {
  scout = @scouts[rank]
  Progress { squared, seconds, drawn } = @progress(scout)
  @tails.push(Tail { squared, seconds: F32(seconds), drawn: F32(drawn) })
  @seen.push(scout.id)
}

// Returns each scout's totals by its id, once they're at the platform.
fn Fan.totals(self) -> List<Totals> {
  var totals = List.filled(@scouts.size + @handovers.size, Totals { seconds: 0.0, drawn: 0.0 })
  for scout in @scouts { totals[scout.id] = @so_far(scout) }
  for handover in reverse @handovers {
    totals[handover.from] =
      totals[handover.to].handed_over(handover.to_so_far, handover.from_so_far)
  }

  totals
}
