// Drives scouts in the lanes, and keeps their books. Wherever its caller starts, boosts, hands over
// or notes one, each tail that comes out is sound.
part proofs/squad

import ./course { Course }
import ./lanes { Lanes, width }
import ./motion { Progress }
import ./overtaking
import ./step { stall_squared }
import ./tails { Tail, Totals, can_scout }

// A scout that comes to the same speed as another, as at a limit, leaves the rest to that one.
data Handover { from: u32, to: u32, from_so_far: Totals, to_so_far: Totals }

pub type Squad {
  pub readonly course: read Course,
  allowance: F32,
  pub readonly at: Size = 0,  // the step that they've all come to
  blocks: List<Lanes> = [],   // A scout's slot is its lane in these.
  ids: List<u32?> = [],       // of the scout in each slot
  free_slots: List<u32> = [],
  started: u32 = 0,
  handovers: List<Handover> = [],
  begun: List<Tail> = [],
  seen: List<u32> = [],                                          // the id of each tail's scout
  pub readonly cutoffs: ProofOnly<List<Size>> = proof_only([]),  // where each tail begins
}

pub spec fn Squad.is_valid(self) -> Bool {
  opaque
  @is_tidy() and every totals: List<Totals?> {
    if @is_suited_by(totals) { @has_sound_tails(totals) }
  }
}

pub fn Squad.new(course: Course, allowance: F32, expected_tails: Int) -> Squad {
  proved require overtaking.is_allowance(allowance, course.harshest)
  claim result.is_valid() and identical(result.course, course) and result.cutoffs.is_empty()

  var squad = Squad { course, allowance }
  squad.begun.reserve(expected_tails)
  squad.seen.reserve(expected_tails)
  squad
}

pub fn Squad.tail_count(self) -> Size {
  claim if @is_valid() { result == @cutoffs.size }

  @begun.size
}

pub fn Squad.squared(self, slot: u32) -> F32 { @blocks[slot / width].squared[slot % width] }

inline fn Squad.scout_in(self, slot: u32) -> (u32, Progress) {
  claim @id_in(slot) == result.0 and identical(@train(slot), some(result.1))

  id = @ids[slot] else panic("the slot has a scout")
  if @blocks[slot / width].has_stalled(slot % width) {
    panic("a scout starts fast enough to arrive")
  }

  (id, @blocks[slot / width].progress(slot % width))
}

pub fn Squad.glide_to(edit self, cutoff: Size) {
  require @at <= cutoff <= @course.steps.size
  proved require @is_valid()
  claim @is_valid() and @at == cutoff

  spec before = self
  for edit block in @blocks { block.glide(@course, @at, cutoff, @allowance) }

  @at = cutoff
  proof gliding_is_valid(before, self)
}

// Starts a scout here, and returns its slot.
pub fn Squad.start(edit self, squared: F32) -> u32 {
  proved require @is_valid()
  claim @is_valid()

  @check_speed(squared)
  if @free_slots.is_empty() { @add_block() }

  spec before = self
  slot = @free_slots.pop() else panic("there's a free slot")
  if @ids[slot] is not none { panic("a free slot has no scout") }
  scout = Progress { squared, seconds: 0.0, drawn: 0.0 }
  place(edit @blocks, slot, scout)
  @ids[slot] = @started
  @started += 1
  proof one_slot_is_valid(before, self, slot, scout)
  slot
}

fn Squad.add_block(edit self) {
  proved require @is_valid()
  claim @is_valid()

  spec before = self
  for slot in reverse @ids.size..@ids.size + width { @free_slots.push(u32(slot)) }
  @blocks.push(Lanes.empty())
  @ids.grow_by(width, none)
  proof growing_is_valid(before, self)
}

fn Squad.check_speed(self, squared: F32) {
  claim @at > 0 and motion.is_possible(@course, @at, squared)

  least: F32 = if @at < @course.steps.size { stall_squared } else { 0.0 }
  if not (least <= squared <= @course.steps[@at - 1].ceiling) {
    panic("a train could have a scout's speed")
  }
}

pub fn Squad.boost(edit self, slot: u32, squared: F32) {
  proved require @is_valid()
  claim @is_valid()

  spec before = self
  @check_speed(squared)
  (_, scout) = @scout_in(slot)
  if not (scout.squared <= squared) { panic("a boost makes a scout faster") }
  place(edit @blocks, slot, Progress { ..scout, squared })
  proof boosting_is_valid(before, self, slot, scout, squared)
}

pub fn Squad.hand_over(edit self, from_slot: u32, to_slot: u32) {
  require from_slot != to_slot
  proved require @is_valid()
  claim @is_valid()

  spec before = self
  ((from, leaving), (to, staying)) = (@scout_in(from_slot), @scout_in(to_slot))
  if leaving.squared != staying.squared { panic("the two have the same speed") }
  @handovers.push(Handover {
    from,
    to,
    from_so_far: Totals.of(leaving),
    to_so_far: Totals.of(staying),
  })

  // A block whose lanes have all stalled costs nothing to drive.
  place(edit @blocks, from_slot, none)
  @ids[from_slot] = none
  @free_slots.push(from_slot)
  proof handing_over_is_valid(before, self, from_slot, to_slot, leaving, staying)
}

inline fn place(edit blocks: [Lanes], slot: u32, scout: Progress?) {
  claim only_differ_at(blocks, old blocks, slot, scout)

  edit block = blocks[slot / width]
  if scout is some(moving) {
    block.place(slot % width, moving)
  } else {
    block.slowest[slot % width] = 0.0
  }
}

// Begins a tail here, at this scout's speed.
pub inline fn Squad.note(edit self, slot: u32) {
  proved require @is_valid()
  claim @is_valid() and @cutoffs == old @cutoffs + [@at]

  spec before = self
  (id, scout) = @scout_in(slot)
  @begun.push(Tail.begun(scout))
  @seen.push(id)
  @cutoffs = proof_only(@cutoffs + [@at])
  proof noting_is_valid(before, self, slot, id, scout)
}

// Returns the tails in the order that they were noted, once the scouts are at the platform.
pub fn Squad.finish(take self) -> List<Tail> {
  require @at == @course.steps.size
  proved require @is_valid()
  claim result.size == @cutoffs.size
    and every i, tail in result { tail.is_sound(@course, @cutoffs[i]) }

  totals = @totals()
  prove @is_tidy() and @has_sound_tails(totals)

  var found = take @begun
  for i in 0..found.size {
    found[i] = found[i].completed(totals[@seen[i]] else panic("every scout has totals"))
  }

  found
}

// Returns each scout's totals by its id.
fn Squad.totals(self) -> List<Totals?> {
  proved require @is_valid() and @at == @course.steps.size
  claim @is_suited_by(result)

  var totals: List<Totals?> = List.filled(@started, none)
  for slot, id in @ids {
    invariant every done in 0..slot { @slot_is_suited_by(totals, done) }

    if id is none { continue }
    (own, scout) = @scout_in(u32(slot))
    proof { tails.arriving_suits(@course, scout) }

    fill_in(edit totals, own, Totals.of(scout))
  }

  for at, handover in reverse @handovers {
    // The later handovers are settled first, so each finds the totals of the scout that stayed.
    invariant every done in @handovers[at..] { done.is_in(totals) }

    end = totals[handover.to] else panic("a scout outlasts those that hand over to it")
    fill_in(edit totals, handover.from, end.handed_over(handover.to_so_far, handover.from_so_far))
  }

  totals
}

inline fn fill_in(edit totals: [Totals?], id: u32, found: Totals) {
  if totals[id] is not none { panic("a scout arrives or hands over, once") }
  totals[id] = found
}
