// A squad is valid if any totals that suit its scouts, as they are now, would make its tails sound.
// Each change keeps that true, since totals that suit them afterward suited them before.
part of squad

spec fn train_in(blocks: [Lanes], slot: Int) -> Progress? {
  if slot >= 0 and blocks.get(slot / width) is some(block) {
    block.train(slot % width)
  } else {
    none
  }
}

spec fn Squad.train(self, slot: Int) -> Progress? { train_in(@blocks, slot) }

spec fn Squad.id_in(self, slot: Int) -> u32? {
  if 0 <= slot < @ids.size { @ids[slot] } else { none }
}

spec fn totals_of(totals: [Totals?], id: u32) -> Totals? {
  if id < totals.size { totals[id] } else { none }
}

spec fn only_differ_at(blocks: [Lanes], before: [Lanes], slot: Int, scout: Progress?) -> Bool {
  blocks.size == before.size
    and 0 <= slot < blocks.size * width
    and every each in 0..blocks.size * width {
      identical(train_in(blocks, each), if each == slot { scout } else { train_in(before, each) })
    }
}

spec fn Squad.is_tidy(self) -> Bool {
  overtaking.is_allowance(@allowance, @course.harshest)
    and @ids.size == @blocks.size * width
    and @begun.size == @seen.size
    and @begun.size == @cutoffs.size
    and every slot in 0..@ids.size { @slot_is_tidy(slot) }
}

spec fn Squad.slot_is_tidy(self, slot: Int) -> Bool {
  if @train(slot) is some(scout) { can_scout(@course, @at, scout) } else { true }
}

spec fn Squad.slot_is_suited_by(self, totals: [Totals?], slot: Int) -> Bool {
  id = @id_in(slot) else return true
  @train(slot) is some(scout)
    and totals_of(totals, id) is some(own)
    and own.suit(@course, @at, scout)
}

spec fn Handover.is_in(self, totals: [Totals?]) -> Bool {
  totals_of(totals, @from) is some(joined)
    and totals_of(totals, @to) is some(end)
    and joined.are_handed_over(end, @to_so_far, @from_so_far)
}

spec fn Squad.is_suited_by(self, totals: [Totals?]) -> Bool {
  opaque
  (every slot in 0..@ids.size { @slot_is_suited_by(totals, slot) })
    and every handover in @handovers { handover.is_in(totals) }
}

spec fn Squad.has_sound_tail(self, totals: [Totals?], i: Int) -> Bool {
  @begun.get(i) is some(tail)
    and @seen.get(i) is some(id)
    and @cutoffs.get(i) is some(cutoff)
    and totals_of(totals, id) is some(own)
    and tail.completed(own).is_sound(@course, cutoff)
}

spec fn Squad.has_sound_tails(self, totals: [Totals?]) -> Bool {
  opaque
  every i in 0..@begun.size { @has_sound_tail(totals, i) }
}

proof fn Squad.apply(self, totals: List<Totals?>) {
  require @is_valid() and totals.size <= 1 << 48
  claim @is_tidy() and if @is_suited_by(totals) { @has_sound_tails(totals) }
}

proof fn Squad.has_scout(self, slot: Int) {
  require @is_valid() and 0 <= slot < @ids.size
  claim @is_tidy() and @slot_is_tidy(slot)
}

spec fn Squad.has_tails_of(self, before: Squad) -> Bool {
  identical(@course, before.course)
    and identical(@allowance, before.allowance)
    and identical(@begun, before.begun)
    and @seen == before.seen
    and @cutoffs == before.cutoffs
}

proof fn gliding_is_valid(before: Squad, after: Squad) {
  (course, allowance) = (before.course, before.allowance)

  require before.is_valid() and before.at <= after.at <= course.steps.size
  require after.has_tails_of(before)
    and after.ids == before.ids
    and identical(after.handovers, before.handovers)
  require after.blocks.size == before.blocks.size and every i, block in after.blocks {
    block.have_glided(before.blocks[i], course, allowance, before.at, after.at)
  }

  claim after.is_valid()

  prove every slot in 0..after.ids.size { after.slot_is_tidy(slot) } by {
    slot_glides(before, after, slot, [])
  }

  prove every totals: List<Totals?> {
    every slot in 0..before.ids.size {
      if after.is_suited_by(totals) { before.slot_is_suited_by(totals, slot) }
    }
  } by {
    slot_glides(before, after, slot, totals)
  }
}

proof fn slot_glides(before: Squad, after: Squad, slot: Int, totals: [Totals?]) {
  (course, allowance) = (before.course, before.allowance)

  require before.is_valid() and before.at <= after.at <= course.steps.size
  require after.has_tails_of(before) and after.ids == before.ids and 0 <= slot < before.ids.size
  require identical(
    after.train(slot),
    tails.glided(course, allowance, before.train(slot), before.at, after.at),
  )

  claim after.slot_is_tidy(slot)
  claim if after.slot_is_suited_by(totals, slot) { before.slot_is_suited_by(totals, slot) }

  if before.train(slot) is some(scout) {
    own = totals_of(totals, before.id_in(slot) else 0) else Totals { seconds: 0.0, drawn: 0.0 }
    tails.gliding_suits(course, allowance, scout, before.at, after.at, own)
  }
}

proof fn growing_is_valid(before: Squad, after: Squad) {
  require before.is_valid() and after.has_tails_of(before) and after.at == before.at
  require identical(after.handovers, before.handovers)
    and identical(after.blocks, before.blocks + [Lanes.empty()])
  require before.ids.is_prefix_of(after.ids) and after.ids.size == before.ids.size + width
  claim after.is_valid()

  prove every slot in 0..after.ids.size { identical(after.train(slot), before.train(slot)) }
}

// Only this slot has changed, and it now has this scout.
spec fn Squad.changes_one_slot_of(self, before: Squad, changed: Int, scout: Progress?) -> Bool {
  @has_tails_of(before)
    and @at == before.at
    and only_differ_at(@blocks, before.blocks, changed, scout)
    and @ids.size == before.ids.size
    and (every slot in 0..@ids.size { slot == changed or @ids[slot] == before.ids[slot] })
    and before.handovers.size <= @handovers.size
    and identical(before.handovers, @handovers[..before.handovers.size])
}

proof fn one_slot_is_valid(before: Squad, after: Squad, changed: Int, scout: Progress?) {
  require before.is_valid() and after.changes_one_slot_of(before, changed, scout)
  require if scout is some(moving) { can_scout(before.course, before.at, moving) }
  require every totals: List<Totals?> {
    if after.is_suited_by(totals) { before.slot_is_suited_by(totals, changed) }
  }

  claim after.is_valid()

  before.apply([])
  prove every totals: List<Totals?> {
    every slot in 0..before.ids.size {
      if after.is_suited_by(totals) { before.slot_is_suited_by(totals, slot) }
    }
  }
}

proof fn boosting_is_valid(before: Squad, after: Squad, slot: Int, scout: Progress, squared: F32) {
  boosted = Progress { ..scout, squared }

  require before.is_valid() and after.changes_one_slot_of(before, slot, boosted)
  require identical(before.train(slot), some(scout))
    and before.id_in(slot) is not none
    and after.ids == before.ids
  require scout.squared <= squared and motion.is_possible(before.course, before.at, squared)

  claim after.is_valid()

  before.has_scout(slot)
  prove every totals: List<Totals?> {
    if after.is_suited_by(totals) { before.slot_is_suited_by(totals, slot) }
  } by {
    prove after.slot_is_suited_by(totals, slot)
  }

  one_slot_is_valid(before, after, slot, boosted)
}

proof fn handing_over_is_valid(
  before: Squad,
  after: Squad,
  from: Int,
  to: Int,
  leaving: Progress,
  staying: Progress,
) {
  require before.is_valid() and after.changes_one_slot_of(before, from, none) and from != to
  require identical(before.train(from), some(leaving))
    and identical(before.train(to), some(staying))
  require leaving.squared == staying.squared and after.handovers.size > 0

  last = after.handovers[after.handovers.size - 1]

  require before.id_in(from) == last.from and before.id_in(to) == last.to
  require identical(last.from_so_far, Totals.of(leaving))
    and identical(last.to_so_far, Totals.of(staying))

  claim after.is_valid()

  prove every totals: List<Totals?> {
    if after.is_suited_by(totals) { before.slot_is_suited_by(totals, from) }
  } by {
    if totals_of(totals, last.from) is some(joined) and totals_of(totals, last.to) is some(end) {
      tails.handing_over_suits(before.course, before.at, leaving, staying, end, joined)
    }
  }

  one_slot_is_valid(before, after, from, none)
}

proof fn noting_is_valid(before: Squad, after: Squad, slot: Int, id: u32, scout: Progress) {
  require before.is_valid()
    and before.id_in(slot) == id
    and identical(before.train(slot), some(scout))
  require identical(before, Squad {
    ..after,
    begun: before.begun,
    seen: before.seen,
    cutoffs: before.cutoffs,
  })

  require identical(after.begun, before.begun + [Tail.begun(scout)])
  require after.seen == before.seen + [id] and after.cutoffs == before.cutoffs + [before.at]
  claim after.is_valid()

  before.has_scout(slot)
  prove every totals: List<Totals?> {
    if after.is_suited_by(totals) { after.has_sound_tails(totals) }
  } by {
    prove before.is_suited_by(totals)
    if totals_of(totals, id) is some(own) {
      tails.tail_is_sound(before.course, before.at, scout, own)
    }
  }
}
