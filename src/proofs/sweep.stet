// What the stages of a search promise each other. Each plan is either still kept as a fork, or can
// be spared: it stalls, or a run that has been driven does as well.
part of sweep

spec fn Search.are_tested(self, found: [Run]) -> Bool {
  are_tested(found, @course, @cruises, @points.positions)
}

spec fn Search.has_cruises(self, cruises: [TenthsOfKmh]) -> Bool {
  every cruise in cruises { @cruises.has(cruise) }
}

spec fn Search.is_set_off(self, batch: Batch) -> Bool {
  @has_cruises(batch.cruises)
    and batch.trains.are_for(batch.cruises)
    and batch.trains.have_cruised(@course, @points.cutoffs.first() else 0)
}

// It's one of the grid's plans, with the train that it really has at its point.
spec fn Search.is_real_fork(self, fork: Fork) -> Bool {
  fork.is_real(@course, @points) and any cruise in @cruises { cruise == fork.cruise }
}

spec fn Search.are_real_forks(self, found: [Fork]) -> Bool {
  every fork in found { @is_real_fork(fork) }
}

spec fn Search.are_real_guesses(self, guesses: [Guess]) -> Bool {
  every guess in guesses { @is_real_fork(guess.fork) }
}

spec fn Search.has_real_forks(self, part: Sifted) -> Bool {
  @are_real_forks(part.hopeful) and @are_real_forks(part.doubtful)
}

spec fn Search.can_spare(self, point: Int, cruise: Int, found: [Run]) -> Bool {
  opaque
  if @points.outcome(@course, point, cruise) is some(run) {
    @question.can_do_without(run, found)
  } else {
    true
  }
}

spec fn Search.can_spare_all(self, cruises: [TenthsOfKmh], found: [Run]) -> Bool {
  every point in 0..@points.cutoffs.size {
    every cruise in cruises { @can_spare(point, cruise, found) }
  }
}

// Of the first `count` points.
spec fn Search.accounts_for(
  self,
  part: Sifted,
  count: Int,
  cruises: [TenthsOfKmh],
  found: [Run],
) -> Bool {
  every point in 0..count {
    every cruise in cruises {
      part.keeps(point, cruise) or @can_spare(point, cruise, found)
    }
  }
}

spec fn Search.are_narrowed(self, parts: [Sifted], before: [Sifted], found: [Run]) -> Bool {
  parts.size == before.size and every i, part in parts { @is_narrowed(part, before[i], found) }
}

spec fn Search.is_narrowed(self, part: Sifted, before: Sifted, found: [Run]) -> Bool {
  opaque
  identical(part.doubtful, before.doubtful) and every fork in before.hopeful {
    lists.holds(part.hopeful, fork) or @can_spare(fork.point, fork.cruise, found)
  }
}

spec fn Search.can_judge_by(self, outlook: Outlook, bar: Bar, known: [Run]) -> Bool {
  outlook.is_sound(@course, @points.cutoffs) and bar.is_set_by(@course, @question, known)
}

proof fn Search.can_still_spare(self, point: Int, cruise: Int, found: [Run], better: [Run]) {
  require choice.are_no_worse(better, found)
  claim if @can_spare(point, cruise, found) { @can_spare(point, cruise, better) }
  claim if @points.outcome(@course, point, cruise) is none { @can_spare(point, cruise, better) }
  claim if @points.outcome(@course, point, cruise) is some(run) and found.has(run) {
    @can_spare(point, cruise, better)
  }
}

proof fn Search.narrowings_add_up(
  self,
  first: [Sifted],
  second: [Sifted],
  third: [Sifted],
  found: [Run],
  better: [Run],
) {
  require @are_narrowed(second, first, found) and @are_narrowed(third, second, better)
  require choice.are_no_worse(better, found)
  claim @are_narrowed(third, first, better)

  prove every i, part in third { @is_narrowed(part, first[i], better) } by {
    prove every fork in first[i].hopeful {
      if @can_spare(fork.point, fork.cruise, found) { @can_spare(fork.point, fork.cruise, better) }
    }
  }
}

// This is where the bounds come together.
proof fn Search.spares_what_it_drops(
  self,
  outlook: Outlook,
  bar: Bar,
  known: [Run],
  point: Int,
  cruise: TenthsOfKmh,
  train: Progress,
) {
  require @can_judge_by(outlook, bar, known) and 0 <= point < @points.cutoffs.size

  cutoff = @points.cutoffs[point]

  require identical(motion.cruised(@course, runs.squared_speed(cruise), cutoff), some(train))

  claim if train.squared <= @reaches[point].stalls_up_to { @can_spare(point, cruise, known) }
  claim if bar.rejects_by_any(train, outlook.tails_at(point)) { @can_spare(point, cruise, known) }

  plan = Plan { cruise, coast_from_m: @points.positions[point] }
  @points.forks_there(@course, point, cruise)
  motion.cruising_is_possible(@course, runs.squared_speed(cruise), cutoff)
  prove @reaches[point].is_right(@course, cutoff)
  if bar.rejects_by_any(train, outlook.tails_at(point)) {
    bar.only_rejects_the_beaten(
      @course,
      @question,
      known,
      plan,
      cutoff,
      train,
      outlook.tails_at(point),
    )
  }
}

proof fn Search.sifts_a_point(
  self,
  outlook: Outlook,
  bar: Bar,
  known: [Run],
  before: Sifted,
  after: Sifted,
  trains: Lanes,
  cruises: [TenthsOfKmh],
  point: Int,
) {
  require @can_judge_by(outlook, bar, known) and 0 <= point < @points.cutoffs.size
  require @has_cruises(cruises)
  require trains.are_for(cruises) and trains.have_cruised(@course, @points.cutoffs[point])
  require @has_real_forks(before) and @accounts_for(before, point, cruises, known)
  require sieve.only_adds(after.hopeful, before.hopeful, trains, cruises, point)
  require sieve.only_adds(after.doubtful, before.doubtful, trains, cruises, point)
  require every lane in 0..cruises.size {
    after.has_sorted(trains, cruises, point, lane, @reaches[point], outlook.tails_at(point), bar)
  }

  claim @has_real_forks(after) and @accounts_for(after, point + 1, cruises, known)

  prove every lane, cruise in cruises {
    after.keeps(point, cruise) or @can_spare(point, cruise, known)
  } by {
    @points.forks_there(@course, point, cruise)
    if trains.train(lane) is some(train) {
      @spares_what_it_drops(outlook, bar, known, point, cruise, train)
    }
  }
}

proof fn Search.narrows_a_part(
  self,
  outlook: Outlook,
  bar: Bar,
  known: [Run],
  before: Sifted,
  after: Sifted,
) {
  require @can_judge_by(outlook, bar, known) and @has_real_forks(before)
  require after.is_left_of(before, outlook, bar)
  claim @has_real_forks(after) and @is_narrowed(after, before, known)

  prove every fork in before.hopeful {
    lists.holds(after.hopeful, fork) or @can_spare(fork.point, fork.cruise, known)
  } by {
    @spares_what_it_drops(outlook, bar, known, fork.point, fork.cruise, fork.progress())
  }
}

// All the forks that are left have been driven, so every plan that `first` kept can be spared.
proof fn Search.settles(
  self,
  first: [Sifted],
  last: [Sifted],
  left: [Fork],
  driven: [Run],
  finished: [Run],
  best: [Run],
) {
  require @are_narrowed(last, first, driven) and are_gathered(left, last)
  require forks.are_runs_of(finished, @course, @points, left)
  require choice.are_no_worse(best, driven) and choice.are_no_worse(best, finished)
  claim every part in first { @can_spare_forks(part, best) }

  prove every fork in left { @can_spare(fork.point, fork.cruise, best) } by {
    @can_still_spare(fork.point, fork.cruise, finished, best)
  }
}

spec fn Search.can_spare_forks(self, part: Sifted, found: [Run]) -> Bool {
  (every fork in part.hopeful { @can_spare(fork.point, fork.cruise, found) })
    and every fork in part.doubtful { @can_spare(fork.point, fork.cruise, found) }
}

spec fn are_gathered(left: [Fork], parts: [Sifted]) -> Bool {
  every part in parts {
    (every fork in part.hopeful { lists.holds(left, fork) })
      and every fork in part.doubtful { lists.holds(left, fork) }
  }
}

proof fn Search.can_still_spare_all(self, cruises: [TenthsOfKmh], found: [Run], better: [Run]) {
  require choice.are_no_worse(better, found) and @can_spare_all(cruises, found)
  claim @can_spare_all(cruises, better)
}

proof fn Search.finishes_a_batch(
  self,
  part: Sifted,
  cruises: [TenthsOfKmh],
  known: [Run],
  best: [Run],
) {
  require @accounts_for(part, @points.cutoffs.size, cruises, known)
  require @can_spare_forks(part, best) and choice.are_no_worse(best, known)
  claim @can_spare_all(cruises, best)

  prove every point in 0..@points.cutoffs.size {
    every cruise in cruises { @can_spare(point, cruise, best) }
  } by {
    @can_still_spare(point, cruise, known, best)
  }
}

proof fn Search.misses_nothing(self, found: [Run]) {
  require @can_spare_all(@cruises, found)
  claim misses_nothing(found, @course, @cruises, @points.positions, @question)
}
