// Tests every plan of a grid, on all cores, and drives few of them to the end.
//
// The lanes drive each cruising speed along the line. At each coasting point, a plan's speed tells
// whether it arrives (reach.stet), and the least that it can still cost (outlook.stet). It's only
// driven further if no run that's been driven beats that (bar.stet).
part proofs/sweep

import parallel
import ./bar { Bar }
import ./choice
import ./course { Course }
import ./flat_out { FlatOut }
import ./forks { Fork, Points }
import ./lanes { Lanes }
import ./line { Position }
import ./lists
import ./motion { Progress }
import ./outlook { Band, Finder, Outlook }
import ./question { Question }
import ./reach { Reach }
import ./runs { Plan, Run, TenthsOfKmh }
import ./shortlist { Guess, Shortlist }
import ./sieve { Sifted }
import ./survey { Survey }

// These only affect how long a search takes.
const pilot_points = 64
const first_narrowing_scouts = 200
const max_scouts_per_cruise = 4

pub type Effort {
  pilot_cruises: Int,
  batches_per_group: Int,
  scout_factor: Int,
  few_enough_to_drive: Int = 128,
  enough_to_narrow_twice: Int = 20_000,
}

// The whole trade has a row for nearly every second, so far more plans come close to the bar.
const few_deadlines = Effort { pilot_cruises: 128, batches_per_group: 8, scout_factor: 5 }
const whole_trade = Effort { pilot_cruises: 384, batches_per_group: 4, scout_factor: 12 }

// There's a plan for each cruising speed with each coasting point.
pub data Grid { cruises: List<TenthsOfKmh>, coasting_points: List<Position> }
  where coasting_points.is_sorted()

pub fn Grid.plan_count(self) -> Int { @cruises.size * @coasting_points.size }

// This is the run of one of the grid's plans.
pub spec fn is_tested(
  run: Run,
  course: Course,
  cruises: [TenthsOfKmh],
  positions: [Position],
) -> Bool {
  cruises.has(run.plan.cruise)
    and positions.has(run.plan.coast_from_m)
    and motion.is_real(course, run)
}

pub spec fn are_tested(
  found: [Run],
  course: Course,
  cruises: [TenthsOfKmh],
  positions: [Position],
) -> Bool {
  every run in found { is_tested(run, course, cruises, positions) }
}

pub data Found {
  arrived: Int,          // how many plans stop at the platform
  trade_off: List<Run>,  // of the runs that were driven, which include all that were asked for
}

// All that the stages of a search share.
type Search {
  course: read Course,
  fastest: read FlatOut,
  question: read Question,
  cruises: [TenthsOfKmh],
  points: read Points,
  reaches: [Reach],
  effort: Effort,
}
  claim @fastest.is_of(@course) and @points.are_on(@course.steps)
  claim reach.are_right(@reaches, @course, @points.cutoffs)

// Up to a lane's width of cruising speeds, and their trains at the first coasting point.
data Batch { cruises: List<TenthsOfKmh>, trains: Lanes }

// No plan of the grid does better than these runs for any deadline that the question asks for.
pub spec fn misses_nothing(
  found: [Run],
  course: Course,
  cruises: [TenthsOfKmh],
  positions: [Position],
  question: Question,
) -> Bool {
  every run: Run {
    if is_tested(run, course, cruises, positions) { question.can_do_without(run, found) }
  }
}

// Tries each of the cruising speeds with each of the survey's points.
pub fn search(
  course: Course,
  fastest: FlatOut,
  survey: Survey,
  cruises: [TenthsOfKmh],
  question: Question,
  chosen_effort: Effort? = none,
) -> Found {
  proved require fastest.is_of(course) and survey.is_of(course)
  claim are_tested(result.trade_off, course, cruises, survey.points.positions)
  claim choice.is_trade_off(result.trade_off)
  claim misses_nothing(result.trade_off, course, cruises, survey.points.positions, question)

  effort = chosen_effort else if question.deadlines is none { whole_trade } else { few_deadlines }
  shared = Search {
    course,
    fastest,
    question,
    cruises,
    points: survey.points,
    reaches: survey.reaches,
    effort,
  }

  found = shared.test_all(survey.rough)
  proof shared.misses_nothing(found.trade_off)
  found
}

fn Search.test_all(self, outlook: Outlook) -> Found {
  proved require outlook.is_sound(@course, @points.cutoffs)
  claim @are_tested(result.trade_off) and @can_spare_all(@cruises, result.trade_off)
  claim choice.is_trade_off(result.trade_off)

  batches = parallel.map(lists.cut(@cruises, lanes.width), few => @set_off(few))
  prove every cruise in @cruises {
    any batch in batches { batch.cruises.has(cruise) }
  }

  known = @pilot(batches, outlook)
  bar = Bar(@course, @question, known)
  groups = lists.cut(batches, @effort.batches_per_group)
  var parts = parallel.map(groups, group => @test_group(group, outlook, bar, known))
  parts.push(Found { arrived: 0, trade_off: known })
  found = join(parts)
  prove every k, group in groups {
    every batch in group { @can_spare_all(batch.cruises, found.trade_off) }
  } by {
    @can_still_spare_all(batch.cruises, parts[k].trade_off, found.trade_off)
  }

  prove every batch in batches { @can_spare_all(batch.cruises, found.trade_off) }
  found
}

fn Search.set_off(self, cruises: [TenthsOfKmh]) -> Batch {
  proved require @has_cruises(cruises)
  claim @is_set_off(result) and result.cruises == cruises

  var trains = Lanes.at_start(@course, cruises)
  trains.cruise(@course, @fastest.strides, 0, @points.cutoffs.first() else 0)
  Batch { cruises, trains }
}

// Looks at a sample of the grid, and returns the trade-off of its most promising plans.
fn Search.pilot(self, batches: [Batch], outlook: Outlook) -> List<Run> {
  proved require every batch in batches { @is_set_off(batch) }
  claim @are_tested(result)

  every_nth = max((batches.size * lanes.width).ceil_div(@effort.pilot_cruises), 1)
  var sample = List<Batch>()
  for at in 0..batches.sum(batch => batch.cruises.size) by every_nth {
    invariant every batch in sample { @is_set_off(batch) }

    (source, lane) = (batches[at / lanes.width], at % lanes.width)
    if at / every_nth % lanes.width == 0 {
      sample.push(Batch { cruises: [], trains: source.trains })
    }

    edit target = sample[sample.size - 1]
    target.trains.copy_lane(target.cruises.size, source.trains, lane)
    target.cruises.push(source.cruises[lane])
  }

  shortlists = parallel.map(sample, batch => @guess_from(batch, outlook))
  trade_off(@drive_best(shortlists))
}

fn Search.drive_best(self, shortlists: [List<Guess>]) -> List<Run> {
  proved require every guesses in shortlists { @are_real_guesses(guesses) }
  claim @are_tested(result)

  forks.finish(@course, @points, shortlist.best_of(shortlists.flatten()))
}

fn Search.guess_from(self, batch: Batch, outlook: Outlook) -> List<Guess> {
  proved require @is_set_off(batch)
  claim @are_real_guesses(result)

  every_nth = @points.cutoffs.size.ceil_div(pilot_points)
  var guesses = Shortlist(@course, @question, outlook)
  var trains = copy batch.trains
  var at = @points.cutoffs.first() else 0
  for point, cutoff in @points.cutoffs {
    invariant @are_real_guesses(guesses.guesses)

    if (@points.cutoffs.size - 1 - point) % every_nth != 0 { continue }
    trains.cruise(@course, @fastest.strides, at, cutoff)
    at = cutoff
    for lane, cruise in batch.cruises {
      if trains.has_stalled(lane) { continue }
      fork = Fork.of(point, cruise, trains.progress(lane))
      guesses.consider(fork)
    }
  }

  guesses.finish()
}

fn Search.test_group(self, group: [Batch], outlook: Outlook, bar: Bar, known: [Run]) -> Found {
  proved require every batch in group { @is_set_off(batch) }
  proved require @are_tested(known) and @can_judge_by(outlook, bar, known)
  claim @are_tested(result.trade_off)
  claim every batch in group { @can_spare_all(batch.cruises, result.trade_off) }

  set_by: ProofOnly<List<Run>> = proof_only(known)
  parts = parallel.map(group, batch => @sift(batch, outlook, bar, set_by))
  spec sifted = parts
  found = @settle(parts, known)
  prove every i, batch in group { @can_spare_all(batch.cruises, found.trade_off) } by {
    @finishes_a_batch(sifted[i], batch.cruises, known, found.trade_off)
  }

  found
}

fn Search.sift(
  self,
  batch: Batch,
  outlook: Outlook,
  bar: Bar,
  known: ProofOnly<List<Run>>,
) -> Sifted {
  proved require @is_set_off(batch) and @can_judge_by(outlook, bar, known)
  claim @has_real_forks(result)
    and @accounts_for(result, @points.cutoffs.size, batch.cruises, known)

  var sifted = Sifted {}, trains = copy batch.trains, at = @points.cutoffs.first() else 0
  for point, cutoff in @points.cutoffs {
    // Each plan that coasts from an earlier point is kept, stalls, or is beaten by a known run.
    invariant @has_real_forks(sifted) and @accounts_for(sifted, point, batch.cruises, known)

    trains.cruise(@course, @fastest.strides, at, cutoff)
    at = cutoff
    spec before = sifted
    sifted.add(trains, batch.cruises, point, @reaches[point], outlook.at(point), bar)
    proof @sifts_a_point(outlook, bar, known, before, sifted, trains, batch.cruises, point)
  }

  sifted
}

// Narrows the hopeful plans down, and drives those that are left.
fn Search.settle(self, take parts: List<Sifted>, known: [Run]) -> Found {
  proved require @are_tested(known) and every part in parts { @has_real_forks(part) }
  claim @are_tested(result.trade_off) and choice.are_no_worse(result.trade_off, known)
  claim every part in parts { @can_spare_forks(part, result.trade_off) }

  spec first = parts
  driven = @narrow_as_needed(edit parts, known)
  spec last = parts
  passed_over = parts.sum(part => part.sure_to_arrive - part.hopeful.size)
  left = @gather(parts)
  finished = forks.finish(@course, @points, left)
  best = improved(driven, finished)
  proof @settles(first, last, left, driven, finished, best)
  Found { arrived: passed_over + finished.size, trade_off: best }
}

// Returns all the forks, in the order of their points.
fn Search.gather(self, take parts: List<Sifted>) -> List<Fork> {
  proved require every part in parts { @has_real_forks(part) }
  claim @are_real_forks(result) and are_gathered(result, parts)

  var left = List<Fork>()
  for part in take parts {
    left.extend(part.hopeful)
    left.extend(part.doubtful)
  }

  left.sort_by_int(fork => fork.point)
  left
}

// Returns the trade-off of the known runs and those that were driven on the way.
fn Search.narrow_as_needed(self, edit parts: [Sifted], known: [Run]) -> List<Run> {
  proved require @are_tested(known) and every part in parts { @has_real_forks(part) }
  claim @are_tested(result) and every part in parts { @has_real_forks(part) }
  claim @are_narrowed(parts, old parts, result) and choice.are_no_worse(result, known)

  var driven = copy known
  if parts.sum(part => part.hopeful.size) > @effort.enough_to_narrow_twice {
    @narrow(edit parts, edit driven, first_narrowing_scouts)
  }

  // The more plans there are, the more scouts pay for themselves.
  count = parts.sum(part => part.hopeful.size)
  if count > @effort.few_enough_to_drive {
    spec (wider, earlier) = (parts, driven)
    @narrow(edit parts, edit driven, @effort.scout_factor * count.isqrt())
    proof @narrowings_add_up(old parts, wider, parts, earlier, driven)
  }

  driven
}

// Sends a closer fan of scouts through just the hopeful plans, raises the bar with the most
// promising, and drops those that miss it. `scouts` is how many would span every speed.
fn Search.narrow(self, edit parts: [Sifted], edit driven: List<Run>, scouts: Int) {
  proved require @are_tested(driven) and every part in parts { @has_real_forks(part) }
  claim @are_tested(driven) and every part in parts { @has_real_forks(part) }
  claim @are_narrowed(parts, old parts, driven) and choice.are_no_worse(driven, old driven)

  // Noting many more scouts than plans at each point would cost more than it saves.
  gap = @fastest.peak_squared / F32(min(scouts, max_scouts_per_cruise * @cruises.size))
  outlook = Outlook(@course, @points, @bands_around(parts), gap)
  @drop_beaten(edit parts, outlook, driven)
  spec wider = parts
  shortlists = parallel.map(parts, part => @guess_among(part.hopeful, outlook))
  driven = improved(driven, @drive_best(shortlists))
  @drop_beaten(edit parts, outlook, driven)
  proof @narrowings_add_up(old parts, wider, parts, old driven, driven)
}

fn Search.guess_among(self, hopeful: [Fork], outlook: Outlook) -> List<Guess> {
  proved require @are_real_forks(hopeful)
  claim @are_real_guesses(result)

  var guesses = Shortlist(@course, @question, outlook)
  for fork in hopeful { guesses.consider(fork) }

  guesses.finish()
}

fn Search.bands_around(self, parts: [Sifted]) -> List<Band> {
  var bands =
    @reaches.map(each => Band { floor: each.arrives_from, low: F32.infinity(), high: 0.0 })
  for part in parts {
    for fork in part.hopeful {
      edit band = bands[fork.point]
      if fork.squared < band.low { band.low = fork.squared }
      if fork.squared > band.high { band.high = fork.squared }
    }
  }

  bands
}

fn Search.drop_beaten(self, edit parts: [Sifted], outlook: Outlook, driven: [Run]) {
  proved require outlook.is_sound(@course, @points.cutoffs)
    and every part in parts { @has_real_forks(part) }
  claim @are_narrowed(parts, old parts, driven) and every part in parts { @has_real_forks(part) }

  bar = Bar(@course, @question, driven)
  parts.parallel_each((_, edit part) => part.drop_beaten(outlook, bar))
  prove every i, part in parts {
    @has_real_forks(part) and @is_narrowed(part, (old parts)[i], driven)
  } by {
    @narrows_a_part(outlook, bar, driven, (old parts)[i], part)
  }
}

pub fn join(parts: [Found]) -> Found {
  claim choice.is_trade_off(result.trade_off)
  claim every part in parts { choice.are_no_worse(result.trade_off, part.trade_off) }
  claim every run in result.trade_off {
    any part in parts { part.trade_off.has(run) }
  }

  Found {
    arrived: parts.sum(part => part.arrived),
    trade_off: trade_off(parts.flat_map(part => part.trade_off)),
  }
}

fn improved(known: [Run], more: [Run]) -> List<Run> {
  claim choice.are_no_worse(result, known) and choice.are_no_worse(result, more)
  claim every run in result { known.has(run) or more.has(run) }

  trade_off(known + more)
}

// Of plans that cost the same, it keeps the one that coasts first, and then the faster.
fn trade_off(take found: List<Run>) -> List<Run> {
  claim choice.is_trade_off(result)
  claim choice.are_no_worse(result, found) and every run in result { found.has(run) }

  found.sort_by(run => (run.plan.coast_from_m, -run.plan.cruise))
  choice.trade_off(found)
}
