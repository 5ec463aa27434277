// All that one train meets on one leg of a line and that no driving plan can change: what each step
// takes from the train, what its motors can add, and the braking curve.
import parallel
import ./braking { can_start, has_brakes_for, is_brakeable, is_safe }
import ./layout
import ./line { Leg, Line, Position, StartKmh }
import ./refusal { Refusal }
import ./standing
import ./step {
  Ceiling, Harshest, Rates, RatesByLength, Step, is_unbroken, max_step_m, square, stall_squared,
}
import ./train { Train }

// The train's ranges keep well inside these, which proofs about rounding need.
type Refund = F32 where 0.0 <= it <= 1.0
type JoulesPerSquared = F64 where 100.0 <= it <= 1e9
type Watts = F64 where 0.0 <= it <= 1e8

pub type Course {
  pub readonly harshest: Harshest,
  pub readonly start_squared: Ceiling,
  // the forces on a train that stands at the start
  pub readonly pull_n: F64,
  pub readonly resistance_n: F64,
  pub readonly steps: Frozen<List<Step>>,
  pub readonly rates_by_length: RatesByLength,
  // drawn from the wire to add 1 to the squared speed
  pub readonly joules_per_squared: JoulesPerSquared,
  pub readonly refund: Refund,  // the share of that which returns when the brakes take it away
  pub readonly auxiliary_watts: Watts,
} where 2 <= steps.size <= line.max_length_m
  claim is_unbroken(@steps)
  claim every step in @steps { @harshest.covers(step, @rates_by_length[step.metres]) }
  claim every i in 0..@steps.size { is_safe(@steps, i, @steps[i].ceiling) }
  claim every i in 0..@steps.size { is_brakeable(@steps, i, @rates_by_length) }
  claim identical(@start_squared, 0.0) or stall_squared <= @start_squared
  claim @start_squared <= @harshest.squared
  claim can_start(@start_squared, @steps[0], @rates_by_length[@steps[0].metres])

pub fn Course.rates(self, step: Step) -> Rates { @rates_by_length[step.metres] }
pub fn Course.longest_rates(self) -> Rates { @rates_by_length[max_step_m] }
pub fn Course.start_m(self) -> Position { @steps[0].from_m }
pub fn Course.platform_m(self) -> Position { @steps[@steps.size - 1].to_m() }

// A train at rest has to overcome the resistance where it stands, whatever lies just ahead.
pub fn Course.sets_off(self, coast_from_m: Position) -> Bool {
  pull_n = if @steps[0].from_m < coast_from_m { @pull_n } else { 0.0 }
  @start_squared > 0.0 or standing.exceeds(pull_n, @resistance_n)
}

// The power only goes off between steps, so a plan that named any other place wouldn't be driven
// as it reads.
pub spec fn Course.are_between_steps(self, positions: [Position]) -> Bool {
  every at_m in positions { @is_between_steps(at_m) }
}

pub spec fn Course.is_between_steps(self, at_m: Int) -> Bool {
  every step in @steps { not (step.from_m < at_m < step.to_m()) }
}

// A train that's starting, or has kept to the last step's ceiling, has the brakes to keep to this
// one's.
pub proof fn Course.brakes_suffice(self, i: Int, squared: F32) {
  require 0 <= i < @steps.size
  require if i == 0 {
    squared == @start_squared
  } else {
    stall_squared <= squared <= @steps[i - 1].ceiling
  }

  claim has_brakes_for(@steps[i], @rates(@steps[i]), squared)

  braking.brakeable_entry_is_right(@steps[i], @rates(@steps[i]), squared)
}

// The brakes only stop a train at the platform.
pub proof fn Course.ceilings_leave_room(self, i: Int) {
  require 0 <= i < @steps.size
  claim if i + 1 < @steps.size {
    @steps[i].ceiling >= stall_squared
  } else {
    @steps[i].ceiling == 0.0
  }
}

// The steps cover the whole leg, and each one's limit allows for the whole train, even where that's
// behind the leg's start. The train passes km 0 at the line's speed, and leaves a stop from rest.
// Its brakes hold it at the platform.
pub spec fn Course.is_laid_out_for(self, train: Train, line: Line, leg: Leg) -> Bool {
  layout.covers(@steps, leg.from_m, leg.to_m)
    and @start_squared == (if leg.from_m == 0 { F32(line.start_kmh * line.start_kmh) } else { 0.0 })
    and identical(@resistance_n, standing.resistance_n(train, line, leg.from_m))
    and @pulls_like(train, motors_out: 0)
    and standing.is_held(train, line, leg.to_m)
    and every step in @steps { layout.obeys_limits(step, train, line) }
}

pub spec fn Course.pulls_like(self, train: Train, motors_out: Size) -> Bool {
  identical(@pull_n, standing.pull_n(train, motors_out))
}

pub fn Course.new(train: Train, line: Line) -> Course {
  claim if succeeds { result.is_laid_out_for(train, line, line.end_to_end()) }

  Course.of_leg(train, line, line.end_to_end())
}

pub fn Course.of_leg(train: Train, line: Line, leg: Leg) -> Course {
  claim if succeeds { result.is_laid_out_for(train, line, leg) }

  // Both go through all of the line's gradients, which may be a great many.
  (laid_out, (resistance_n, is_held)) = parallel.both_complete(
    () => layout.lay_out(train, line, leg),
    () => (standing.resistance_n(train, line, leg.from_m), standing.is_held(train, line, leg.to_m)),
  )

  if not is_held { fail Refusal.for_descent_under(train, line, F64(leg.to_m)) }
  rates_by_length = layout.rates_for(train, motors_out: 0)
  var steps = laid_out
  braking.set_ceilings(edit steps, rates_by_length) catch shortfall {
    fail Refusal.for_shortfall(train, line, shortfall)
  }

  start_squared = starting_square(line.start_kmh_of(leg))
  refusal.check_start(start_squared, steps[0], rates_by_length[steps[0].metres])
  efficiency = train.efficiency_percent / 100.0
  Course {
    harshest: Harshest.of(steps, rates_by_length, start_squared),
    start_squared,
    pull_n: standing.pull_n(train, motors_out: 0),
    resistance_n,
    steps: Frozen.of(steps),
    rates_by_length,
    joules_per_squared: layout.joules_per_squared(train) / efficiency,
    refund: F32(efficiency * train.regeneration_percent / 100.0),
    auxiliary_watts: 1000.0 * train.auxiliary_kw,
  }
}

// A train starts from rest, or faster than a stall.
fn starting_square(kmh: StartKmh) -> Ceiling {
  claim result == F32(kmh * kmh)
  claim if kmh == 0 { identical(result, 0.0) } else { stall_squared <= result }

  if kmh == 0 { 0.0 } else { square(kmh) }
}

// The two differ only in what their motors can add.
pub spec fn Course.coasts_like(self, other: Course) -> Bool {
  identical(@steps, other.steps)
    and identical(@start_squared, other.start_squared)
    and identical(@resistance_n, other.resistance_n)
    and identical(@refund, other.refund)
    and every metres in 0..=max_step_m {
      (own, others) = (@rates_by_length[metres], other.rates_by_length[metres])
      identical(own.loss_per_kmh, others.loss_per_kmh)
        and identical(own.pace, others.pace)
        and identical(own.brake_loss, others.brake_loss)
    }
}

// The steps don't depend on the motors, so the two courses share them.
pub fn Course.with_motors_out(self, train: Train, motors_out: Size) -> Course {
  require motors_out <= train.motors
  claim result.coasts_like(self) and result.pulls_like(train, motors_out)

  var rates_by_length = @rates_by_length
  for metres, weaker in layout.rates_for(train, motors_out) {
    edit rates = rates_by_length[metres]
    rates = Rates { ..rates, force_gain: weaker.force_gain, power_gain: weaker.power_gain }
  }

  Course { ..self, rates_by_length, pull_n: standing.pull_n(train, motors_out) }
}
