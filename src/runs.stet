// A driving plan, and what a run that follows it costs.
import ./course { Course }
import ./line { Position }

pub type TenthsOfKmh = Int where 1 <= it <= 10_000

// The train pulls up or rolls down to its cruising speed and holds it, until the power goes off for
// good at the coasting point. It brakes only for a limit or the platform, so a descent may take it
// faster.
pub data Plan { cruise: TenthsOfKmh, coast_from_m: Position }

pub fn squared_speed(speed: TenthsOfKmh) -> F32 {
  claim 0.009 <= result <= 1e6

  // The model shares this function, so nothing else says that a train cruises at its plan's speed.
  claim 0.999999 * F64(speed * speed) <= 100.0 * F64(result) <= 1.000001 * F64(speed * speed)

  F32(F64(speed * speed) / 100.0)
}

// A run that stopped at the platform. Its time is rounded up, so a late one never looks punctual.
// Its energy is net of regeneration, and can be negative on a line that descends.
pub data Run { plan: Plan, seconds: Int, joules: Int }

// The time and energy of a journey, or of any part of one.
pub data Cost { seconds: Int, joules: Int }

// Plans are chosen by their costs alone, so the same code chooses among one leg's runs and among
// the costs of whole journeys.
pub trait Costed { cost(self) -> Cost }

pub Run is Costed {
  fn cost(self) -> Cost { Cost { seconds: @seconds, joules: @joules } }
}

pub Cost is Costed {
  fn cost(self) -> Cost { self }
}

pub fn Cost.plus(self, run: Run) -> Cost {
  Cost { seconds: @seconds + run.seconds, joules: @joules + run.joules }
}

// A run for each leg, and what the whole journey costs, with its dwells.
pub data Itinerary { runs: List<Run>, cost: Cost }

pub const no_dwells = Cost { seconds: 0, joules: 0 }

pub fn Itinerary.nonstop(run: Run) -> Itinerary { Itinerary { runs: [run], cost: run.cost() } }

pub spec fn Itinerary.adds_up(self, dwells: Cost) -> Bool {
  @cost.seconds == dwells.seconds + @runs.sum(run => run.seconds)
    and @cost.joules == dwells.joules + @runs.sum(run => run.joules)
}

// A float that has no fraction, as an Int. The code panics if it doesn't fit.
pub spec fn whole(number: F64) -> Int {
  claim Int.min_value() <= result <= Int.max_value()

  number.to_int() else if number < 0.0 { Int.min_value() } else { Int.max_value() }
}

pub proof fn rounds_to_no_less(number: F64, least: Int) {
  require Int.min_value() <= least <= Int.max_value() and number.abs() <= 1e29
  require number >= F64(least) + 0.5e-7 * F64(least).abs() + 0.7
  claim whole(number.round()) >= least

  prove number.round() >= F64(least) + 0.4e-7 * F64(least).abs() + 0.1 by { cases least >= 0 }

  cases least >= 0
}

// What `finished` returns.
pub spec fn billed(course: Course, plan: Plan, seconds: F64, drawn: F64) -> Run {
  joules = drawn * course.joules_per_squared + seconds * course.auxiliary_watts
  Run { plan, seconds: whole(seconds.ceil()), joules: whole(joules.round()) }
}

// `drawn` is the squared speed that the motors added, less the brakes' refund.
pub fn finished(course: Course, plan: Plan, seconds: F64, drawn: F64) -> Run {
  claim result == billed(course, plan, seconds, drawn)

  // A time is never rounded down.
  claim F64(result.seconds) >= seconds

  joules = drawn * course.joules_per_squared + seconds * course.auxiliary_watts
  Run {
    plan,
    seconds: whole_seconds(seconds),
    joules: joules.round().to_int() else panic("the train's and line's ranges bound the energy"),
  }
}

pub fn whole_seconds(seconds: F64) -> Int {
  seconds.ceil().to_int() else panic("a train that doesn't stall arrives")
}
