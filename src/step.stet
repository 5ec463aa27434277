// One step of a course, and what it does to a train.
//
// The simulation's state is the square of the speed in km/h, which stands for kinetic energy. A
// force adds or takes a fixed amount of it in a step, and a limit's square is exact in an F32.

pub const max_step_m = 10

// A train that can't keep up 0.5 km/h has stalled.
pub const stall_squared: F32 = 0.25

type StepLength = u8 where it <= max_step_m
type StepLimit = u16 where 1 <= it <= 1000

// The train's and the line's ranges keep well inside these, which proofs about rounding need.
type ConstantLoss = F32 where -1e5 <= it <= 1e5
type DragRate = F32 where 0.0 <= it <= 100.0
pub type Ceiling = F32 where 0.0 <= it <= 1e6
type Gain = F32 where it == 0.0 or 1e-9 <= it <= 1e8
type BrakeLoss = F32 where 0.0 <= it <= 1e6
type Pace = F32 where it == 0.0 or 1.0 <= it <= 100.0

// Each loss and gain is a change in the squared speed over the whole step. A line has a great many
// steps, so their fields are narrow, and what depends only on their length is in `Rates`.
pub data Step {
  from_m: u32,
  metres: StepLength,
  limit_kmh: StepLimit,
  constant_loss: ConstantLoss,  // to rolling and the gradient, so it's negative on a steep descent
  loss_per_squared: DragRate,   // to the air
  // The highest squared speed at the step's end from which the brakes can meet every limit ahead,
  // and stop at the platform.
  ceiling: Ceiling,
}

pub fn Step.to_m(self) -> Int { Int(@from_m) + Int(@metres) }

// A step's gradient and drag are those under a train whose nose is here.
pub fn middle_m(from_m: Int, metres: Int) -> F64 { F64(from_m) + F64(metres) / 2.0 }

// Both steps do the same to a train at any speed.
pub fn Step.is_like(self, other: Step) -> Bool {
  @constant_loss == other.constant_loss
    and @ceiling == other.ceiling
    and @loss_per_squared == other.loss_per_squared
    and @metres == other.metres
}

pub data Rates {
  loss_per_kmh: DragRate,
  force_gain: Gain,  // at full pulling force
  power_gain: Gain,  // at full power, when it's divided by the speed
  brake_loss: BrakeLoss,
  pace: Pace,  // the step's seconds, when it's divided by the sum of the speeds at its ends
} where power_gain > 0.0 or force_gain == 0.0

pub type RatesByLength = [Rates; max_step_m + 1]

pub fn Step.loss(self, rates: Rates, squared: F32) -> F32 {
  @loss_at(rates, squared, squared.sqrt())
}

// The same, for a caller that has the square root.
pub inline fn Step.loss_at(self, rates: Rates, squared: F32, speed: F32) -> F32 {
  @constant_loss + @loss_per_squared * squared + rates.loss_per_kmh * speed
}

pub proof fn loss_is_bounded(step: Step, rates: Rates, squared: F32) {
  require 0.0 <= squared <= 1e6
  claim step.constant_loss <= step.loss(rates, squared) <= 2e8
}

pub spec fn is_within(squared: F32, step: Step) -> Bool {
  squared <= F32(Int(step.limit_kmh) * Int(step.limit_kmh))
}

pub fn square(kmh: Int) -> F32 { F32(kmh * kmh) }

// Each step starts where the one before it ended, and none is empty.
pub spec fn is_unbroken(steps: [Step]) -> Bool {
  (every step in steps { step.metres > 0 })
    and every i in 1..steps.size { steps[i - 1].to_m() == steps[i].from_m }
}

// The most that any step has of each loss, whichever its sign, and the highest ceiling or start.
pub data Harshest {
  constant_loss: ConstantLoss = 0.0,
  loss_per_kmh: DragRate = 0.0,
  loss_per_squared: DragRate = 0.0,
  squared: Ceiling = 0.0,
} where constant_loss >= 0.0

pub fn Harshest.loss(self) -> F32 {
  @constant_loss + @loss_per_squared * @squared + @loss_per_kmh * @squared.sqrt()
}

pub spec fn Harshest.covers(self, step: Step, rates: Rates) -> Bool {
  step.constant_loss.abs() <= @constant_loss
    and rates.loss_per_kmh <= @loss_per_kmh
    and step.loss_per_squared <= @loss_per_squared
    and step.ceiling <= @squared
}

pub fn Harshest.of(
  steps: [Step],
  rates_by_length: RatesByLength,
  start_squared: Ceiling,
) -> Harshest {
  claim every step in steps { result.covers(step, rates_by_length[step.metres]) }
  claim start_squared <= result.squared

  var most = Harshest { squared: start_squared }
  for step in steps {
    rates = rates_by_length[step.metres]
    if step.constant_loss.abs() > most.constant_loss {
      most.constant_loss = step.constant_loss.abs()
    }

    if rates.loss_per_kmh > most.loss_per_kmh { most.loss_per_kmh = rates.loss_per_kmh }
    if step.loss_per_squared > most.loss_per_squared {
      most.loss_per_squared = step.loss_per_squared
    }

    if step.ceiling > most.squared { most.squared = step.ceiling }
  }

  most
}
