// Why a train's brakes or its starting speed leave no safe way to drive a leg.
import ./braking { Shortfall, brakeable_entry, can_start }
import ./line { Line, Position, StartKmh }
import ./step { Rates, Step, middle_m, square, stall_squared }
import ./train { Train }

pub type Refusal =
  // The brakes can't hold the train on the descent that begins here. Either it carries even the
  // slowest train past a limit or the platform, or the train can't stand still at the platform.
  | runaway(Position)
  // There's no descent to blame, but the brakes can only stop a train that's slower than a stall.
  | feeble_brakes
  // The train starts above a limit, or too fast to brake for what's ahead. This speed would do.
  | too_fast(StartKmh)

// Blames the steepest descent that's under the train, and the earlier if there's a tie.
pub fn Refusal.for_descent_under(train: Train, line: Line, nose_m: F64) -> Refusal {
  descents = line.gradients.filter(each => {
    each.per_mille < 0.0 and F64(each.from_m) < nose_m < F64(each.to_m + train.length_m)
  })

  steepest = descents.min_by(each => (each.per_mille, each.from_m))
    else panic("only a descent pushes a train on")
  :runaway(steepest.from_m)
}

pub fn Refusal.for_shortfall(train: Train, line: Line, shortfall: Shortfall) -> Refusal {
  step = shortfall.step
  if step.constant_loss >= 0.0 { return :feeble_brakes }
  Refusal.for_descent_under(train, line, middle_m(step.from_m, step.metres))
}

// No ceiling comes before the first step, so a train that starts at speed is held to one here.
pub fn check_start(squared: F32, first: Step, rates: Rates) {
  proved require stall_squared <= brakeable_entry(first, rates)
  claim succeeds == can_start(squared, first, rates)

  most = min(brakeable_entry(first, rates), square(first.limit_kmh))
  if squared <= most { return }
  fail Refusal.too_fast(F64(most).sqrt().floor().to_int() else panic("it's within a limit"))
}
