// Guesses which plan is the cheapest for each deadline, so that driving it sets a good bar. A poor
// guess only makes the search slower.
import ./course { Course }
import ./forks { Fork }
import ./outlook { Tail }
import ./question { Question }
import ./runs

// A guess is no use if it turns out to be late, so its time leans toward the slower scout's.
const caution: F32 = 0.05

data Guess { joules: F64, fork: Fork }

pub type Shortlist { by_deadline: Map<Int, Guess> = Map() }

pub fn Shortlist.new() -> Shortlist { Shortlist {} }

// `tails` are those from the fork's point.
pub fn Shortlist.consider(
  edit self,
  course: Course,
  question: Question,
  fork: Fork,
  tails: [Tail],
) {
  above = tails.partition_point(tail => tail.squared >= fork.squared)
  faster = tails.get(above - 1) else return
  var seconds = faster.seconds, drawn = faster.drawn
  if faster.squared > fork.squared {
    slower = tails.get(above) else return
    share = (faster.squared - fork.squared) / (faster.squared - slower.squared)
    seconds += (slower.seconds - faster.seconds) * (share + caution)
    drawn += (slower.drawn - faster.drawn) * share
  }

  total = fork.seconds + F64(seconds)
  deadline = question.deadline_for(runs.whole_seconds(total)) else return
  joules = (fork.drawn + F64(drawn)) * course.joules_per_squared + total * course.auxiliary_watts
  @offer(deadline, Guess { joules, fork })
}

fn Shortlist.offer(edit self, deadline: Int, guess: Guess) {
  edit held = @by_deadline.get_or_insert(deadline, guess)
  if guess.joules < held.joules { held = guess }
}

pub fn Shortlist.add_all(edit self, other: Shortlist) {
  for deadline, guess in other.by_deadline { @offer(deadline, guess) }
}

// Returns the guesses that look cheaper than all the quicker ones, in the order of their points.
pub fn Shortlist.forks(self) -> List<Fork> {
  var kept = List<Fork>(), least = F64.infinity()
  for (_, guess) in @by_deadline
      .map((deadline, guess) => (deadline, guess))
      .sorted_by(pair => pair.0) {
    if guess.joules >= least { continue }
    least = guess.joules
    kept.push(guess.fork)
  }

  kept.sort_by_int(fork => fork.point)
  kept
}
