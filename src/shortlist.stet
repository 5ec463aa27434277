// Guesses which plan is the cheapest for each deadline, so that driving it sets a good bar. A poor
// guess only makes the search slower.
import ./course { Course }
import ./forks { Fork }
import ./lists { holds }
import ./outlook { Finder, Outlook }
import ./question { Question }
import ./runs

// A guess is no use if it turns out to be late, so its time leans this far toward the slower
// scout's. Where deadlines are few and far apart, each also gets a guess that leans much further.
const bold_lean: F32 = 0.05
const cautious_lean: F32 = 0.5

// Guesses compete for a `place`. A cautious one's is just before a bold one's for that deadline.
pub data Guess { place: Int, joules: F64, fork: Fork }

pub type Shortlist {
  course: read Course,
  question: read Question,
  finder: Finder,
  pub readonly guesses: List<Guess> = [],
  // The guess for each place, modulo this size, that was last looked at.
  recent: [u32; 512] = [0; 512],
}

pub fn Shortlist.new(course: Course, question: Question, outlook: Outlook) -> Shortlist {
  Shortlist { course, question, finder: Finder(outlook) }
}

pub fn Shortlist.consider(edit self, fork: Fork) {
  claim every guess in @guesses { identical(guess.fork, fork) or holds(old @guesses, guess) }

  faster = @finder.find(fork.point, fork.squared) else return
  var seconds = fork.seconds + F64(faster.seconds), drawn = fork.drawn + F64(faster.drawn)
  var spread: F32 = 0.0
  if faster.squared > fork.squared {
    slower = @finder.slower() else return
    share = (faster.squared - fork.squared) / (faster.squared - slower.squared)
    spread = slower.seconds - faster.seconds
    seconds += F64(spread * share)
    drawn += F64((slower.drawn - faster.drawn) * share)
  }

  joules = drawn * @course.joules_per_squared + seconds * @course.auxiliary_watts
  if @deadline_for(seconds + F64(spread * bold_lean)) is some(deadline) {
    @offer(Guess { place: 2 * deadline + 1, joules, fork })
  }

  if @question.deadlines is none { return }
  if @deadline_for(seconds + F64(spread * cautious_lean)) is some(deadline) {
    @offer(Guess { place: 2 * deadline, joules, fork })
  }
}

inline fn Shortlist.deadline_for(self, seconds: F64) -> Int? {
  @question.deadline_number(runs.whole_seconds(seconds))
}

inline fn Shortlist.offer(edit self, guess: Guess) {
  claim every kept in @guesses { identical(kept, guess) or holds(old @guesses, kept) }

  edit index = @recent[guess.place.floor_mod(512)]
  if index < @guesses.size and @guesses[index].place == guess.place {
    if guess.joules < @guesses[index].joules { @guesses[index] = guess }
  } else {
    index = u32(@guesses.size)
    @guesses.push(guess)
  }
}

pub fn Shortlist.finish(take self) -> List<Guess> { take @guesses }

// Returns the guesses that look cheaper than all the quicker ones, in the order of their points.
pub fn best_of(take guesses: List<Guess>) -> List<Fork> {
  claim every fork in result {
    any guess in guesses { identical(guess.fork, fork) }
  }

  guesses.sort_by_int(guess => guess.place)
  var kept = List<Guess>()
  for guess in guesses {
    invariant every each in kept { holds(guesses, each) }

    if kept.last() is some(last) {
      if guess.joules >= last.joules { continue }
      if guess.place == last.place { _ = kept.pop() }
    }

    kept.push(guess)
  }

  var forks = kept.map(guess => guess.fork)
  forks.sort_by_int(fork => fork.point)
  forks
}
