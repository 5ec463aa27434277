import sim
import ./choice
import ./fixtures { run }

// The ideal train has no auxiliaries, so its energy is all drawn.
fn ideal_course() -> Course { Course(fixtures.ideal_train(), fixtures.level_line(100)) }

fn Bar.lets_through(self, seconds: F64, joules: Int) -> Bool {
  @may_be_met(F32(seconds), F32(joules) / @joules_per_squared, 0.0, 0.0)
}

const known = [run(100, 9000), run(104, 8000), run(110, 7000)]

test "a plan has to match the best run for the first deadline that it keeps" {
  bar = Bar(ideal_course(), Question { quickest: 100, deadlines: [100, 105].list() }, known)
  expect bar.lets_through(100.0, 9000) and not bar.lets_through(100.0, 9002)
  expect bar.lets_through(100.1, 8000) and not bar.lets_through(100.1, 8002)
  expect bar.lets_through(105.0, 8000) and not bar.lets_through(105.1, -1_000_000)
}

test "a plan that beats the quickest time, or has no tail, always gets through" {
  bar = Bar(ideal_course(), Question.best_effort(100, 105), known)
  expect bar.lets_through(99.0, 1_000_000) and not bar.lets_through(99.1, 1_000_000)
  expect bar.may_be_met(200.0, 1000.0, unbounded.seconds, unbounded.drawn)
}

test "however long the journey, a run that would be in the answer gets through" (_run: u16) {
  quickest = sim.one_of([100, 32_769, 20_000_000])
  spacing = sim.one_of([1, 7, quickest])
  runs = List.filled_by(6, _ => run(quickest + spacing * Sim.below(9), Sim.below(9) * 100_000_000))
  question = sim.one_of([
    Question.whole_trade(quickest),
    Question.highlights(quickest, quickest + spacing * Sim.below(9)),
    Question.best_effort(quickest, quickest + spacing * Sim.below(9) - 1),
  ])

  bar = Bar(ideal_course(), question, choice.trade_off(runs[..Sim.below(7)]))
  for wanted in question.answer(choice.trade_off(runs)) {
    expect bar.lets_through(F64(wanted.seconds), wanted.joules)
    expect bar.lets_through(F64(wanted.seconds) - 0.999, wanted.joules)
  }
}
