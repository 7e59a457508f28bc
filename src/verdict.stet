// Runs a search within its limits, and decides what each question is told.
import ./audit { Evidence }
import ./limits { Cause, Limits }
import ./meaning
import ./search { Search }
import ./story { ChoiceNumber, Question, Story }

pub type Verdict = reachable(List<ChoiceNumber>) | unreachable | unknown(Cause)

// `states` is how many the search held by then.
pub data Finding { question: Size, verdict: Verdict, states: Size }

// Reports and closes each question that it settles: at once if an example turns up, or else when
// there's nothing left to explore for it. If any is still open, it returns the limit that was hit.
// After `:time_limit`, it can be called again to go on.
pub fn explore(
  edit walk: Search,
  explored: Story,
  questions: [Question],
  limits: Limits,
  has_time: fn() -> Bool,
  report: fn(Finding),
) -> Cause? {
  // An example plays through to its moment, and nothing plays through to an unreachable one.
  claim before tell(finding, _) {
    match finding.verdict {
      :reachable(choices) => meaning.is_example(explored, questions[finding.question], choices)
      :unreachable => meaning.is_unreachable(explored, questions[finding.question])
      :unknown(_) => true
    }
  }

  if not report_examples(edit walk, explored, questions, has_time, report) { return :time_limit }

  var stopped_by: Cause? = none
  loop {
    if not walk.is_over() and walk.can_merge() {
      if not has_time() { return :time_limit }
      walk.merge_states(has_time) catch _ { return :time_limit }
      stopped_by = none  // There may be room again.
    }

    if stopped_by is not none { return stopped_by }

    // A pause goes over every scene and state, so the next one waits for many more states.
    pause_at = 4 * max(walk.seen.size, explored.scenes.size) + 1_000
    while not walk.is_over() and walk.seen.size < pause_at {
      stopped_by = limit_reached(walk, limits, has_time)
      if stopped_by is not none { break }
      walk.advance()
      if not report_examples(edit walk, explored, questions, has_time, report) {
        return :time_limit
      }
    }

    report_unreachable(edit walk, explored, questions, report)
    if walk.open.is_empty() { return none }
    if walk.is_over() {
      // Whatever is still open had a way that was too long.
      if walk.goes_by_length { return :length_limit }
      walk.start_over()
    }
  }
}

// Replays the examples that have turned up. One visit may have thousands, so this returns false if
// the time runs out between them.
fn report_examples(
  edit walk: Search,
  explored: Story,
  questions: [Question],
  has_time: fn() -> Bool,
  report: fn(Finding),
) -> Bool {
  while walk.take_example() is some(example) {
    question = example.question
    choices = walk.choices_to(example)
    if not explored.plays_to(questions[question], choices) {
      panic("an example doesn't play through")
    }

    tell(Finding { question, verdict: :reachable(choices), states: walk.seen.size }, report)
    if walk.has_example() and not has_time() { return false }
  }

  true
}

// Audits and closes the questions that have nothing left to explore.
fn report_unreachable(
  edit walk: Search,
  explored: Story,
  questions: [Question],
  report: fn(Finding),
) {
  unreachable = walk.exhausted()
  if unreachable.is_empty() { return }

  evidence = Evidence { explored, questions, outlooks: walk.outlooks, seen: walk.seen, unreachable }
  if not evidence.is_conclusive() { panic("the search wasn't complete") }
  for question in 0..questions.size {
    if not unreachable.has(question) { continue }
    tell(Finding { question, verdict: :unreachable, states: walk.seen.size }, report)
  }

  walk.close(unreachable)
}

// A claim can't name the calls of a callback, so every report goes through here.
fn tell(finding: Finding, report: fn(Finding)) { report(finding) }

fn limit_reached(walk: Search, limits: Limits, has_time: fn() -> Bool) -> Cause? {
  if walk.seen.size > limits.states { return :state_limit }
  if walk.memory > limits.memory { return :memory_limit }
  if has_time() { none } else { :time_limit }
}
