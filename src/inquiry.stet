// What a check has found out so far, and the tries by which it finds out more.
import bitset { BitSet }
import ./check_meaning { has_every_fault, is_true_of, is_witness }
import ./focus
import ./limits { Cause, Limits }
import ./lone
import ./meaning
import ./prospect { Prospect }
import ./report { Report }
import ./ruling
import ./story { ChoiceNumber, Question, Story }
import ./survey { LinksKept, Survey }
import ./suspect { Ruling, Suspect }
import ./timing { Timer, TryResult }
import ./verdict { Verdict }

pub type Inquiry {
  pub readonly explored: Frozen<Story>,
  pub readonly prospects: List<Prospect>,
  pub readonly suspects: List<Suspect>,
  pub readonly limits: Limits,
  rulings: List<Ruling>,      // one for each suspect
  pub readonly open: BitSet,  // the suspects that are unknown, and may be worth another try
}
  claim prospect.are_true(@explored.value, @prospects)
  claim has_every_fault(@explored.value, @suspects)
  claim @rulings.size == @suspects.size
  claim every number, made in @rulings { is_true_of(@explored.value, @suspects[number], made) }

// `suspect` is its number.
data Decision { suspect: Size, ruling: Ruling }

spec fn Inquiry.bears_out(self, decision: Decision) -> Bool {
  @suspects.get(decision.suspect) is some(suspect)
    and is_true_of(@explored.value, suspect, decision.ruling)
}

// Each suspect is unknown for this reason, until it's settled or given up on.
pub fn Inquiry.new(take explored: Frozen<Story>, limits: Limits, cause: Cause) -> Inquiry {
  prospects = prospect.for_each_scene(explored.value)
  suspects = suspect.all(explored.value, prospects)
  Inquiry {
    rulings: List.filled(suspects.size, :unknown(cause)),
    open: BitSet.new().complement(suspects.size),
    explored,
    prospects,
    suspects,
    limits,
  }
}

pub fn Inquiry.report(self) -> Report {
  claim check_meaning.says_only_truth(@explored.value, result)
  claim check_meaning.hides_nothing(@explored.value, result)

  report.of(@explored.value, @suspects, @rulings, @limits.length)
}

pub fn Inquiry.give_up(edit self, number: Size, cause: Cause) {
  if @open.remove(number) { @rulings[number] = :unknown(cause) }
}

// A try for one suspect may settle another, even one that was given up on.
fn Inquiry.unsettled(self) -> List<Size> {
  List
    .filled_by(@rulings.size, number => Size(number))
    .filter(number => @rulings[number] is :unknown(_))
}

fn Inquiry.record(edit self, take decisions: List<Decision>) {
  proved require every decision in decisions { @bears_out(decision) }

  for decision in take decisions {
    @open.remove(decision.suspect)
    @rulings[decision.suspect] = decision.ruling
  }
}

// Explores for about this long for some of the suspects, and settles any that it can.
pub fn Inquiry.try_for(edit self, sought: [Size], time: Duration) -> TryResult {
  // A suspect that a writer could ask about mustn't be told of a limit that asking would beat.
  if sought is [number]
      and @suspects[number].question(@explored.value, @prospects) is some(question) {
    @try_question(number, question, time)
  } else {
    @try_survey(sought, time, :every_way_in)
  }
}

// ## Trying one suspect as a question

fn Inquiry.try_question(edit self, number: Size, question: Question, time: Duration) -> TryResult {
  proved require number < @suspects.size
  proved require every choices: List<ChoiceNumber> {
    meaning.is_example(@explored.value, question, choices)
      == is_witness(@explored.value, @suspects[number], choices)
  }

  (answer, tried) = timing.isolate(@limits, () => @ask(question, time)) catch cause {
    return TryResult { stopped_by: cause, time }
  }

  match answer {
    :reachable(example) => {
      @record(@decisions_from(@suspects[number], example))
      tried
    }
    :unreachable => @retrace(number, tried.time)
    :unknown(_) => tried
  }
}

fn Inquiry.ask(self, question: Question, least_time: Duration) -> (Verdict, TryResult) {
  claim if result.0 is :reachable(example) {
    meaning.is_example(@explored.value, question, example)
  }

  var answer = Verdict.unknown(:time_limit)
  (tried, _) = lone.try_for(@explored.value, question, @limits, least_time, finding => {
    answer = finding.verdict
  })

  (answer, tried)
}

fn Inquiry.decisions_from(self, asked: Suspect, example: [ChoiceNumber]) -> List<Decision> {
  proved require is_witness(@explored.value, asked, example)
  claim every decision in result { @bears_out(decision) }

  var decisions = List<Decision>()
  for number in @unsettled() {
    made = ruling.from_example(asked, example, @suspects[number]) else continue
    decisions.push(Decision { suspect: number, ruling: made })
  }

  decisions
}

// Rules on a suspect whose question is unreachable. That verdict doesn't say whether the scene is
// dead, or what a dead choice's ranges are, so a survey goes over the same states again.
//
// By keeping just the first way into each state, it needs no more memory than the question did. If
// it runs out anyway, the process is short of memory. That's an `internal_error`, since
// `memory_limit` would tell the writer that asking is no use, and asking has just worked.
fn Inquiry.retrace(edit self, number: Size, time: Duration) -> TryResult {
  tried = @try_survey([number], time, :first_way_in)
  if tried.stopped_by is some(:memory_limit) {
    TryResult { ..tried, stopped_by: :internal_error }
  } else {
    tried
  }
}

// ## Trying suspects by a survey

fn Inquiry.try_survey(edit self, sought: [Size], time: Duration, kept: LinksKept) -> TryResult {
  (decisions, tried) = timing.isolate(@limits, () => @survey(sought, time, kept)) catch cause {
    return TryResult { stopped_by: cause, time }
  }

  @record(decisions)
  tried
}

fn Inquiry.survey(
  self,
  sought: [Size],
  least_time: Duration,
  kept: LinksKept,
) -> (List<Decision>, TryResult) {
  claim every decision in result.0 { @bears_out(decision) }

  var timer = Timer.new(least_time, share: 2)  // Ruling on what's explored may take as long again.
  suspects = sought.map(number => @suspects[number])
  focuses = focus.for_each_scene(
    @explored.value,
    @prospects,
    suspects,
    () => timer.start_or_continue(),
  ) catch _ {
    return ([], timer.result(:time_limit))
  }

  var walk = Survey.new(@explored.value, @prospects, focuses, kept)
  stopped_by = walk.explore(@limits, () => timer.start_or_continue())

  unsettled = @unsettled()
  rulings =
    ruling.for_each(walk.chart(), unsettled.map(number => @suspects[number]), @limits.length)
  var decisions = List<Decision>()
  for at, found in take rulings {
    decisions.push(Decision { suspect: unsettled[at], ruling: found else continue })
  }

  (decisions, timer.result(stopped_by))
}
