// The background task that answers questions and checks. It runs one search at a time: for all the
// questions that were waiting when it began, and then for the checks that waited with them.
import cores
import shared_state
import tasks
import ./agenda
import ./check_meaning { is_report_on }
import ./compile { InvalidQuestion }
import ./desk { Desk, Origin, Outcome }
import ./draft
import ./draft_meaning
import ./inquiry { Inquiry }
import ./limits { Cause, Limits }
import ./meaning
import ./report { Report }
import ./schedule { Askers, Batch }
import ./state { database, State }
import ./story { ChoiceNumber, Question, Story }
import ./timing { Deadline, Timekeeper, time_left }
import ./translation

// An editor sends its questions in a burst, and this lets all of them share the first search.
const gathering_time = 50ms

// However little time there is, this much may go to compiling questions, which finds invalid ones.
const least_compiling_time = 100ms

// What one search is for.
type Work = questions(List<draft.Question>) | checks

pub fn run(limits: Limits) {
  var search_count = 0
  while desk.job_added.wait_until(
    forever,
    () => shared_state.read(Desk, trays => trays.has_waiting_jobs()),
  ) {
    if tasks.sleep(gathering_time) is not :woke { return }
    search_count += 1

    asked = shared_state.change(Desk, (trays, tx) => trays.begin_search(edit tx))
    has_questions = not asked.is_empty()
    if has_questions { carry_out(:questions(asked), search_count, limits) }

    if shared_state.change(Desk, (trays, tx) => trays.begin_checks(edit tx)) {
      if has_questions { search_count += 1 }
      carry_out(:checks, search_count, limits)
    }
  }
}

// Nothing may wait between taking the work from the desk and reading the story here. Then the story
// has every edit that was confirmed before one of those jobs, and none that was held back for them.
fn carry_out(work: Work, search_number: Int, limits: Limits) {
  snapshot = database.state()
  origin = Origin { search: search_number, revision: snapshot.revision }
  match work {
    :questions(asked) => search_in_isolation(snapshot.draft(), asked, origin, limits)
    :checks => check_in_isolation(snapshot.draft(), origin, limits)
  }
}

fn playable(source: draft.Draft) -> Frozen<Story> {
  Frozen.of(compile.story_of(source) catch _ { panic("only playable stories are saved") })
}

// ## Questions

// Files the outcomes of one search on the desk.
type Clerk { origin: Origin }

Clerk is Askers {
  fn post(self, position: Size, outcome: Outcome) -> Askers.post {
    shared_state.change(Desk, (trays, tx) => trays.answer(edit tx, position, @origin, outcome))
    :posted
  }

  fn look_up(self, position: Size) -> Askers.look_up {
    if shared_state.read(Desk, trays => trays.is_open(position)) { :open } else { :answered }
  }
}

fn search_in_isolation(
  source: draft.Draft,
  asked: [draft.Question],
  origin: Origin,
  limits: Limits,
) {
  // Answers are filed under the revision that's explored.
  proved require origin.revision == source.revision

  // However the search ends, the questions that it left behind are answered.
  claim desk.Trays.abandon_search called

  var cause = Cause.internal_error
  with Timekeeper = Deadline(origin.search, limits), Askers = Clerk { origin } {
    timing.isolate_whole(limits, () => search(source, asked, limits)) catch stopped_by {
      // Memory that several questions used up together may have been enough for each alone.
      if asked.size == 1 or stopped_by is not :memory_limit { cause = stopped_by }
    }
  }

  shared_state.change(Desk, (trays, tx) => trays.abandon_search(edit tx, origin, cause))
}

fn search(source: draft.Draft, asked: [draft.Question], limits: Limits) {
  // A verdict is true of the draft and the question as their writers sent them.
  claim before Askers.post(position, outcome) {
    if outcome is :found(finding, explored) {
      translation.is_story_of(explored.value, source)
        and position < asked.size
        and match finding.verdict {
          :reachable(choices) => draft_meaning.is_example(source, asked[position], choices)
          :unreachable => draft_meaning.is_unreachable(source, asked[position])
          :unknown(_) => true
        }
    }
  }

  explored = cores.compute(() => playable(source)) else return

  // How far compiling may run past the deadline, to have its least time.
  overtime = max(least_compiling_time - time_left(), 0s)
  var questions = List<Question>(), positions = List<Size>()
  for position, question in asked {
    invariant positions.size == questions.size
    invariant every at, earlier in positions {
      earlier < asked.size
        and translation.is_question_of(questions[at], asked[earlier], explored.value, source)
    }

    if time_left() + overtime <= 0s {
      _ = Askers.post(position, :stopped(:time_limit))
      continue
    }

    if not tasks.yield_now() { return }
    questions.push(compile.question_of(question, explored.value) catch InvalidQuestion(problem) {
      _ = Askers.post(position, :invalid(problem.message))
      continue
    })

    positions.push(position)
  }

  prove every at, question in questions {
    every choices: List<ChoiceNumber> {
      meaning.is_example(explored.value, question, choices)
        == draft_meaning.is_example(source, asked[positions[at]], choices)
    }
  } by {
    translation.same_examples(explored.value, source, question, asked[positions[at]])
  }

  Batch { explored, questions, positions, limits }.decide_all()
}

// ## Checks

fn check_in_isolation(source: draft.Draft, origin: Origin, limits: Limits) {
  // Reports are filed under the revision that's explored.
  proved require origin.revision == source.revision

  // However the search ends, the checks get their replies.
  claim desk.Trays.finish_checks called

  // All that a report says is true of the draft, and it hides nothing.
  claim before desk.Trays.finish_checks(_, _, _, sent) {
    if sent is some(whole) { is_report_on(source, whole.value) }
  }

  var lists: Frozen<Report>? = none
  with Timekeeper = Deadline(origin.search, limits) {
    lists = timing.isolate_whole(limits, () => check(source, limits)) catch _ {
      tasks.isolated(() => unsearched(source, limits)) catch tasks.StopReport(again) {
        _ = Timekeeper.log_stop(again)
        none
      }
    }
  }

  shared_state.change(Desk, (trays, tx) => trays.finish_checks(edit tx, origin, lists))
}

fn check(source: draft.Draft, limits: Limits) -> Frozen<Report>? {
  claim if result is some(lists) { is_report_on(source, lists.value) }

  var found = try cores.compute(() => Inquiry.new(playable(source), limits, :time_limit))
  agenda.settle(edit found)
  cores.compute(() => Frozen.of(found.report()))
}

// The report for a check whose search was lost.
fn unsearched(source: draft.Draft, limits: Limits) -> Frozen<Report>? {
  claim if result is some(lists) { is_report_on(source, lists.value) }

  cores.compute(() => Frozen.of(Inquiry.new(playable(source), limits, :internal_error).report()))
}
