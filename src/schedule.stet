// Decides which searches to run for the questions that were waiting, and for how long.
//
// They share one search first. That keeps every variable that any of them needs, so a question that
// it leaves open is then tried alone. Nobody knows which are cheap, so each gets a short try before
// any gets a longer one.
import bitset { BitSet }
import ./desk { Outcome }
import ./limits { Cause, Limits }
import ./lone
import ./meaning
import ./outlook
import ./search { Search }
import ./story { Question, Story }
import ./timing { isolate, time_left }
import ./verdict { Finding }

// The desk, as a search reaches it. The operations may wait, as the Timekeeper's do, since a search
// can be paused anywhere.
pub port Askers {
  post(position: Size, outcome: Outcome) within forever -> posted
  look_up(position: Size) within forever -> open | answered
}

pub data Batch {
  explored: Frozen<Story>,
  questions: List<Question>,
  positions: List<Size>,  // of each question, on the desk
  limits: Limits,
}

// A question's next try. `states` is how many its last one held.
data QuestionTurn { question: Size, time: Duration, states: Size = 0 }

fn goes_before(a: QuestionTurn, b: QuestionTurn) -> Bool {
  (a.time, a.question) < (b.time, b.question)
}

const longest_try_in_pause = 16  // as a fraction of the whole time

// Whether any verdict in the outcome is true of the question that has this position.
pub spec fn Batch.bears_out(self, position: Size, outcome: Outcome) -> Bool {
  :found(finding, explored) = outcome else return true
  question = @questions.get(finding.question) else return false
  identical(explored.value, @explored.value)
    and @positions.get(finding.question) == position
    and match finding.verdict {
      :reachable(choices) => meaning.is_example(@explored.value, question, choices)
      :unreachable => meaning.is_unreachable(@explored.value, question)
      :unknown(_) => true
    }
}

// Posts one outcome for each question.
pub fn Batch.decide_all(self) {
  proved require @positions.size == @questions.size
  claim before Askers.post(position, outcome) { @bears_out(position, outcome) }

  first = timing.first_try(@limits)
  var turns = List.filled_by(@questions.size, question => QuestionTurn { question, time: first })
  if turns.size > 1 {
    turns = isolate(@limits, () => @share(turns)) catch _ { turns }
  }

  var line = Heap.of(turns.filter(turn => @is_open(turn.question)), goes_before)
  while line.pop(goes_before) is some(turn) {
    if turns.size > 1 and time_left() <= 0s {
      @give_up(turn, :time_limit)
      continue
    }

    // The last one has nobody to make way for.
    time = if line.is_empty() { @limits.time } else { turn.time }
    unsettled = isolate(
      @limits,
      () => @try_alone(QuestionTurn { ..turn, time }, @limits),
    ) catch cause {
      if @is_open(turn.question) { _ = Askers.post(@positions[turn.question], :stopped(cause)) }

      continue
    }

    (cause, next) = unsettled else continue
    if cause is :time_limit and time_left() > 0s {
      line.push(next, goes_before)
    } else {
      @give_up(next, cause)
    }
  }
}

// Runs the shared search, and returns each question's next turn. Halfway through the time it's
// paused, and not dropped, since it may be nearly done.
fn Batch.share(self, take fresh: List<QuestionTurn>) -> List<QuestionTurn> {
  half = @limits.time / 2
  outlooks = outlook.for_each_scene(@explored.value, @questions, () => time_left() > half) catch _ {
    return fresh
  }

  var turns = fresh, walk = Search.new(@explored.value, @questions, outlooks, @limits.length)
  is_slow = @explore(edit walk, half) is some(:time_limit)
  for edit turn in turns { turn.states = walk.seen.size }
  if is_slow and @try_in_pause(edit walk, edit turns) {
    _ = @explore(edit walk, 0s)
    for edit turn in turns { turn.states = walk.seen.size }
  }

  turns
}

fn Batch.explore(self, edit walk: Search, reserve: Duration) -> Cause? {
  verdict.explore(
    edit walk,
    @explored.value,
    @questions,
    @limits,
    () => time_left() > reserve,
    finding => @post(finding),
  )
}

// Gives the open questions their short tries, in the room that the paused search leaves. Returns
// false if one needs more, so that the search has to be dropped.
fn Batch.try_in_pause(self, edit walk: Search, edit turns: List<QuestionTurn>) -> Bool {
  room = Limits {
    ..@limits,
    states: @limits.states - walk.seen.size,
    memory: @limits.memory - walk.memory,
  }

  var line = Heap.of(turns.filter(turn => walk.open.has(turn.question)), goes_before)
  while line.pop(goes_before) is some(turn) {
    if turn.time > @limits.time / longest_try_in_pause or time_left() <= 0s { break }
    match @try_alone(turn, room) {
      none => walk.close(BitSet.of([turn.question]))
      some((:time_limit, next)) => {
        turns[turn.question] = next
        line.push(next, goes_before)
      }
      some(_) => return false
    }
  }

  true
}

// Returns none if it posted a verdict, or else the limit that it hit and the question's next turn.
fn Batch.try_alone(self, turn: QuestionTurn, room: Limits) -> (Cause, QuestionTurn)? {
  question = turn.question
  (tried, states) = lone.try_for(
    @explored.value,
    @questions[question],
    room,
    turn.time,
    finding => { @post(Finding { ..finding, question }) },
  )

  cause = try tried.stopped_by
  (cause, QuestionTurn { question, time: tried.next_time(), states: states else turn.states })
}

fn Batch.give_up(self, turn: QuestionTurn, cause: Cause) {
  @post(Finding { question: turn.question, verdict: :unknown(cause), states: turn.states })
}

fn Batch.post(self, finding: Finding) {
  _ = Askers.post(@positions[finding.question], :found(finding, @explored))
}

fn Batch.is_open(self, question: Size) -> Bool { Askers.look_up(@positions[question]) is :open }
