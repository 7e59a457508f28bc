// Decides which searches to run for the questions that were waiting, and for how long.
//
// They share one search first. That keeps every variable that any of them needs, so a question that
// it leaves open is then tried alone. Nobody knows which are cheap, so each gets a short try before
// any gets a longer one.
import bitset { BitSet }
import tasks
import ./desk { Outcome }
import ./meaning
import ./outlook
import ./search { Search }
import ./story { Question, Story }
import ./verdict { Cause, Finding, Limits }

// A search can be paused anywhere to let the connections run, so it can reach the Desk and the
// Clock only through a port whose operations may wait.
pub port Supervisor {
  post(position: Size, outcome: Outcome) within forever -> posted
  look_up(position: Size) within forever -> open | answered
  time_left() within forever -> left(Duration)
  log_stop(report: tasks.StopReport) within forever -> logged
}

pub data Batch {
  explored: Frozen<Story>,
  questions: List<Question>,
  positions: List<Size>,  // of each question, on the desk
  limits: Limits,
}

// A question's next try. `states` is how many its last one held.
data Turn { question: Size, time: Duration, states: Size = 0 }

fn goes_before(a: Turn, b: Turn) -> Bool { (a.time, a.question) < (b.time, b.question) }

pub const growth = 4             // Each try may take this many times as long as the one before.
const shortest_try = 65_536      // as a fraction of the whole time, so 150 microseconds in 10 s
const longest_try_in_pause = 16  // likewise

pub fn first_try(limits: Limits) -> Duration { max(limits.time / shortest_try, 1us) }

// Whether any verdict in the outcome is true of the question that has this position.
pub spec fn Batch.bears_out(self, position: Size, outcome: Outcome) -> Bool {
  :found(finding, explored) = outcome else return true
  question = @questions.get(finding.question) else return false
  identical(explored.value, @explored.value)
    and @positions.get(finding.question) == position
    and match finding.verdict {
      :reachable(choices) => meaning.is_example(@explored.value, question, choices)
      :unreachable => meaning.is_unreachable(@explored.value, question)
      :unknown(_) => true
    }
}

// Posts one outcome for each question.
pub fn Batch.decide_all(self) {
  proved require @positions.size == @questions.size
  claim before Supervisor.post(position, outcome) { @bears_out(position, outcome) }

  first = first_try(@limits)
  var turns = List.filled_by(@questions.size, question => Turn { question, time: first })
  if turns.size > 1 {
    turns = isolate(@limits, () => @share(turns)) catch _ { turns }
  }

  var line = Heap.of(turns.filter(turn => @is_open(turn.question)), goes_before)
  while line.pop(goes_before) is some(turn) {
    if turns.size > 1 and time_left() <= 0s {
      @give_up(turn, :time_limit)
      continue
    }

    // The last one has nobody to make way for.
    time = if line.is_empty() { @limits.time } else { turn.time }
    ending = isolate(@limits, () => @try_alone(Turn { ..turn, time }, @limits)) catch cause {
      if @is_open(turn.question) {
        _ = Supervisor.post(@positions[turn.question], :stopped(cause))
      }

      continue
    }

    (cause, next) = ending else continue
    if cause is :time_limit and time_left() > 0s {
      line.push(next, goes_before)
    } else {
      @give_up(next, cause)
    }
  }
}

// Runs the shared search, and returns each question's next turn. Halfway through the time it's
// paused, and not dropped, since it may be nearly done.
fn Batch.share(self, take fresh: List<Turn>) -> List<Turn> {
  half = @limits.time / 2
  outlooks = outlook.for_each_scene(@explored.value, @questions, () => time_left() > half) catch _ {
    return fresh
  }

  var turns = fresh, walk = Search.new(@explored.value, @questions, outlooks, @limits.length)
  is_slow = @explore(edit walk, half) is some(:time_limit)
  for edit turn in turns { turn.states = walk.seen.size }
  if is_slow and @try_in_pause(edit walk, edit turns) {
    _ = @explore(edit walk, 0s)
    for edit turn in turns { turn.states = walk.seen.size }
  }

  turns
}

fn Batch.explore(self, edit walk: Search, reserve: Duration) -> Cause? {
  verdict.explore(
    edit walk,
    @explored.value,
    @questions,
    @limits,
    () => time_left() > reserve,
    finding => @post(finding),
  )
}

// Gives the open questions their short tries, in the room that the paused search leaves. Returns
// false if one needs more, so that the search has to be dropped.
fn Batch.try_in_pause(self, edit walk: Search, edit turns: List<Turn>) -> Bool {
  room = Limits {
    ..@limits,
    states: @limits.states - walk.seen.size,
    memory: @limits.memory - walk.memory,
  }

  var line = Heap.of(turns.filter(turn => walk.open.has(turn.question)), goes_before)
  while line.pop(goes_before) is some(turn) {
    if turn.time > @limits.time / longest_try_in_pause or time_left() <= 0s { break }
    match @try_alone(turn, room) {
      none => walk.close(BitSet.of([turn.question]))
      some((:time_limit, next)) => {
        turns[turn.question] = next
        line.push(next, goes_before)
      }
      some(_) => return false
    }
  }

  true
}

// Until it's stopped, this is the very search that the question gets when it's asked by itself.
// Returns none if it posted a verdict, or else the limit that it hit and the question's next turn.
fn Batch.try_alone(self, turn: Turn, room: Limits) -> (Cause, Turn)? {
  question = turn.question
  alone = @questions[question..question + 1]
  var timer = Timer.new(turn.time)
  outlooks = outlook.for_each_scene(@explored.value, alone, () => timer.has_time()) catch _ {
    return (Cause.time_limit, Turn { ..turn, time: timer.time * growth })
  }

  var walk = Search.new(@explored.value, alone, outlooks, room.length)
  cause = try verdict.explore(
    edit walk,
    @explored.value,
    alone,
    room,
    () => timer.has_time(),
    finding => @post(Finding { ..finding, question }),
  )

  (cause, Turn { question, time: timer.time * growth, states: walk.seen.size })
}

fn Batch.give_up(self, turn: Turn, cause: Cause) {
  @post(Finding { question: turn.question, verdict: :unknown(cause), states: turn.states })
}

fn Batch.post(self, finding: Finding) {
  _ = Supervisor.post(@positions[finding.question], :found(finding, @explored))
}

fn Batch.is_open(self, question: Size) -> Bool { Supervisor.look_up(@positions[question]) is :open }

// ## Timing a try

// It's multiplied until it's long enough, so it can't be zero.
pub type TimeLimit = Duration where it > 0s, "has to be longer than 0"

// A try's time runs from when it first asks whether it has any. That's after the usual work of
// setting up, so a try that's unusually slow to set up pays for the rest out of its own time.
pub type Timer {
  pub readonly time: TimeLimit,
  share: Int,  // It takes at most 1/share of all the time that's left.
  left_at_first: Duration,
  reserve: Duration? = none,  // how much it leaves, once it's running
}

pub fn Timer.new(least: TimeLimit, share: Int = 1) -> Timer {
  Timer { time: least, share, left_at_first: time_left() }
}

pub fn Timer.has_time(edit self) -> Bool {
  if @reserve is none {
    left = time_left()
    @time = worth_setting_up(@time, @left_at_first - left)
    @reserve = max(left - min(@time, left / @share), 0s)
  }

  @reserve is some(reserve) and time_left() > reserve
}

// In a large story, a short try would cost more to set up than it was given to explore.
fn worth_setting_up(least: TimeLimit, setup: Duration) -> TimeLimit {
  claim terminates

  var time = least
  while time < 2 * setup { time = time * growth }
  time
}

pub fn time_left() -> Duration {
  if Supervisor.time_left() is :left(time) { time } else { 0s }
}

// ## Searches that are stopped

// Fails with the reason if the runtime stops the search.
pub fn isolate<R: Copy + Owned, E: Copy>(limits: Limits, work: concurrent fn() -> R fails E) -> R
    fails Cause | E {
  tasks.isolated_yielding(backstop(limits), forever, work) catch tasks.StopReport(report) {
    _ = Supervisor.log_stop(report)
    fail cause_of(report.reason)
  }
}

// A search normally stops itself at its limits, and can then still settle some questions. The wider
// limits here are for one that doesn't.
pub fn backstop(limits: Limits) -> tasks.Limits {
  tasks.Limits { cpu: :total(limits.time * 3 + 30s), memory: 3 * limits.memory }
}

pub table cause_of(reason: tasks.StopReason) -> Cause {
  :memory                          => :memory_limit
  :cpu                             => :time_limit
  :panic or :canceled or :shutdown => :internal_error
}
