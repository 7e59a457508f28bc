// Keeps the work for a batch of questions, or for a check, within --max-time.
//
// A Deadline counts down the whole time, and a Timer gives one try its part of that. Work that may
// be slow is passed a `has_time` function, and stops itself when that's false. If it doesn't, the
// runtime stops it much later.
import tasks
import ./limits { Cause, Limits, TimeLimit }

// ## The whole time

// A search can be paused anywhere to let the connections run, so it can reach the clock and the log
// only through a port whose operations may wait.
pub port Timekeeper {
  time_left() within forever -> left(Duration)
  log_stop(report: tasks.StopReport) within forever -> logged
}

// `search` is the search's number, for the log.
pub type Deadline { search: Int, at: MonotonicTime }

pub fn Deadline.new(search: Int, limits: Limits) -> Deadline {
  Deadline { search, at: Clock.monotonic() + limits.time }
}

pub Deadline is Timekeeper {
  fn time_left(self) -> Timekeeper.time_left { :left(@at - Clock.monotonic()) }

  fn log_stop(self, report: tasks.StopReport) -> Timekeeper.log_stop {
    if report.reason is not :canceled | :shutdown {
      Log.line("search {@search} was stopped: {report}")
    }

    :logged
  }
}

// It's negative once the deadline has passed.
pub fn time_left() -> Duration {
  if Timekeeper.time_left() is :left(time) { time } else { 0s }
}

// ## One try's time

pub const growth = 4         // Each try may take this many times as long as the one before.
const shortest_try = 65_536  // as a fraction of the whole time, so 150 microseconds in 10 s

pub fn first_try(limits: Limits) -> Duration { max(limits.time / shortest_try, 1us) }

// How a try went. `stopped_by` is the limit that it hit, and `time` is how long it was given.
pub data TryResult { stopped_by: Cause?, time: Duration }

pub fn TryResult.next_time(self) -> Duration { @time * growth }

// Make one before setting a try up. It doesn't run yet, so that the usual work of setting up is
// free. That work never calls `has_time`, so the first call of that is what starts the timer, and a
// try that's unusually slow to set up pays for the rest out of its own time.
pub type Timer {
  time: TimeLimit,
  share: Int,  // It takes at most 1/share of all the time that's left.
  left_at_first: Duration,
  reserve: Duration? = none,  // how much it leaves, once it's running
}

pub fn Timer.new(least: TimeLimit, share: Int = 1) -> Timer {
  Timer { time: least, share, left_at_first: time_left() }
}

// Starts the timer unless it's running, and returns whether the try may go on.
pub fn Timer.start_or_continue(edit self) -> Bool {
  reserve = @reserve else @start()
  time_left() > reserve
}

pub fn Timer.result(self, stopped_by: Cause?) -> TryResult { TryResult { stopped_by, time: @time } }

// Lengthens the time if setting up was slow, and returns the reserve.
fn Timer.start(edit self) -> Duration {
  left = time_left()
  @time = worth_setting_up(@time, @left_at_first - left)
  reserve = max(left - min(@time, left / @share), 0s)
  @reserve = reserve
  reserve
}

// In a large story, a short try would cost more to set up than it was given to explore.
fn worth_setting_up(least: TimeLimit, setup: Duration) -> TimeLimit {
  claim terminates

  var time = least
  while time < 2 * setup { time = time * growth }
  time
}

// ## Work that stops itself

pub data OutOfTime {}

pub fn need_time(has_time: fn() -> Bool) {
  if not has_time() { fail OutOfTime {} }
}

// ## Work that the runtime stops

// Runs one try. Fails with the reason if the runtime stops it.
pub fn isolate<R: Copy + Owned, E: Copy>(limits: Limits, work: concurrent fn() -> R fails E) -> R
    fails Cause | E {
  tasks.isolated_yielding(backstop(limits), forever, work) catch tasks.StopReport(report) {
    fail logged_cause(report)
  }
}

// The same, for all the work of a batch or a check. Its tries have limits of their own, so they
// don't count toward this one's.
pub fn isolate_whole<R: Copy + Owned>(limits: Limits, work: concurrent fn() -> R) -> R fails Cause {
  tasks.isolated(backstop(limits), count_nested: false, f: work) catch tasks.StopReport(report) {
    fail logged_cause(report)
  }
}

fn logged_cause(report: tasks.StopReport) -> Cause {
  _ = Timekeeper.log_stop(report)
  cause_of(report.reason)
}

// A search normally stops itself at its limits, and can then still settle some questions. The wider
// limits here are for one that doesn't.
fn backstop(limits: Limits) -> tasks.Limits {
  tasks.Limits { cpu: :total(limits.time * 3 + 30s), memory: 3 * limits.memory }
}

table cause_of(reason: tasks.StopReason) -> Cause {
  :memory                          => :memory_limit
  :cpu                             => :time_limit
  :panic or :canceled or :shutdown => :internal_error
}
