// Decides which searches to run for the questions that were waiting. They share one first, and any
// that it leaves open is then tried alone, since sharing keeps every variable that one of them
// needs.
import tasks
import ./desk { Outcome }
import ./story { Question, Story }
import ./verdict { Cause, Finding, Limits }

// A search can be paused anywhere to let the connections run, so it can reach the Desk and the
// Clock only through a port whose operations may wait.
pub port Supervisor {
  post(position: Size, outcome: Outcome) within forever -> posted
  look_up(position: Size) within forever -> open | answered
  check_time() within forever -> go_on | stop
  log_stop(report: tasks.StopReport) within forever -> logged
}

pub data Batch {
  explored: Frozen<Story>,
  questions: List<Question>,
  positions: List<Size>,  // of each question, on the desk
  limits: Limits,
}

// Posts one outcome for each question.
pub fn Batch.decide_all(self) {
  if @questions.size > 1 { _ = @isolate(() => @share()) }
  for question in 0..@questions.size {
    if not @is_open(question) { continue }
    if @isolate(() => @try_alone(question)) is some(cause) and @is_open(question) {
      _ = Supervisor.post(@positions[question], :stopped(cause))
    }
  }
}

// A limit that's hit here says nothing about any one question, unless the time is up.
fn Batch.share(self) {
  verdict.decide_all(@explored.value, @questions, @limits, has_time, finding => {
    if finding.verdict is :unknown(cause) and cause is not :time_limit { return }
    @post(finding)
  })
}

// This is the very search that the question gets when it's asked by itself.
fn Batch.try_alone(self, question: Size) {
  alone = @questions[question..question + 1]
  verdict.decide_all(@explored.value, alone, @limits, has_time, finding => {
    @post(Finding { ..finding, question })
  })
}

fn Batch.post(self, finding: Finding) {
  _ = Supervisor.post(@positions[finding.question], :found(finding, @explored))
}

fn Batch.is_open(self, question: Size) -> Bool { Supervisor.look_up(@positions[question]) is :open }

fn has_time() -> Bool { Supervisor.check_time() is :go_on }

// ## Searches that are stopped

// Returns why the runtime stopped the search, if it did.
fn Batch.isolate(self, search: concurrent fn()) -> Cause? {
  tasks.isolated_yielding(backstop(@limits), forever, search) catch tasks.StopReport(report) {
    _ = Supervisor.log_stop(report)
    return cause_of(report.reason)
  }

  none
}

// A search normally stops itself at its limits, and can then still settle some questions. The wider
// limits here are for one that doesn't.
pub fn backstop(limits: Limits) -> tasks.Limits {
  tasks.Limits { cpu: :total(limits.time * 3 + 30s), memory: 3 * limits.memory }
}

pub table cause_of(reason: tasks.StopReason) -> Cause {
  :memory                          => :memory_limit
  :cpu                             => :time_limit
  :panic or :canceled or :shutdown => :internal_error
}
