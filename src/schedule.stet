// Decides which searches to run for the questions that were waiting. They share one first, and any
// that it leaves open is then tried alone, since sharing keeps every variable that one of them
// needs.
import ./desk { Outcome }
import ./story { Question, Story }
import ./verdict { Finding, Limits }

// A search can be paused anywhere to let the connections run, so it can reach the Desk and the
// Clock only through a port whose operations may wait.
pub port Supervisor {
  post(position: Size, outcome: Outcome) within forever -> posted
  check_time() within forever -> go_on | stop
}

pub data Batch {
  explored: Frozen<Story>,
  questions: List<Question>,
  positions: List<Size>,  // of each question, on the desk
  limits: Limits,
}

// Posts one outcome for each question.
pub fn Batch.decide_all(self) {
  if @questions.size == 1 { return @try_alone(0) }
  for question in @share() { @try_alone(question) }
}

// Returns the questions that it leaves open.
fn Batch.share(self) -> List<Size> {
  var left = List<Size>()
  verdict.decide_all(@explored.value, @questions, @limits, has_time, finding => {
    if finding.verdict is :unknown(cause) and cause is not :time_limit {
      left.push(finding.question)
    } else {
      @post(finding)
    }
  })

  left
}

// This is the very search that the question gets when it's asked by itself.
fn Batch.try_alone(self, question: Size) {
  alone = @questions[question..question + 1]
  verdict.decide_all(@explored.value, alone, @limits, has_time, finding => {
    @post(Finding { ..finding, question })
  })
}

fn Batch.post(self, finding: Finding) {
  _ = Supervisor.post(@positions[finding.question], :found(finding, @explored))
}

fn has_time() -> Bool { Supervisor.check_time() is :go_on }
