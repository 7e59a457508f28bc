// Decides which tries a check gets, and for how long.
//
// A survey for all the open suspects settles most stories at once. But it keeps every variable that
// any of them needs, so they're tried apart as well, and each gets a short try before any gets a
// longer one. Nobody knows which way will work, so the two take turns, and get equal time.
import tasks
import ./inquiry { Inquiry }
import ./schedule { growth, time_left }

const first_whole_try = 256  // as a fraction of the whole time

// The surveys for all the open suspects.
type Sharing {
  time: Duration,  // for the next one
  spent: Duration = 0s,
  too_many: Size? = none,  // how many were open when one last ran out of room
}

// A suspect's next try.
data Turn { suspect: Size, time: Duration }

fn goes_before(a: Turn, b: Turn) -> Bool { (a.time, a.suspect) < (b.time, b.suspect) }

pub fn settle(edit check: Inquiry) {
  if check.open.is_empty() { return }
  first = schedule.first_try(check.limits)
  var sharing = Sharing { time: max(check.limits.time / first_whole_try, first) }
  sharing.try_all(edit check)

  var line = Heap.of(check.open.list().map(suspect => Turn { suspect, time: first }), goes_before)
  var spent_apart = 0s
  while not check.open.is_empty() and not tasks.is_canceled() {
    at_first = time_left()
    if at_first <= 0s { return }
    if sharing.spent <= spent_apart and sharing.is_worth_trying(check.open.count()) {
      sharing.try_all(edit check)
    } else {
      turn = line.pop(goes_before) else panic("each open suspect has a turn")
      for next in turn.take_in(edit check) { line.push(next, goes_before) }
      spent_apart += at_first - time_left()
    }
  }
}

// With fewer suspects, fewer variables may matter.
fn Sharing.is_worth_trying(self, open_count: Size) -> Bool {
  open_count > 1 and open_count != @too_many
}

fn Sharing.try_all(edit self, edit check: Inquiry) {
  at_first = time_left()
  sought = check.open.list()
  ending = check.try_for(sought, @time)
  @spent += at_first - time_left()
  if ending.stopped_by is some(:time_limit) {
    @time = ending.time * growth
  } else {
    @too_many = sought.size
  }
}

// Returns the turns that follow from this one.
fn Turn.take_in(self, edit check: Inquiry) -> List<Turn> {
  if not check.open.has(@suspect) { return [] }
  ending = check.try_for([@suspect], @time)
  match ending.stopped_by {
    some(:time_limit) => return [Turn { ..self, time: ending.time * growth }]
    some(cause) => check.give_up(@suspect, cause)
    none => if check.open.has(@suspect) { panic("a try that ends by itself settles its suspect") }
  }

  []
}
