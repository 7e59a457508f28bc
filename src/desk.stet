// Where connections leave their jobs for the searcher, and collect its replies.
//
// A job begins in `waiting`. From there a question moves to `searching`, and a check to
// `next_checks` and then `checking`. Its reply goes to its sender's outbox. Each move is one
// change, so a job is never in two places, and can't be answered twice.
import shared_state { Queue, SharedState, Table, Tx, Visitor }
import tasks
import ./draft
import ./limits { Cause }
import ./refusal { Refusal }
import ./report { Report }
import ./story { Story }
import ./verdict { Finding }

const max_waiting = 8_192

pub const job_added = tasks.Notify.new()

// wakes every connection, to see whether it has anything to send, or an edit that can go ahead
pub const news = tasks.Notify.new()

pub type SessionId = distinct Int

// A request that needs a search.
pub type Job = question(draft.Question) | check

// `id` is the editor's own number for the request.
data Ticket { session: SessionId, id: Int }

pub type Outcome =
  | found(Finding, Frozen<Story>)
  | stopped(Cause)  // The whole search was lost.
  | invalid(Text)

// Which search a reply came from, and which revision of the story that explored.
pub data Origin { search: Int, revision: Int }
pub data Answer { id: Int, origin: Origin, outcome: Outcome }

// `lists` is none if the server couldn't even list what was unknown.
pub data Checked { id: Int, origin: Origin, lists: Frozen<Report>? }

pub type Mail = answer(Answer) | checked(Checked)

pub type Trays {
  session_count: Int = 0,
  waiting: Tray = Tray {},
  searching: Table<Size, Ticket> = Table(),  // by position in what `begin_search` returned
  next_checks: Tray = Tray {},               // Their search begins when the questions' has ended.
  checking: Queue<Ticket> = Queue(),
  outboxes: Table<SessionId, Queue<Mail>> = Table(),
}

fn Trays.visit_tables(edit self, edit visitor: Visitor) {
  @waiting.visit_tables(edit visitor)
  @searching.visit(edit visitor)
  @next_checks.visit_tables(edit visitor)
  @checking.visit(edit visitor)
  @outboxes.visit_with_rows(edit visitor, (outbox, inner) => outbox.visit(edit inner))
}

pub shared port Desk = SharedState<Trays>

pub fn new() -> SharedState<Trays> { shared_state.new(Trays {}, Trays.visit_tables) }

// ## Jobs whose search hasn't begun

// `senders` has the sessions that have a job in the queue. Every edit looks its own up, and that
// mustn't mean going through thousands of other writers' jobs.
type Tray { jobs: Queue<(Ticket, Job)> = Queue(), senders: Table<SessionId, ()> = Table() }

fn Tray.visit_tables(edit self, edit visitor: Visitor) {
  @jobs.visit(edit visitor)
  @senders.visit(edit visitor)
}

fn Tray.has_job_from(self, session: SessionId) -> Bool { @senders.has(session) }

fn Tray.add(edit self, ticket: Ticket, take job: Job) {
  @jobs.push_back((ticket, job))
  @senders.put(ticket.session, ())
}

fn Tray.withdraw(edit self, session: SessionId) {
  @jobs.retain(((ticket, _)) => ticket.session != session)
  @senders.remove(session)
}

// Returns them in the order that they were added.
fn Tray.take_all(edit self) -> List<(Ticket, Job)> {
  var taken = List<(Ticket, Job)>()
  while @jobs.pop_front() is some(entry) { taken.push(entry) }
  for session in @senders.keys() { @senders.remove(session) }
  taken
}

// ## For connections

pub fn Trays.join(edit self) -> SessionId {
  @session_count += 1
  session = SessionId(@session_count)
  @outboxes.put(session, Queue())
  session
}

pub fn Trays.leave(edit self, session: SessionId) {
  @withdraw_pending(session)
  @checking.retain(ticket => ticket.session != session)
  @outboxes.remove(session)
}

// Whether it has a job whose search hasn't begun, and so would see its next edit.
pub fn Trays.has_pending(self, session: SessionId) -> Bool {
  @waiting.has_job_from(session) or @next_checks.has_job_from(session)
}

pub fn Trays.withdraw_pending(edit self, session: SessionId) {
  @waiting.withdraw(session)
  @next_checks.withdraw(session)
}

pub fn Trays.submit(edit self, edit tx: Tx, session: SessionId, id: Int, take job: Job) {
  if @waiting.jobs.size() >= max_waiting {
    fail Refusal { code: :busy, message: "the server has {max_waiting} questions waiting" }
  }

  @waiting.add(Ticket { session, id }, job)
  tx.wake_all(job_added)
}

pub fn Trays.has_mail(self, session: SessionId) -> Bool { not @outboxes.at(session).is_empty() }

pub fn Trays.take_mail(edit self, session: SessionId) -> Mail? {
  @outboxes.at_to_edit(session).pop_front()
}

// ## For the searcher

pub fn Trays.has_waiting_jobs(self) -> Bool { not @waiting.jobs.is_empty() }

// Takes every question that's waiting, and sets aside the checks that waited with them.
pub fn Trays.begin_search(edit self, edit tx: Tx) -> List<draft.Question> {
  require @searching.is_empty()

  var questions = List<draft.Question>()
  for (ticket, job) in @waiting.take_all() {
    match job {
      :question(question) => {
        @searching.put(questions.size, ticket)
        questions.push(question)
      }
      :check => @next_checks.add(ticket, :check)
    }
  }

  tx.wake_all(news)
  questions
}

pub fn Trays.is_open(self, position: Size) -> Bool { @searching.has(position) }

pub fn Trays.answer(edit self, edit tx: Tx, position: Size, origin: Origin, outcome: Outcome) {
  ticket = @searching.get(position) else panic("a question was answered twice")
  @searching.remove(position)

  edit outbox = @outboxes.get_to_edit(ticket.session) else return  // The asker has left.
  outbox.push_back(:answer(Answer { id: ticket.id, origin, outcome }))
  tx.wake_all(news)
}

// Answers the questions that a stopped search left behind.
pub fn Trays.abandon_search(edit self, edit tx: Tx, origin: Origin, cause: Cause) {
  for position in @searching.keys().sorted() { @answer(edit tx, position, origin, :stopped(cause)) }
}

// Takes the checks that `begin_search` set aside, and returns whether there were any.
pub fn Trays.begin_checks(edit self, edit tx: Tx) -> Bool {
  for (ticket, _) in @next_checks.take_all() { @checking.push_back(ticket) }
  tx.wake_all(news)
  not @checking.is_empty()
}

// Replies to the checks that `begin_checks` took.
pub fn Trays.finish_checks(edit self, edit tx: Tx, origin: Origin, lists: Frozen<Report>?) {
  while @checking.pop_front() is some(ticket) {
    @outboxes.at_to_edit(ticket.session)
      .push_back(:checked(Checked { id: ticket.id, origin, lists }))
  }

  tx.wake_all(news)
}
