// Where connections leave questions and checks for the searcher, and collect its replies.
//
// A question moves from `waiting` to `searching` to its asker's outbox, and a check from
// `waiting_checks` to `next_checks` to `checking` to the outbox. Each move is one change, so it's
// never in two places, and can't be answered twice.
import shared_state { Queue, SharedState, Table, Tx, Visitor }
import tasks
import ./draft
import ./limits { Cause }
import ./refusal { Refusal }
import ./report { Report }
import ./story { Story }
import ./verdict { Finding }

const max_waiting = 8_192

pub const question_added = tasks.Notify.new()

// wakes every connection, to see whether it has anything to send, or an edit that can go ahead
pub const news = tasks.Notify.new()

pub type SessionId = distinct Int

// `id` is the editor's own number for the request.
data Ticket { session: SessionId, id: Int }
data Asked { ticket: Ticket, question: draft.Question }

pub type Outcome =
  | found(Finding, Frozen<Story>)
  | stopped(Cause)  // The whole search was lost.
  | invalid(Text)

// Which search an answer came from, and which revision of the story that explored.
pub data Origin { search: Int, revision: Int }
pub data Answer { id: Int, origin: Origin, outcome: Outcome }

// `lists` is none if the server couldn't even list what was unknown.
pub data Checked { id: Int, origin: Origin, lists: Frozen<Report>? }

pub type Mail = answer(Answer) | checked(Checked)

pub type Trays {
  session_count: Int = 0,
  waiting: Queue<Asked> = Queue(),
  searching: Table<Size, Ticket> = Table(),  // by position in what `begin_search` returned
  waiting_checks: Queue<Ticket> = Queue(),
  next_checks: Queue<Ticket> = Queue(),  // Their search begins when the questions' has ended.
  checking: Queue<Ticket> = Queue(),
  pending: Table<SessionId, Size> = Table(),  // how many of each one's requests await their search
  outboxes: Table<SessionId, Queue<Mail>> = Table(),
}

fn Trays.visit_tables(edit self, edit visitor: Visitor) {
  @waiting.visit(edit visitor)
  @searching.visit(edit visitor)
  @waiting_checks.visit(edit visitor)
  @next_checks.visit(edit visitor)
  @checking.visit(edit visitor)
  @pending.visit(edit visitor)
  @outboxes.visit_with_rows(edit visitor, (outbox, inner) => outbox.visit(edit inner))
}

pub shared port Desk = SharedState<Trays>

pub fn new() -> SharedState<Trays> { shared_state.new(Trays {}, Trays.visit_tables) }

// ## For connections

pub fn Trays.join(edit self) -> SessionId {
  @session_count += 1
  session = SessionId(@session_count)
  @outboxes.put(session, Queue())
  @pending.put(session, 0)
  session
}

pub fn Trays.leave(edit self, session: SessionId) {
  @withdraw_pending(session)
  @checking.retain(ticket => ticket.session != session)
  @outboxes.remove(session)
  @pending.remove(session)
}

// Whether it has a question or a check whose search hasn't begun, and so would see its next edit.
pub fn Trays.has_pending(self, session: SessionId) -> Bool { @pending.at(session) > 0 }

pub fn Trays.withdraw_pending(edit self, session: SessionId) {
  @waiting.retain(asked => asked.ticket.session != session)
  @waiting_checks.retain(ticket => ticket.session != session)
  @next_checks.retain(ticket => ticket.session != session)
  @pending.put(session, 0)
}

pub fn Trays.ask(edit self, edit tx: Tx, session: SessionId, id: Int, question: draft.Question) {
  @need_room()
  @waiting.push_back(Asked { ticket: Ticket { session, id }, question })
  @pending.at_to_edit(session) += 1
  tx.wake_all(question_added)
}

pub fn Trays.check(edit self, edit tx: Tx, session: SessionId, id: Int) {
  @need_room()
  @waiting_checks.push_back(Ticket { session, id })
  @pending.at_to_edit(session) += 1
  tx.wake_all(question_added)
}

fn Trays.need_room(self) {
  if @waiting.size() + @waiting_checks.size() >= max_waiting {
    fail Refusal { code: :busy, message: "the server has {max_waiting} questions waiting" }
  }
}

pub fn Trays.has_answer(self, session: SessionId) -> Bool { not @outboxes.at(session).is_empty() }

pub fn Trays.take_answer(edit self, session: SessionId) -> Mail? {
  @outboxes.at_to_edit(session).pop_front()
}

// ## For the searcher

// A check counts as a question.
pub fn Trays.has_questions(self) -> Bool {
  not @waiting.is_empty() or not @waiting_checks.is_empty()
}

// Takes every question that's waiting, and sets aside the checks that waited with them.
pub fn Trays.begin_search(edit self, edit tx: Tx) -> List<draft.Question> {
  require @searching.is_empty()

  while @waiting_checks.pop_front() is some(ticket) { @next_checks.push_back(ticket) }

  var questions = List<draft.Question>()
  while @waiting.pop_front() is some(asked) {
    @searching.put(questions.size, asked.ticket)
    @pending.at_to_edit(asked.ticket.session) -= 1
    questions.push(asked.question)
  }

  tx.wake_all(news)
  questions
}

pub fn Trays.is_open(self, position: Size) -> Bool { @searching.has(position) }

pub fn Trays.answer(edit self, edit tx: Tx, position: Size, origin: Origin, outcome: Outcome) {
  ticket = @searching.get(position) else panic("a question was answered twice")
  @searching.remove(position)

  edit outbox = @outboxes.get_to_edit(ticket.session) else return  // The asker has left.
  outbox.push_back(:answer(Answer { id: ticket.id, origin, outcome }))
  tx.wake_all(news)
}

// Answers the questions that a stopped search left behind.
pub fn Trays.abandon_search(edit self, edit tx: Tx, origin: Origin, cause: Cause) {
  for position in @searching.keys().sorted() { @answer(edit tx, position, origin, :stopped(cause)) }
}

// Takes the checks that `begin_search` set aside, and returns whether there were any.
pub fn Trays.begin_checks(edit self, edit tx: Tx) -> Bool {
  while @next_checks.pop_front() is some(ticket) {
    @pending.at_to_edit(ticket.session) -= 1
    @checking.push_back(ticket)
  }

  tx.wake_all(news)
  not @checking.is_empty()
}

// Replies to the checks that `begin_checks` took.
pub fn Trays.finish_checks(edit self, edit tx: Tx, origin: Origin, lists: Frozen<Report>?) {
  while @checking.pop_front() is some(ticket) {
    @outboxes.at_to_edit(ticket.session)
      .push_back(:checked(Checked { id: ticket.id, origin, lists }))
  }

  tx.wake_all(news)
}
