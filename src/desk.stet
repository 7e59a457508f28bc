// Where connections leave questions and checks for the searcher, and collect its replies.
//
// A question moves from `waiting` to `searching` to its asker's outbox, and a check from
// `waiting_checks` to `checking` to the outbox. Each move is one change, so it's never in two
// places, and can't be answered twice.
import shared_state { Queue, SharedState, Table, Tx, Visitor }
import tasks
import ./draft
import ./refusal { Refusal }
import ./report { Report }
import ./story { Story }
import ./verdict { Cause, Finding }

const max_waiting = 8_192

pub const question_added = tasks.Notify.new()

// wakes every connection, to see whether it has anything to send
pub const news = tasks.Notify.new()

pub type SessionId = distinct Int

// `id` is the editor's own number for the request.
data Ticket { session: SessionId, id: Int }
data Asked { ticket: Ticket, question: draft.Question }

pub type Outcome =
  | found(Finding, Frozen<Story>)
  | stopped(Cause)  // The whole search was lost.
  | invalid(Text)

// Which search an answer came from, and which revision of the story that explored.
pub data Origin { search: Int, revision: Int }
pub data Answer { id: Int, origin: Origin, outcome: Outcome }

// `lists` is none if the server couldn't even list what was unknown.
pub data Checked { id: Int, origin: Origin, lists: Frozen<Report>? }

pub type Mail = answer(Answer) | checked(Checked)

pub type Trays {
  session_count: Int = 0,
  waiting: Queue<Asked> = Queue(),
  searching: Table<Size, Ticket> = Table(),  // by position in what `begin_search` returned
  waiting_checks: Queue<Ticket> = Queue(),
  checking: Queue<Ticket> = Queue(),
  outboxes: Table<SessionId, Queue<Mail>> = Table(),
}

fn Trays.visit_tables(edit self, edit visitor: Visitor) {
  @waiting.visit(edit visitor)
  @searching.visit(edit visitor)
  @waiting_checks.visit(edit visitor)
  @checking.visit(edit visitor)
  @outboxes.visit_with_rows(edit visitor, (outbox, inner) => outbox.visit(edit inner))
}

pub shared port Desk = SharedState<Trays>

pub fn new() -> SharedState<Trays> { shared_state.new(Trays {}, Trays.visit_tables) }

// ## For connections

pub fn Trays.join(edit self) -> SessionId {
  @session_count += 1
  session = SessionId(@session_count)
  @outboxes.put(session, Queue())
  session
}

pub fn Trays.leave(edit self, session: SessionId) {
  @outboxes.remove(session)
  @waiting.retain(asked => asked.ticket.session != session)
  @waiting_checks.retain(ticket => ticket.session != session)
  @checking.retain(ticket => ticket.session != session)
}

pub fn Trays.ask(edit self, edit tx: Tx, session: SessionId, id: Int, question: draft.Question) {
  @need_room()
  @waiting.push_back(Asked { ticket: Ticket { session, id }, question })
  tx.wake_all(question_added)
}

pub fn Trays.check(edit self, edit tx: Tx, session: SessionId, id: Int) {
  @need_room()
  @waiting_checks.push_back(Ticket { session, id })
  tx.wake_all(question_added)
}

fn Trays.need_room(self) {
  if @waiting.size() + @waiting_checks.size() >= max_waiting {
    fail Refusal { code: :busy, message: "the server has {max_waiting} questions waiting" }
  }
}

pub fn Trays.has_answer(self, session: SessionId) -> Bool { not @outboxes.at(session).is_empty() }

pub fn Trays.take_answer(edit self, session: SessionId) -> Mail? {
  @outboxes.at_to_edit(session).pop_front()
}

// ## For the searcher

// A check counts as a question.
pub fn Trays.has_questions(self) -> Bool {
  not @waiting.is_empty() or not @waiting_checks.is_empty()
}

// Takes every question that's waiting, and sets aside the checks that waited with them.
pub fn Trays.begin_search(edit self) -> List<draft.Question> {
  require @searching.is_empty()

  while @waiting_checks.pop_front() is some(ticket) { @checking.push_back(ticket) }

  var questions = List<draft.Question>()
  while @waiting.pop_front() is some(asked) {
    @searching.put(questions.size, asked.ticket)
    questions.push(asked.question)
  }

  questions
}

pub fn Trays.is_open(self, position: Size) -> Bool { @searching.has(position) }

pub fn Trays.answer(edit self, edit tx: Tx, position: Size, origin: Origin, outcome: Outcome) {
  ticket = @searching.get(position) else panic("a question was answered twice")
  @searching.remove(position)

  edit outbox = @outboxes.get_to_edit(ticket.session) else return  // The asker has left.
  outbox.push_back(:answer(Answer { id: ticket.id, origin, outcome }))
  tx.wake_all(news)
}

// Answers the questions that a stopped search left behind.
pub fn Trays.abandon_search(edit self, edit tx: Tx, origin: Origin, cause: Cause) {
  for position in @searching.keys().sorted() { @answer(edit tx, position, origin, :stopped(cause)) }
}

pub fn Trays.has_checks(self) -> Bool { not @checking.is_empty() }

// Replies to the checks that `begin_search` set aside.
pub fn Trays.finish_checks(edit self, edit tx: Tx, origin: Origin, lists: Frozen<Report>?) {
  while @checking.pop_front() is some(ticket) {
    @outboxes.at_to_edit(ticket.session)
      .push_back(:checked(Checked { id: ticket.id, origin, lists }))
  }

  tx.wake_all(news)
}
