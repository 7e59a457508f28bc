// Handles one editor's connection.
import error
import net
import shared_state
import tasks
import server/listener
import server/rules
import server/saved_state
import ./desk { Desk, Job, SessionId }
import ./draft
import ./protocol { Command, Reply, Revision, Saved }
import ./refusal { Refusal }
import ./state { database, State }
import ./undo { History, Undo }

pub const options: listener.Options = listener.Options {
  idle_timeout: forever,  // An editor stays open all day. TCP keepalive drops a dead one.
  read_timeout: 30s,
  request_read_timeout: 2m,
  shutdown_timeout: 4s,
  files_per_connection: 0,
  limits: tasks.Limits { cpu: :per_slice(10s), memory: 64 * protocol.max_request_size },
}

const max_open_jobs = 4_096  // for each connection
const max_queued_input = 4 * protocol.max_request_size

// However the connection ends, its Member is dropped, and that withdraws its jobs.
unique type Member { id: SessionId } cleanup leave(id)

fn leave(id: SessionId) { shared_state.change(Desk, (trays, _) => trays.leave(id)) }

type Session {
  id: SessionId,
  known_revision: Int,  // The editor has been told of every edit up to this one.
  open_jobs: Size = 0,  // questions and checks whose replies haven't been sent
  history: History = History.new(),
}

pub fn handle_connection(edit connection: listener.Connection) {
  // A plain `send` doesn't read while it waits, so it can deadlock with an editor that's sending.
  claim never uses listener.Connection.send except [listener.Connection.send_while_reading]

  member = Member { id: shared_state.change(Desk, (trays, _) => trays.join()) }
  var session = Session { id: member.id, known_revision: database.state().revision }
  loop {
    session.send_news(edit connection)
    connection.mark_idle()
    input = connection.read_line_or(
      protocol.max_request_size,
      desk.news,
      () => session.has_news(),
    ) catch :closed {
      return session.finish(edit connection)
    }

    line = input else continue

    // The client may be speaking another protocol, so its later lines mustn't run as commands.
    if not session.handle_line(edit connection, line) { return }
  }
}

// Returns false if the line isn't in this protocol.
fn Session.handle_line(edit self, edit connection: listener.Connection, line: [u8]) -> Bool {
  if protocol.is_blank(line) { return true }
  id = protocol.request_id(line) else {
    refusal = Refusal { code: :bad_request, message: "expected a JSON object with an integer id" }
    send(edit connection, none, :refused(refusal))
    return false
  }

  reply = @respond_in_turn(edit connection, id, line) catch Refusal(refusal) { :refused(refusal) }
  send(edit connection, id, reply else return true)
  true
}

// An edit or an undo mustn't change the story that this connection's earlier requests are about.
fn Session.respond_in_turn(
  edit self,
  edit connection: listener.Connection,
  id: Int,
  line: [u8],
) -> Reply? {
  command = protocol.parse_command(line)
  if command is :change(_) | :undo {
    @wait_for_searches(edit connection) catch reason {
      // No answer can be sent now. Dropping an undo here would leave a trial edit in for good.
      _ = @respond(id, command) catch Refusal(_) { none }
      fail reason
    }
  }

  @respond(id, command)
}

// Waits until each of this connection's questions and checks has been given its revision.
fn Session.wait_for_searches(edit self, edit connection: listener.Connection) {
  while @has_pending() {
    if listener.is_draining() {
      // A shutdown drops open jobs anyway, but it saves the edits that have arrived.
      return shared_state.change(Desk, (trays, _) => trays.withdraw_pending(@id))
    }

    _ = connection.wait_for(desk.news, 1s, () => @has_news() or not @has_pending())
    @send_news(edit connection)
  }
}

fn Session.has_pending(self) -> Bool { shared_state.read(Desk, trays => trays.has_pending(@id)) }

// An editor may not read until it has finished sending, so its requests are taken in meanwhile.
fn send(edit connection: listener.Connection, id: Int?, take reply: Reply) {
  connection.send_while_reading(protocol.line_for(id, reply), max_queued_input)
}

fn Session.has_news(self) -> Bool {
  database.state().revision != @known_revision
    or shared_state.read(Desk, trays => trays.has_mail(@id))
}

// Sends the answers and reports that are ready, and a notice whenever the story has changed, since
// that makes those that the editor already has stale.
fn Session.send_news(edit self, edit connection: listener.Connection) {
  // An answer is labeled against the saved story's revision, which is read anew for each message.
  claim before protocol.labeled(_, latest) {
    (last saved_state.Database<State>.state returned saved and saved.value.revision == latest)
      and saved_state.Database<State>.state.calls.size
        == listener.Connection.send_while_reading.calls.size + 1
  }

  // So is a report.
  claim before protocol.labeled_report(_, latest) {
    (last saved_state.Database<State>.state returned saved and saved.value.revision == latest)
      and saved_state.Database<State>.state.calls.size
        == listener.Connection.send_while_reading.calls.size + 1
  }

  loop {
    // The story may change while a send waits for a slow editor, so this is read again each time.
    revision = database.state().revision
    if revision != @known_revision {
      @known_revision = revision
      send(edit connection, none, :changed(Revision { revision }))
    } else {
      mail = shared_state.change(Desk, (trays, _) => trays.take_mail(@id)) else return
      @open_jobs -= 1
      match mail {
        :answer(answer) =>
          send(edit connection, answer.id, :answer(protocol.labeled(answer, revision)))
        :checked(checked) =>
          send(edit connection, checked.id, protocol.labeled_report(checked, revision))
      }
    }
  }
}

// A client that has closed its sending side, as a shell pipeline does, may still be reading.
fn Session.finish(edit self, edit connection: listener.Connection) {
  // The last line needs no newline. One that was cut short isn't JSON, so it's refused.
  last_line = copy connection.buffered()
  if not last_line.trim().is_empty() { _ = @handle_line(edit connection, last_line) }

  while @open_jobs > 0 and not listener.is_draining() {
    _ = connection.wait_for(desk.news, 1s, () => @has_news())
    @send_news(edit connection)
  }
}

// Returns none for a question or a check, whose reply comes later.
fn Session.respond(edit self, id: Int, command: Command) -> Reply? {
  // An edit or an undo is confirmed only once the store has it, and with the revision that it got.
  claim if succeeds and result is some(:saved(confirmed)) {
    if confirmed.undone is none {
      any saved_state.Database<State>.change<Undo>(_, _) returned made {
        made.revision == confirmed.revision
      }
    } else {
      any saved_state.Database<State>.change<Int>(_, _) returned revision {
        revision == confirmed.revision
      }
    }
  }

  match command {
    :read => :story(database.state().draft())
    :change(changes) => {
      made = save(state => undo.apply_undoably(edit state, changes))
      revision = made.revision
      @history.remember(made)
      @confirm(Saved { revision })
    }
    :undo => {
      last = @history.next() else fail Refusal {
        code: :nothing_to_undo,
        message: "this connection has no edit to take back",
      }

      saved = Saved {
        revision: save(state => undo.take_back(edit state, last)),
        undone: last.revision,
      }

      @history.mark_undone(saved.revision)
      @confirm(saved)
    }
    :ask(question) => {
      @submit(id, :question(question))
      none
    }
    :check => {
      @submit(id, :check)
      none
    }
  }
}

fn Session.confirm(edit self, saved: Saved) -> Reply {
  // If someone else's edit came in between, the editor still needs a notice.
  if saved.revision == @known_revision + 1 { @known_revision = saved.revision }
  :saved(saved)
}

fn Session.submit(edit self, id: Int, job: Job) {
  if @open_jobs >= max_open_jobs {
    fail Refusal { code: :busy, message: "this connection has {max_open_jobs} questions open" }
  }

  shared_state.change(Desk, (trays, tx) => trays.submit(edit tx, @id, id, job))
  @open_jobs += 1
}

// Returns what `change` did, once that's on disk.
fn save<T: Copy + Owned>(change: fn(edit State) -> T fails Refusal) -> T {
  database.change(rules.no_caller(), (state, _) => change(edit state)) catch error.Error(e) {
    Log.line("can't save an edit: {e}")
    if e.had_no_effect() {
      fail Refusal { code: :not_saved, message: "try again later" }
    }

    fail Refusal { code: :maybe_saved, message: "read the story to see whether it was saved" }
  }
}

// Wakes the connections after each edit. It watches the store, since the connection that sent an
// edit may be stopped while that's being saved.
pub fn announce_edits() {
  loop {
    revision = database.state().revision
    desk.news.wake_all()
    edited = database.watch(state => state.revision != revision) catch e {
      if tasks.sleep(1s) is not :woke { return }
      Log.line("can't watch for edits, so trying again: {e}")
      continue
    }

    if not edited.key.wait_until(forever, () => edited.is_due()) { return }
  }
}

pub fn send_goodbye(socket: net.Conn, reason: listener.EndReason) {
  match reason {
    :too_long => {
      message = "a request may be at most {protocol.max_request_size} bytes"
      _ = Net.write(socket, protocol.line_for(none, :refused(Refusal {
        code: :too_large,
        message,
      })))
    }
    :full | :draining | :idle | :stopped(_) | :closed | :aborted => {}
  }
}
