// Handles one editor's connection.
import error
import net
import tasks
import server/listener
import server/rules
import ./draft
import ./protocol { Reply, Saved }
import ./refusal { Refusal }
import ./state { database }

pub const options: listener.Options = listener.Options {
  idle_timeout: forever,  // An editor stays open all day. TCP keepalive drops a dead one.
  read_timeout: 30s,
  request_read_timeout: 2m,
  shutdown_timeout: 4s,
  files_per_connection: 0,
  limits: tasks.Limits { cpu: :per_slice(10s), memory: 64 * protocol.max_request_size },
}

pub fn handle_connection(edit connection: listener.Connection) {
  loop {
    connection.mark_idle()
    line = connection.read_line(protocol.max_request_size)

    // The client may be speaking another protocol, so its later lines mustn't run as commands.
    id = protocol.request_id(line) else {
      refusal = Refusal { code: :bad_request, message: "expected a JSON object with an integer id" }
      return connection.send(protocol.line_for(none, :refused(refusal)))
    }

    reply = respond(line) catch Refusal(refusal) { :refused(refusal) }
    connection.send(protocol.line_for(id, reply))
  }
}

fn respond(line: [u8]) -> Reply {
  match protocol.parse_command(line) {
    :read => :story(database.state().draft())
    :change(changes) => :saved(Saved { revision: save(changes) })
  }
}

// Returns the new revision, once it's on disk.
fn save(changes: draft.Edit) -> Int {
  database.change(rules.no_caller(), (state, _) => state.apply(changes)) catch error.Error(e) {
    Log.line("can't save an edit: {e}")
    if e.had_no_effect() {
      fail Refusal { code: :not_saved, message: "try again later" }
    }

    fail Refusal { code: :maybe_saved, message: "read the story to see whether it was saved" }
  }
}

pub fn send_goodbye(socket: net.Conn, reason: listener.EndReason) {
  match reason {
    :too_long => {
      message = "a request may be at most {protocol.max_request_size} bytes"
      _ = Net.write(socket, protocol.line_for(none, :refused(Refusal {
        code: :too_large,
        message,
      })))
    }
    :full | :draining | :idle | :stopped(_) | :closed | :aborted => {}
  }
}
