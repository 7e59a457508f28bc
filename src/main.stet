// reach --listen HOST:PORT --data FOLDER [--max-states N] [--max-time DURATION]
//
// Keeps a branching story for its writers, and tells them what a reader can reach. README.md
// describes the protocol.

import cli
import net
import system
import tasks
import server/listener
import server/saved_state
import ./desk { Desk }
import ./limits { Limits, TimeLimit }
import ./searcher
import ./state { database }
import ./talk

type StateCount = Int where it >= 1

data Options {
  listen: net.Address,                 // where editors connect
  data: cli.File,                      // the folder that holds the story
  max_states: StateCount = 1_000_000,  // a search stops once it holds more states
  max_time: TimeLimit = 10s,           // or has run this long
}

Options is cli.Cli { data as "--data" }

fn serve(options: Options) {
  address = options.listen
  limits = Limits { states: options.max_states, time: options.max_time }
  has_listened = listener.serve(
    address.host,
    address.port,
    talk.options,
    port => Console.line("listening on {address.line_with_port(port)}"),
    connection => talk.handle_connection(edit connection),
    talk.send_goodbye,
    background: () => {
      _ = tasks.all(() => searcher.run(limits), talk.announce_edits)
    },
  )
  if not has_listened { tasks.quit(1) }
}

// The exit code is 2 for a bad option, 3 if the data is in use, 4 if it's damaged, and 1 for any
// other failure.
fn main() {
  system.private_file_modes()  // so that this machine's other users can't read what it saves
  options = cli.read<Options>("reach")
  with saved_state.Store = database.open_in(options.data.path()), Desk = desk.new() {
    database.upkeep().run(() => serve(options))
  }
}
