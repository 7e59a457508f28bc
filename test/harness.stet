// Runs the built server for the scripts, and talks to it. They're run with the program's path in
// PROGRAM, each in an empty folder.
import exec
import io
import json
import net
import server/listener

pub fn check(is_true: Bool, what: Literal) {
  if not is_true { panic("wrong: {what}") }
}

// ## Replies

// How many entries each of a report's lists has.
pub fn sizes(report: Str) -> List<Int> {
  lists = json.parse(report)
  ["dead_scenes", "dead_choices", "stuck", "trapped", "unknown"].map(
    name => lists.at(name).items().count()
  )
}

// ## Running the server

const data_folder = "story"

// Starts a server with an empty story, and gives the scenario its port. Then it sends SIGTERM, and
// returns the scenario's result once the server has exited.
pub fn with_server<R: Owned, E>(
  scenario: fn(net.Port) -> R fails E,
  options: [Str] = [],
  memory: Literal = "2G",
) -> R {
  io.remove_tree(data_folder)
  after_restart(scenario, options, memory)
}

// The same, but with the story that the last server left.
pub fn after_restart<R: Owned, E>(
  scenario: fn(net.Port) -> R fails E,
  options: [Str] = [],
  memory: Literal = "2G",
) -> R {
  program = Env.get("PROGRAM") else panic("PROGRAM isn't set")
  var arguments: List<Text> = ["--listen", "127.0.0.1:0", "--data", data_folder]
  for option in options { arguments.push(option) }
  start = exec.Start {
    output: :pipe,
    error: :inherit,
    env: [exec.Variable { name: "STET_MEMORY", value: memory }],
  }

  :started(server) =
    exec.start(exec.any_program(program, arguments), start) else panic("the server didn't start")
  greeting = Exec.stream(server, :output)?.next() else panic("the server didn't start")
  outcome = scenario(port_in(greeting) else panic("the server didn't say where it listens"))
  check(exec.stop(server, :term, 3s) is :exited(0), "the server stops cleanly")
  outcome
}

fn port_in(greeting: [u8]) -> net.Port? {
  number = try greeting.trim().strip_prefix("listening on 127.0.0.1:")
  net.Port.of(try number.to_int())
}

pub data Editor { socket: net.Conn, lines: listener.Connection }

pub fn Editor.new(port: net.Port) -> Editor {
  socket = net.connect("127.0.0.1", port)
  lines = listener.wrap_outgoing(socket.id(), 60s)
  Editor { socket, lines }
}

pub fn Editor.send(self, requests: Str) { @socket.add(requests.bytes) }

pub fn Editor.receive(edit self) -> Text { @lines.read_line(64 << 20).utf8_lossy() }

pub fn Editor.call(edit self, request: Str) -> Text {
  @send(request)
  @receive()
}

// The lines that come before the server closes the connection.
pub fn Editor.receive_rest(edit self) -> List<Text> {
  var replies = List<Text>()
  loop {
    replies.push(@receive() catch :closed { return replies })
  }
}

// The next answers, by their ids.
pub fn Editor.answers(edit self, count: Size) -> Map<Int, Text> {
  var answers = Map<Int, Text>()
  for _ in 0..count {
    answer = @receive()
    id = json.parse(answer).at("id").int()
    check(not answers.has(id), "no question is answered twice")
    answers[id] = answer
  }

  answers
}
