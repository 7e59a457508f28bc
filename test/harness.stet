// Runs the built server for the scripts, and talks to it. They're run with the program's path in
// PROGRAM and a free port in PORT.
import exec
import json
import net
import server/listener

pub fn check(is_true: Bool, what: Literal) {
  if not is_true { panic("wrong: {what}") }
}

// ## Requests and replies

pub fn scene_name(number: Int) -> Text {
  if number == 0 { "start" } else { "s{number}" }
}

pub fn ask(id: Int, scene: Int, when: Str = "") -> Text {
  `{"id":`
    + "{id}"
    + `,"type":"ask","reach":{"scene":"`
    + scene_name(scene)
    + `"},"when":"`
    + when
    + "\"}\n"
}

pub fn check_request(id: Int) -> Text { `{"id":` + "{id}" + `,"type":"check"}` + "\n" }

// How many entries each of a report's lists has.
pub fn sizes(report: Str) -> List<Int> {
  lists = json.parse(report)
  ["dead_scenes", "dead_choices", "stuck", "trapped", "unknown"].map(
    name => lists.at(name).items().count()
  )
}

// ## Stories

pub fn scene(name: Str, choices: [Text]) -> Text {
  `{"name":"` + name + `","choices":[` + choices.join(",") + "]}"
}

pub fn choice(to: Str, when: Str, effects: Str = "") -> Text {
  "\{" + effects + `"when":"` + when + `","to":"` + to + `"}`
}

pub fn load(edit editor: Editor, variables: [Text], scenes: [Text]) {
  story = `{"id":0,"type":"edit","variables":[`
    + variables.join(",")
    + `],"scenes":[`
    + scenes.join(",")
    + "]}\n"
  check(editor.call(story).contains(`"saved"`), "the story is saved")
}

// ## Running the server

pub fn with_server<E>(port: net.Port, flags: [Str], memory: Literal, scenario: fn() fails E) {
  program = Env.get("PROGRAM") else panic("PROGRAM isn't set")
  var arguments: List<Text> = ["--listen", "127.0.0.1:{port}", "--data", "story-{port}"]
  for flag in flags { arguments.push(flag) }
  start = exec.Start {
    output: :pipe,
    error: :inherit,
    env: [exec.Variable { name: "STET_MEMORY", value: memory }],
  }

  :started(server) =
    exec.start(exec.any_program(program, arguments), start) else panic("the server didn't start")
  if Exec.stream(server, :output)?.next() is none { panic("the server didn't start") }

  scenario()
  check(exec.stop(server, :term, 3s) is :exited(0), "the server stops cleanly")
}

pub data Editor { socket: net.Conn, lines: listener.Connection }

pub fn Editor.new(port: net.Port) -> Editor {
  socket = net.connect("127.0.0.1", port)
  lines = listener.wrap_outgoing(socket.id(), 60s)
  Editor { socket, lines }
}

pub fn Editor.send(self, requests: Str) { @socket.add(requests.bytes) }

pub fn Editor.receive(edit self) -> Text { @lines.read_line(64 << 20).utf8_lossy() }

pub fn Editor.call(edit self, request: Str) -> Text {
  @send(request)
  @receive()
}

// The next answers, by their ids.
pub fn Editor.answers(edit self, count: Size) -> Map<Int, Text> {
  var answers = Map<Int, Text>()
  for _ in 0..count {
    answer = @receive()
    id = json.parse(answer).at("id").int()
    check(not answers.has(id), "no question is answered twice")
    answers[id] = answer
  }

  answers
}
