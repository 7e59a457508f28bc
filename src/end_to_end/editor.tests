// Runs the real main on a simulated network, disk and clock, and talks to it as an editor does.
// Each connection has a name, and is opened when that's first used.
import json
import server/scenarios { close, write_bytes }
import ../draft { Draft }
import ../main
import ../report { Report }

// ## The server

pub fn with_server(scenario: fn()) { with_options(["--max-states", "100"], scenario) }

pub fn with_options(options: [Str], scenario: fn()) {
  settings = ["--listen", "127.0.0.1:8090", "--data", "story"] + options
  scenarios.run(main.main, settings: settings, scenario)
}

// ## Connections

// Sends a line, and returns the lines that come back.
pub fn send(connection: Str, line: Str) -> Text {
  write_bytes(connection, "{line}\n", 10s).bytes().utf8_lossy().trim_end()
}

pub fn send_together(connection: Str, lines: [Text]) -> Text { send(connection, lines.join("\n")) }

// Returns before a search for any of these has begun.
pub fn send_ahead(connection: Str, lines: [Text]) {
  _ = write_bytes(connection, lines.join("\n") + "\n", 10ms)
}

pub fn receive(connection: Str) -> Text {
  write_bytes(connection, "", 1s).bytes().utf8_lossy().trim_end()
}

// ## Requests. Where no id is given, it's 1.

// `fields` is a JSON object with the request's other fields.
pub fn request(id: Int, kind: Str, fields: Str) -> Text {
  `{"id":` + "{id}" + `,"type":"` + kind + `",` + fields[1..]
}

pub fn add_scene(name: Str) -> Text { request(1, "edit", `{"scenes":[{"name":"` + name + `"}]}`) }

pub const undo = `{"id":1,"type":"undo"}`

pub fn reach(id: Int, scene: Str) -> Text {
  request(id, "ask", `{"reach":{"scene":"` + scene + `"}}`)
}

pub fn reach_when(id: Int, scene: Str, when: Str) -> Text {
  request(id, "ask", `{"reach":{"scene":"` + scene + `"},"when":"` + when + `"}`)
}

pub fn check(id: Int) -> Text { `{"id":` + "{id}" + `,"type":"check"}` }

// ## Replies

pub fn saved(revision: Int) -> Text { `{"type":"saved","id":1,"revision":` + "{revision}}" }

pub fn undone(revision: Int, edit_revision: Int) -> Text {
  `{"type":"saved","id":1,"revision":` + "{revision}" + `,"undone":` + "{edit_revision}}"
}

pub fn changed(revision: Int) -> Text { `{"type":"changed","revision":` + "{revision}}" }

pub fn is_refused(reply: Str, code: Str, id: Int = 1) -> Bool {
  reply.starts_with(`{"type":"refused","id":` + "{id}" + `,"code":"` + code + `","message":`)
}

// Each answer as its id, its search, its verdict and any reason, in the order that they came.
pub fn summaries(replies: Str) -> List<Text> {
  replies.lines().map(line => {
    answer = json.parse(line)
    (id, search) = (answer.at("id").int(), answer.at("search").int())
    reason = answer.at("reason").opt_text() else ""
    "{id} search {search} {answer.at("verdict").text()} {reason}".trim_end()
  })
}

pub fn position_of(id: Int, replies: [Str]) -> Size {
  replies.find_where(line => line.contains(`"id":` + "{id},")) else panic("there's no reply")
}

pub fn lists_in(line: Str) -> Report { json.decode<Report>(line) }

// ## Whole exchanges

pub fn send_edit(connection: Str, fields: Str) -> Text {
  send(connection, request(1, "edit", fields))
}

// Makes the first edit, on a connection of its own.
pub fn load(fields: Str) { expect send_edit("loader", fields) == saved(1) }

pub fn read_story(connection: Str) -> Text { send(connection, `{"id":1,"type":"read"}`) }

pub fn scene_names(connection: Str) -> List<Text> {
  json.decode<Draft>(read_story(connection)).scenes.map(scene => scene.name)
}

// Reads it on a new connection, which has no notices waiting.
pub fn story_now() -> Draft {
  reply = read_story("reader")
  close("reader")
  json.decode<Draft>(reply)
}

pub fn check_story() -> Report { lists_in(send("ann", check(1))) }
