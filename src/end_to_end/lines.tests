// Lines that aren't proper requests, and what they cost the lines around them.
import random
import server/scenarios { close, write_bytes }
import ../helpers { scores }
import ./editor {
  add_scene, is_refused, load, reach_when, read_story, saved, scene_names, send, send_together,
  summaries, with_server,
}

with scenarios

const not_a_request =
  `{"type":"refused","code":"bad_request","message":"expected a JSON object with an integer id"}`

fn repeated(id: Int) -> Text {
  `{"type":"refused","id":` + "{id}" + `,"code":"bad_request","message":"a field was repeated`
}

// Sends the line between a question and a read, and returns what comes back besides their replies.
fn replies_to_stray(line: Str) -> List<Text> {
  lines = [reach_when(-1, "start", "a == 2"), line, `{"id":-2,"type":"read"}`]
  var replies = send_together("ann", lines).lines().map(reply => copy reply)
  for owed in [`{"type":"answer","id":-1,"revision":1,`, `{"type":"story","id":-2,"revision":1,`] {
    expect replies.count(reply => reply.starts_with(owed)) == 1
    replies.retain(reply => not reply.starts_with(owed))
  }

  replies
}

fn expect_to_close(line: Str) {
  reply = write_bytes("stranger", "{line}\n{add_scene("roof")}\n", 1s)
  expect reply.bytes().utf8_lossy() == "{not_a_request}\n" and reply.is_closed()
  close("stranger")
}

// ## Lines that are refused

test "a misspelled field is refused, and the connection stays open" {
  with_server(() => {
    reply = send("ann", `{"id":7,"type":"edit","scenes":[{"name":"start","choises":[]}]}`)
    expect is_refused(reply, "bad_request", id: 7)
    expect reply.contains("choises")
    expect send("ann", `{"id":7,"type":"edit","sceens":[]}`).contains("sceens")
    expect send("ann", add_scene("start")) == saved(1)
  })
}

test "a line that isn't a request closes the connection, and the lines after it aren't run" {
  with_server(() => {
    reply = write_bytes("stranger", "hello\n{add_scene("start")}\n", 1s)
    expect reply.bytes().starts_with(`{"type":"refused","code":"bad_request"`)
    expect reply.is_closed()
    expect send("ann", add_scene("start")) == saved(1)
  })
}

// ## Blank lines

test "blank lines are skipped" {
  with_server(() => {
    load(scores)
    lines = [reach_when(1, "start", "a == 2"), "", " \t\r", `{"id":2,"type":"read"}`]
    replies = send_together("ann", lines).lines()
    expect replies.size == 2 and replies[0].starts_with(`{"type":"story","id":2,`)
    expect summaries(replies[1]) == ["1 search 1 reachable"]
    expect scene_names("ann") == ["start"]
  })
}

test "a blank line doesn't let another protocol in" {
  with_server(() => {
    load(scores)
    reply = write_bytes("stranger", "\nGET / HTTP/1.1\n{add_scene("roof")}\n", 1s)
    expect reply.bytes().utf8_lossy() == "{not_a_request}\n" and reply.is_closed()
    expect scene_names("ann") == ["start"]
  })
}

test "a line of spaces, tabs and carriage returns costs nothing, and no other is blank" (
  seed: u64,
) {
  with_server(() => {
    var rng = random.new(seed)
    load(scores)
    blanks = [" ", "\t", "\r"]
    blank = List.filled_by(rng.below(5), _ => blanks[rng.below(3)]).join("")
    expect replies_to_stray(blank) == []

    others = ["\u{0}", "\u{b}", "\u{c}", "\u{a0}", "\u{feff}", "x"]
    expect_to_close(blank + others[rng.below(others.size)] + blank)
  })
}

// ## Repeated fields

test "a repeated field is refused with its id, but a repeated id closes the connection" {
  with_server(() => {
    load(scores)
    lines = [
      reach_when(1, "start", "a == 2"),
      `{"id":2,"type":"edit","scenes":[{"name":"k","choices":[{"add":{"a":1,"a":2},"to":"k"}]}]}`,
      `{"id":3,"type":"read","type":"read"}`,
    ]

    replies = send_together("ann", lines).lines()
    expect replies.size == 3
    expect replies[0].starts_with(repeated(2)) and replies[1].starts_with(repeated(3))
    expect summaries(replies[2]) == ["1 search 1 reachable"]
    expect read_story("ann").starts_with(`{"type":"story","id":1,"revision":1,`)

    last = write_bytes("ann", `{"id":4,"id":5,"type":"read"}` + "\n", 1s)
    expect last.bytes().utf8_lossy() == "{not_a_request}\n" and last.is_closed()
  })
}

test "whichever field is repeated, and however, only the id costs more than its own line" {
  line = each(
    `{"type":"read","id":7}`,
    `{"id":7,"type":"ask","reach":{"scene":"start"},"when":"a","before":{"tag":"t"}}`,
    `{"id":7,"type":"edit","variables":[{"name":"d","max":2}],"scenes":[{"name":"k","choices":[`
      + `{"set":{"a":1},"add":{"b":1},"to":"k"}]}],"remove_scenes":[{"name":"j","revision":1}]}`,
    `{"id":7,"type":"dance","steps":[{"left":1}]}`,
  )
  value = each("1", "7", "null", `"read"`)
  is_escaped = each(false, true)
  with_server(() => {
    load(scores)
    for end in 0..line.size {
      if not line[end..].starts_with(`":`) { continue }
      (head, rest) = line[..end].cut_last('"')
      name = rest else panic("a name has two quotes")
      spelled = if is_escaped { `\u` + Int(name[0]).hex(4) + name[1..] } else { copy name }
      twice = "{head}\"{spelled}\":{value},{line[head.size..]}"
      if name == "id" {
        expect_to_close(twice)
      } else {
        replies = replies_to_stray(twice)
        expect replies.size == 1 and replies[0].starts_with(repeated(7))
      }
    }
  })
}

test "a repeated field is noticed deep in a line, and may be named id there" {
  depth = each(0, 99, 100, 9_000)
  with_server(() => {
    load(scores)
    nested = "[".repeat(depth) + `{"id":1,"id":2}` + "]".repeat(depth)
    replies = replies_to_stray(`{"id":7,"type":"read","more":` + nested + "}")
    expect replies.size == 1 and replies[0].starts_with(repeated(7))
  })
}

test "a repeated field doesn't excuse a line that isn't an object with an integer id" {
  with_server(
    () => expect_to_close(
      each(
        `{"type":"read","type":"read"}`,
        `{"id":"7","type":"read","type":"read"}`,
        `{"id":7.5,"type":"read","type":"read"}`,
        `{"id":7,"type":"read","type":"read"`,
        `{"id":7,"type":"read","type":"read"} 1`,
        `[{"id":7,"type":"read","type":"read"}]`,
      )
    )
  )
}
