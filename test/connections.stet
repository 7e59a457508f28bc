// Tries the built server's connections on what a simulation can't show: input that's sent far ahead
// or cut off, and edits that arrive while a search is really running.
import json
import net
import tasks
import ./harness { Editor, after_restart, check, sizes, with_server }
import ./stories {
  ask, begin_endless_search, check_request, choice, corridor, door_to_end, edit_request, flags,
  hard_questions, load_scores, removal, request, scene,
}

// ## Input

// Sends the text as a shell pipeline would, and returns the type of each reply.
fn pipe_in(port: net.Port, requests: Str) -> List<Text> {
  var editor = Editor(port)
  editor.send(requests)
  _ = Net.shutdown(editor.socket)
  editor.receive_rest().map(reply => json.parse(reply).at("type").text())
}

// The editor sends all that it has before it reads anything, as a simple script does.
fn long_pipeline(port: net.Port) {
  var ann = Editor(port)
  story = edit_request(0, flags(1_000), corridor(10_000, 1_000, 10))
  read = request(1, "read")
  ann.send(story + read + read + story.repeat(5))
  check(ann.receive().contains(`"saved"`), "the story is saved")
  for _ in 0..2 {
    check(ann.receive().contains(`"type":"story"`), "it's read back")
  }

  for _ in 0..5 {
    check(ann.receive().contains(`"conflict"`), "later requests get their replies")
  }
}

fn ends_of_input(port: net.Port) {
  story = edit_request(0, scenes: [scene("start")]).trim_end()
  check(pipe_in(port, story) == ["saved"], "the last line needs no newline")

  // Wherever the input is cut off, a whole request is carried out and part of one is refused.
  exchanges: List<(Text, Text)> = [
    (request(1, "read"), "story"),
    (edit_request(2), "saved"),
    (ask(3, 0), "answer"),
    (request(4, "read"), "story"),
    (check_request(5), "report"),
  ]

  var sent = "", owed = List<Text>()
  for (written, reply) in exchanges {
    whole = written.trim_end()
    line = whole + "\r\n"
    for size in 1..=line.size {
      expected = owed + [if size < whole.size { "refused" } else { reply }]
      replies = pipe_in(port, sent + line[..size])
      check(replies.sorted() == expected.sorted(), "each request gets one reply")
    }

    sent.add(line)
    owed.push(reply)
  }

  trial = edit_request(1) + check_request(2) + request(3, "undo").trim_end()
  for line_end in ["", "\n"] {
    replies = pipe_in(port, trial + line_end).sorted()
    check(replies == ["report", "saved", "saved"], "an undo can wait at the end of the input")
  }
}

// ## Edits during a search

fn edit_during_search(port: net.Port) {
  var ann = Editor(port), bo = Editor(port)
  check(bo.call(request(0, "read")).contains(`"revision":0`), "the story begins empty")
  begin_endless_search(edit ann)
  check(bo.receive().contains(`"changed","revision":1`), "an edit is announced")
  check(bo.call(edit_request(0)).contains(`"saved"`), "another edit is saved")
  check(ann.receive().contains(`"changed","revision":2`), "it didn't wait for the search")

  ann.send(ask(1, 0))
  stale = `"id":0,"revision":1,"stale":true,"verdict":"unknown","reason":"time_limit"`
  check(ann.receive().contains(stale), "the search's answer is labeled stale")
  check(ann.receive().contains(`"id":1,"revision":2,"stale":false`), "a later question isn't")
}

fn edit_during_tries(port: net.Port) {
  var ann = Editor(port), bo = Editor(port)
  load_scores(edit ann)

  // An invalid question is answered as soon as the search has begun.
  first = ann.call(hard_questions(1) + ask(2, 0, "a == 500") + ask(3, 0, "b < 0") + ask(4, 1))
  check(first.contains(`"invalid"`), "the search has begun")
  bo.send(edit_request(0, scenes: [scene("start", revision: 1)]))
  check(ann.receive().contains(`"changed","revision":2`), "the edit comes before the answers")
  verdicts = [`"unknown","reason":"state_limit"`, `"reachable"`, `"unreachable"`]
  for id, answer in ann.answers(3) {
    expected = `"revision":1,"stale":true,"verdict":` + verdicts[id - 1]
    check(answer.contains(expected), "every try is on the revision that the search began with")
  }
}

fn edit_during_check(port: net.Port) {
  var ann = Editor(port)
  load_scores(edit ann, [door_to_end()], more_scenes: [scene("end"), scene("lost")])
  var bo = Editor(port)
  answer = ann.call(check_request(1) + ask(2, 0, "a == 500") + check_request(3))
  check(
    answer.contains(`"id":2,"revision":1,"stale":false,"verdict":"reachable"`),
    "the question is first",
  )
  check(answer.contains(`"search":1,`), "it has the first search")

  bo.send(edit_request(0, remove_scenes: [removal("lost", 1)]))
  check(ann.receive().contains(`"changed","revision":2`), "the edit doesn't wait for the check")
  ann.send(ask(4, 0))
  for id in [1, 3] {
    report = ann.receive()
    labeled = `"id":` + "{id}" + `,"revision":1,"stale":true,"search":2,"dead_scenes":["lost"]`
    check(report.contains(labeled), "the checks share a search, whose report is labeled stale")
    check(sizes(report) == [1, 0, 0, 0, 3], "three things are unknown")
    for entry in [
      `"dead_scenes","scene":"end",`,
      `"dead_choices","scene":"start","choice":3,`,
      `"trapped","scene":"start",`,
    ] {
      check(report.contains(`{"list":` + entry), "they're the door's")
    }
  }

  check(ann.receive().contains(`"id":4,"revision":2,"stale":false`), "a later question waited")

  // This leaves a check running, which mustn't hold up the shutdown.
  check(ann.call(ask(5, 0) + check_request(6)).contains(`"id":5`), "the check has begun")
}

// Bo's question has to wait for Ann's search. His edit waits with it, but Cy's doesn't.
fn edit_behind_question(port: net.Port) {
  var ann = Editor(port)
  load_scores(edit ann, [choice("s1")], more_scenes: [scene("s1")])
  first = ann.call(hard_questions(30) + ask(31, 2))
  check(first.contains(`"invalid"`), "the search has begun")

  var bo = Editor(port), cy = Editor(port)
  bo.send(ask(1, 1) + edit_request(2, scenes: [scene("start", revision: 1)]))
  _ = tasks.sleep(200ms)
  began = Clock.monotonic()
  attic = cy.call(edit_request(0, scenes: [scene("attic")]))
  check(attic.contains(`"saved","id":0,"revision":2`), "another writer's edit is saved first")
  check(Clock.monotonic() - began < 1s, "it doesn't wait")

  check(bo.receive().contains(`"changed","revision":2`), "the writer who waits hears of it")
  replies = bo.answers(2)
  check(replies[1].contains(`"verdict":"reachable"`), "the question is about the story as it was")
  check(replies[2].contains(`"saved","id":2,"revision":3`), "the edit after it is saved")
}

// ## Edits that are still waiting when their connection ends

// Returns Ann and Bo, whose check and two edits have waited half a second for her search to end.
fn leave_edits_waiting(port: net.Port) -> (Editor, Editor) {
  var ann = Editor(port)
  load_scores(edit ann)
  check(ann.call(hard_questions(30) + ask(31, 1)).contains(`"invalid"`), "the search has begun")

  bo = Editor(port)
  bo.send(
    check_request(1)
      + edit_request(2, scenes: [scene("one")])
      + edit_request(3, scenes: [scene("two")])
  )
  _ = tasks.sleep(500ms)
  (ann, bo)
}

// Its revision, and the names of its scenes.
fn story_summary(port: net.Port) -> Text {
  var reader = Editor(port)
  story = json.parse(reader.call(request(0, "read")))
  names = story.at("scenes").items().map(item => item.at("name").text())
  "{story.at("revision").int()}: {names.join(" ")}"
}

fn reset_while_waiting(port: net.Port) {
  var (ann, bo) = leave_edits_waiting(port)
  net.reset(take bo.socket)

  // By the last of Ann's answers, and then that of a new search, Bo's edits have had their chance.
  for _ in 0..31 { _ = ann.receive() }
  check(ann.call(ask(32, 0)).contains(`"id":32,"revision":2`), "just one edit was made")
  check(story_summary(port) == "2: one start", "it's the one that was waiting")
}

fn shutdown_while_waiting() {
  var (_, bo) = with_server(leave_edits_waiting, ["--max-time", "3s"])
  check(
    bo.receive_rest()
      == [`{"type":"saved","id":2,"revision":2}`, `{"type":"saved","id":3,"revision":3}`],
    "both edits are confirmed, and the check gets no reply",
  )
  check(after_restart(story_summary) == "3: one start two", "both were saved")
}

fn main() {
  with_server(long_pipeline)
  with_server(ends_of_input)
  with_server(edit_during_search, ["--max-time", "3s"])
  with_server(edit_during_tries)
  with_server(edit_during_check)
  with_server(edit_behind_question, ["--max-time", "3s"])
  with_server(reset_while_waiting, ["--max-time", "3s"])
  shutdown_while_waiting()
}
