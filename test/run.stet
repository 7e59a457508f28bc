// Tries the built server on what a simulation can't show: the largest sizes, searches that take
// real time, and memory.
import json
import net
import tasks
import ./harness { Editor, check, with_server }
import ./stories {
  ask, begin_endless_search, check_request, choice, corridor, edit_request, endless_question, flags,
  hard_questions, load, load_scores, raise, request, scene, scene_name, score,
}

// ## Scenarios

fn largest_story(port: net.Port) {
  var ann = Editor(port)
  load(edit ann, flags(1_000), corridor(10_000, 1_000, 10))
  check(ann.call(request(0, "read")).size > 6_000_000, "it can be read back")
  one_more = edit_request(0, scenes: [scene("more")])
  check(ann.call(one_more).contains(`"too_large"`), "one more scene is refused")

  // The client closes its sending side, and still gets every answer.
  ann.send(ask(0, 9_999) + List.filled_by(4_095, i => ask(i + 1, i + 1, "f0 > 1")).join(""))
  _ = Net.shutdown(ann.socket)
  var answered = Set<Int>()
  for _ in 0..4_096 {
    answer = json.parse(ann.receive())
    id = answer.at("id").int()
    check(answered.add(id), "no question is answered twice")
    if id == 0 {
      check(answer.at("playthrough").items().count() == 9_999, "the last scene is reached")
    } else {
      check(answer.at("verdict").text() == "unreachable", "a flag is never above 1")
    }
  }

  var bo = Editor(port)
  check(
    bo.call("x".repeat((8 << 20) + 1) + "\n").contains(`"too_large"`),
    "a longer line is refused",
  )
}

// The editor sends all that it has before it reads anything, as a simple script does.
fn long_pipeline(port: net.Port) {
  var ann = Editor(port)
  story = edit_request(0, flags(1_000), corridor(10_000, 1_000, 10))
  read = request(1, "read")
  ann.send(story + read + read + story.repeat(5))
  check(ann.receive().contains(`"saved"`), "the story is saved")
  for _ in 0..2 {
    check(ann.receive().contains(`"type":"story"`), "it's read back")
  }

  for _ in 0..5 {
    check(ann.receive().contains(`"conflict"`), "later requests get their replies")
  }
}

// Sends the text as a shell pipeline would, and returns the type of each reply.
fn pipe_in(port: net.Port, requests: Str) -> List<Text> {
  var editor = Editor(port), types = List<Text>()
  editor.send(requests)
  _ = Net.shutdown(editor.socket)
  loop {
    reply = editor.receive() catch :closed { return types }
    types.push(json.parse(reply).at("type").text())
  }
}

fn ends_of_input(port: net.Port) {
  story = edit_request(0, scenes: [scene("start")]).trim_end()
  check(pipe_in(port, story) == ["saved"], "the last line needs no newline")

  // Wherever the input is cut off, a whole request is carried out and part of one is refused.
  exchanges: List<(Text, Text)> = [
    (request(1, "read"), "story"),
    (edit_request(2), "saved"),
    (ask(3, 0), "answer"),
    (request(4, "read"), "story"),
    (check_request(5), "report"),
  ]

  var sent = "", owed = List<Text>()
  for (written, reply) in exchanges {
    whole = written.trim_end()
    line = whole + "\r\n"
    for size in 1..=line.size {
      expected = owed + [if size < whole.size { "refused" } else { reply }]
      replies = pipe_in(port, sent + line[..size])
      check(replies.sorted() == expected.sorted(), "each request gets one reply")
    }

    sent.add(line)
    owed.push(reply)
  }

  trial = edit_request(1) + check_request(2) + request(3, "undo").trim_end()
  for line_end in ["", "\n"] {
    replies = pipe_in(port, trial + line_end).sorted()
    check(replies == ["report", "saved", "saved"], "an undo can wait at the end of the input")
  }
}

// Every scene has a way back to the one before it, and thousands of them are asked about.
fn ways_back(port: net.Port) {
  var ann = Editor(port)
  load(edit ann, [], List.filled_by(10_000, i => {
    (onward, back) = (choice(scene_name(min(i + 1, 9_999))), choice(scene_name(max(i - 1, 0))))
    scene(scene_name(i), List.filled(12, onward) + [back])
  }))

  ann.send(List.filled_by(4_096, i => ask(i, 2 * i, "0")).join(""))
  for _ in 0..4_096 {
    check(ann.receive().contains(`"unreachable"`), "10,000 states are explored in time")
  }
}

// A counter, with the longest label, behind a condition that nests as deeply as one can.
fn longest_playthrough(port: net.Port) {
  var ann = Editor(port)
  deep = "(".repeat(499) + "1" + ")".repeat(499)
  step = choice("start", deep, raise("n"), label: `\u0001`.repeat(1_000))
  load(edit ann, [score("n", 20_000)], [scene("start", [step])])
  check(
    ann.call(ask(1, 0, "(".repeat(1_000))).contains(`"invalid"`),
    "a broken condition is invalid",
  )
  check(
    ann.call(ask(2, 0, "not ".repeat(249) + "1")).contains(`"unreachable"`),
    "a deep one is settled",
  )

  answer = ann.call(ask(3, 0, "n == 10000"))
  check(answer.count(`"choice":0`) == 10_000, "an example may have 10,000 choices")
  check(
    ann.call(ask(4, 0, "n == 10001")).contains(`"unknown","reason":"length_limit"`),
    "and no more",
  )
}

fn edit_during_search(port: net.Port) {
  var ann = Editor(port), bo = Editor(port)
  check(bo.call(request(0, "read")).contains(`"revision":0`), "the story begins empty")
  begin_endless_search(edit ann)
  check(bo.receive().contains(`"changed","revision":1`), "an edit is announced")
  check(bo.call(edit_request(0)).contains(`"saved"`), "another edit is saved")
  check(ann.receive().contains(`"changed","revision":2`), "it didn't wait for the search")

  ann.send(ask(1, 0))
  stale = `"id":0,"revision":1,"stale":true,"verdict":"unknown","reason":"time_limit"`
  check(ann.receive().contains(stale), "the search's answer is labeled stale")
  check(ann.receive().contains(`"id":1,"revision":2,"stale":false`), "a later question isn't")
}

// This leaves a search running, which mustn't hold up the shutdown.
fn too_many_questions(port: net.Port) {
  var ann = Editor(port)
  begin_endless_search(edit ann)
  reply = ann.call(List.filled_by(4_096, i => ask(i + 1, 0)).join(""))
  check(reply.contains(`"id":4096,"code":"busy"`), "only 4,096 questions may be open")
}

// The process runs out of memory before the search reaches a limit of its own.
fn out_of_memory(port: net.Port) {
  var ann = Editor(port)
  load(edit ann, flags(40), corridor(41, 40, 2))
  check(ann.call(endless_question(1)).contains(`"unknown","reason":"memory_limit"`), "it's unknown")
  check(ann.call(ask(2, 40)).contains(`"verdict":"reachable"`), "the next search works")

  ann.send(endless_question(3) + ask(4, 40, "f0 > 1"))
  replies = "{ann.receive()}\n{ann.receive()}"
  check(replies.count(`"reason":"memory_limit"`) == 1, "only the hard question is unknown")
  check(
    replies.contains(`"id":4,"revision":1,"stale":false,"verdict":"unreachable"`),
    "one that shared its search is settled",
  )
}

// ## Questions that are asked together

fn hard_company(port: net.Port) {
  var ann = Editor(port), bo = Editor(port)
  load_scores(edit ann)
  ann.send(ask(0, 0, "a == 500") + ask(1, 0, "b == 500") + ask(2, 0, "c == 500"))
  for id, answer in ann.answers(3) {
    check(answer.count(`"choice":` + "{id}") == 500, "each score is raised to 500")
  }

  began = Clock.monotonic()
  ann.send(hard_questions(30) + ask(31, 0, "a == 500"))
  for id, answer in ann.answers(31) {
    verdict = if id == 31 { `"reachable"` } else { `"unknown"` }
    check(answer.contains(verdict), "thirty hard questions don't cost a cheap one its answer")
  }

  check(Clock.monotonic() - began < 12s, "--max-time covers all the tries")

  // An invalid question is answered as soon as the search has begun.
  first = ann.call(hard_questions(1) + ask(2, 0, "a == 500") + ask(3, 0, "b < 0") + ask(4, 1))
  check(first.contains(`"invalid"`), "the search has begun")
  bo.send(edit_request(0, scenes: [scene("start", revision: 1)]))
  check(ann.receive().contains(`"changed","revision":2`), "the edit comes before the answers")
  verdicts = [`"unknown","reason":"state_limit"`, `"reachable"`, `"unreachable"`]
  for id, answer in ann.answers(3) {
    expected = `"revision":1,"stale":true,"verdict":` + verdicts[id - 1]
    check(answer.contains(expected), "every try is on the revision that the search began with")
  }
}

// Bo's question has to wait for Ann's search. His edit waits with it, but Cy's doesn't.
fn edit_behind_question(port: net.Port) {
  var ann = Editor(port)
  load_scores(edit ann, [choice("s1")], more_scenes: [scene("s1")])
  first = ann.call(hard_questions(30) + ask(31, 2))
  check(first.contains(`"invalid"`), "the search has begun")

  var bo = Editor(port), cy = Editor(port)
  bo.send(ask(1, 1) + edit_request(2, scenes: [scene("start", revision: 1)]))
  _ = tasks.sleep(200ms)
  began = Clock.monotonic()
  attic = cy.call(edit_request(0, scenes: [scene("attic")]))
  check(attic.contains(`"saved","id":0,"revision":2`), "another writer's edit is saved first")
  check(Clock.monotonic() - began < 1s, "it doesn't wait")

  check(bo.receive().contains(`"changed","revision":2`), "the writer who waits hears of it")
  replies = bo.answers(2)
  check(replies[1].contains(`"verdict":"reachable"`), "the question is about the story as it was")
  check(replies[2].contains(`"saved","id":2,"revision":3`), "the edit after it is saved")
}

// Thousands of long questions about every scene take many seconds just to set up together.
fn slow_to_set_up(port: net.Port) {
  var ann = Editor(port)
  load(edit ann, flags(40), corridor(4_000, 40, 2, tags: ["any"]))

  began = Clock.monotonic()
  slow = List.filled_by(4_000, i => endless_question(i + 1)).join("")
  ann.send(ask(0, 3, "f0 > 1") + slow.replace(`"scene":"s40"`, `"tag":"any"`))
  for id, answer in ann.answers(4_001) {
    if id == 0 {
      check(answer.contains(`"unreachable"`), "a cheap question is still tried")
    }
  }

  check(Clock.monotonic() - began < 5s, "--max-time covers setting up")
}

fn main() {
  with_server(largest_story, ["--max-time", "1m"])
  with_server(edit_during_search, ["--max-time", "3s"])
  with_server(too_many_questions)
  with_server(out_of_memory, memory: "100M")
  with_server(longest_playthrough)
  with_server(ways_back)
  with_server(long_pipeline)
  with_server(ends_of_input)
  with_server(hard_company)
  with_server(slow_to_set_up, ["--max-time", "3s"])
  with_server(edit_behind_question, ["--max-time", "3s"])
}
