// Tries questions on the built server, at the largest sizes and with too little memory.
import json
import net
import ./harness { Editor, check, with_server }
import ./stories {
  ask, begin_endless_search, choice, corridor, edit_request, endless_question, flags, load, raise,
  request, scene, scene_name, score,
}

fn largest_story(port: net.Port) {
  var ann = Editor(port)
  load(edit ann, flags(1_000), corridor(10_000, 1_000, 10))
  check(ann.call(request(0, "read")).size > 6_000_000, "it can be read back")
  one_more = edit_request(0, scenes: [scene("more")])
  check(ann.call(one_more).contains(`"too_large"`), "one more scene is refused")

  // The client closes its sending side, and still gets every answer.
  ann.send(ask(0, 9_999) + List.filled_by(4_095, i => ask(i + 1, i + 1, "f0 > 1")).join(""))
  _ = Net.shutdown(ann.socket)
  var answered = Set<Int>()
  for _ in 0..4_096 {
    answer = json.parse(ann.receive())
    id = answer.at("id").int()
    check(answered.add(id), "no question is answered twice")
    if id == 0 {
      check(answer.at("playthrough").items().count() == 9_999, "the last scene is reached")
    } else {
      check(answer.at("verdict").text() == "unreachable", "a flag is never above 1")
    }
  }

  var bo = Editor(port)
  check(
    bo.call("x".repeat((8 << 20) + 1) + "\n").contains(`"too_large"`),
    "a longer line is refused",
  )
}

// Every scene has a way back to the one before it, and thousands of them are asked about.
fn ways_back(port: net.Port) {
  var ann = Editor(port)
  load(edit ann, [], List.filled_by(10_000, i => {
    (onward, back) = (choice(scene_name(min(i + 1, 9_999))), choice(scene_name(max(i - 1, 0))))
    scene(scene_name(i), List.filled(12, onward) + [back])
  }))

  ann.send(List.filled_by(4_096, i => ask(i, 2 * i, "0")).join(""))
  for _ in 0..4_096 {
    check(ann.receive().contains(`"unreachable"`), "10,000 states are explored in time")
  }
}

// A counter, with the longest label, behind a condition that nests as deeply as one can.
fn longest_playthrough(port: net.Port) {
  var ann = Editor(port)
  deep = "(".repeat(499) + "1" + ")".repeat(499)
  step = choice("start", deep, raise("n"), label: `\u0001`.repeat(1_000))
  load(edit ann, [score("n", 20_000)], [scene("start", [step])])
  check(
    ann.call(ask(1, 0, "(".repeat(1_000))).contains(`"invalid"`),
    "a broken condition is invalid",
  )
  check(
    ann.call(ask(2, 0, "not ".repeat(249) + "1")).contains(`"unreachable"`),
    "a deep one is settled",
  )

  answer = ann.call(ask(3, 0, "n == 10000"))
  check(answer.count(`"choice":0`) == 10_000, "an example may have 10,000 choices")
  check(
    ann.call(ask(4, 0, "n == 10001")).contains(`"unknown","reason":"length_limit"`),
    "and no more",
  )
}

// This leaves a search running, which mustn't hold up the shutdown.
fn too_many_questions(port: net.Port) {
  var ann = Editor(port)
  begin_endless_search(edit ann)
  reply = ann.call(List.filled_by(4_096, i => ask(i + 1, 0)).join(""))
  check(reply.contains(`"id":4096,"code":"busy"`), "only 4,096 questions may be open")
}

// The process runs out of memory before the search reaches a limit of its own.
fn out_of_memory(port: net.Port) {
  var ann = Editor(port)
  load(edit ann, flags(40), corridor(41, 40, 2))
  check(ann.call(endless_question(1)).contains(`"unknown","reason":"memory_limit"`), "it's unknown")
  check(ann.call(ask(2, 40)).contains(`"verdict":"reachable"`), "the next search works")

  ann.send(endless_question(3) + ask(4, 40, "f0 > 1"))
  replies = "{ann.receive()}\n{ann.receive()}"
  check(replies.count(`"reason":"memory_limit"`) == 1, "only the hard question is unknown")
  check(
    replies.contains(`"id":4,"revision":1,"stale":false,"verdict":"unreachable"`),
    "one that shared its search is settled",
  )
}

fn main() {
  with_server(largest_story, ["--max-time", "1m"])
  with_server(too_many_questions)
  with_server(out_of_memory, memory: "100M")
  with_server(longest_playthrough)
  with_server(ways_back)
}
