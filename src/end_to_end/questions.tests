// Questions about a story that nobody is editing.
import json
import tasks
import server/scenarios { close }
import ../helpers { corridor, school, scores }
import ./editor {
  load, reach, reach_when, request, send, send_ahead, send_together, summaries, with_options,
  with_server,
}

with scenarios

// Each one's id is its position.
fn ask_scores(conditions: [Str]) -> Text {
  send_together(
    "ann",
    List.filled_by(conditions.size, id => reach_when(id, "start", conditions[id])),
  )
}

// ## One question

test "a secret that can be mentioned before it's revealed comes with a playthrough" {
  with_server(() => {
    load(school)
    spoiler = `{"reach":{"tag":"mentions twin"},"before":{"tag":"reveals twin"}}`
    expect send("ann", request(2, "ask", spoiler))
      == `{"type":"answer","id":2,"revision":1,"stale":false,"verdict":"reachable","playthrough":[`
        + `{"scene":"start","choice":0,"label":"Walk her home","to":"start"},`
        + `{"scene":"start","choice":3,"label":"Listen in","to":"hall"}],"search":1,"states":5}`
  })
}

test "a search that hits its limit answers unknown" {
  with_server(() => {
    load(corridor(7))
    hard = "f0 and f1 and f2 and f3 and f4 and f5 and f6 > 1"
    expect summaries(send("ann", reach_when(2, "end", hard))) == ["2 search 1 unknown state_limit"]
  })
}

test "a question about an empty story is invalid" {
  with_server(() => {
    expect summaries(send("ann", reach(2, "start")))
      == ["2 search 1 invalid there is no scene 'start'"]
  })
}

test "a story that isn't edited keeps giving fresh answers" {
  with_server(() => {
    load(school)
    for id in 2..5 {
      expect send("ann", reach(id, "love")).contains(`"revision":1,"stale":false`)
    }
  })
}

// ## Questions that share a search

test "a burst of questions shares a search, and each is answered when it's settled" {
  with_server(() => {
    load(school)
    replies = send_together("ann", [
      reach(1, "duel"),
      reach(2, "love"),
      reach(3, "luve"),
      reach(4, "start"),
    ])
    expect summaries(replies) == [
      "3 search 1 invalid there is no scene 'luve'",
      "4 search 1 reachable",
      "2 search 1 reachable",
      "1 search 1 unreachable",
    ]
  })
}

test "writers who ask at once share a search, and each gets only their own answer" {
  with_server(() => {
    load(school)
    scenes = ["duel", "love", "hall"]
    replies =
      simulate(only: [], () => tasks.map_index(3, i => send("writer-{i}", reach(i, scenes[i]))))
    expect replies.map(reply => summaries(reply))
      == [["0 search 1 unreachable"], ["1 search 1 reachable"], ["2 search 1 reachable"]]
  })
}

test "an editor that disconnects with a question open doesn't disturb the others" {
  with_server(() => {
    load(school)
    send_ahead("gone", [reach(1, "love")])
    close("gone")
    expect summaries(send("ann", reach(2, "duel"))) == ["2 search 1 unreachable"]
  })
}

test "answered questions don't count toward a connection's limit" {
  with_server(() => {
    load(school)
    burst = List.filled_by(2_100, id => reach(id, "start"))
    for _ in 0..2 {
      expect send_together("ann", burst).count(`"verdict":"reachable"`) == 2_100
    }
  })
}

test "a question that has been answered doesn't cost another its answer" {
  with_server(() => {
    load(corridor(20))
    any_flag = List.filled_by(20, i => "f{i}").join(" or ")
    easy = reach_when(2, "end", any_flag)
    impossible = reach_when(3, "end", "f0 > 1")
    expect summaries(send_together("ann", [easy, impossible]))
      == ["2 search 1 reachable", "3 search 1 unreachable"]
  })
}

test "one search finds an epilogue for each of forty flags" {
  with_options(["--max-states", "1000000"], () => {
    load(corridor(40))
    burst = List.filled_by(40, i => reach_when(i, "end", "f{i}"))
    expect send_together("ann", burst).count(`"verdict":"reachable"`) == 40
  })
}

// ## Questions that sharing leaves unsettled

test "questions that are easy alone are settled together, under one search's number" {
  with_options(["--max-states", "10000"], () => {
    load(scores)
    replies = ask_scores(["a == 500", "b == 500", "c == 500"])
    expect summaries(replies) == List.filled_by(3, id => "{id} search 1 reachable")
    for id, reply in replies.lines() {
      expect reply.count(`"choice":`) == 500 and reply.count(`"choice":` + "{id}") == 500
      expect json.parse(reply).at("states").int() == 501
    }
  })
}

test "a hard question doesn't cost easy ones their answers" {
  with_options(["--max-states", "10000"], () => {
    load(scores)
    expect summaries(ask_scores(["a < -1 or b < 0 or c < 0", "a == 500", "b < 0"])).sorted()
      == ["0 search 1 unknown state_limit", "1 search 1 reachable", "2 search 1 unreachable"]
  })
}

test "each question may have all of --max-states, and no more" {
  with_options(["--max-states", "1000"], () => {
    load(scores)
    expect summaries(ask_scores(["a == 500", "b == 500", "c == 2000"]))
      == ["0 search 1 reachable", "1 search 1 reachable", "2 search 1 unknown state_limit"]
  })
}
