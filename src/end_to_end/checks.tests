// Checks of a story that nobody is editing.
import json
import tasks
import server/scenarios { close }
import ../draft { Edit }
import ../helpers { corridor, door_story, key_story, readme_story, school }
import ../report { Mishap, Report }
import ./editor {
  check, check_story, is_refused, lists_in, load, reach, reach_when, read_story, request, saved,
  send, send_ahead, send_edit, send_together, summaries, with_options, with_server,
}

with scenarios

const fork_story = `{"variables":[{"name":"love","max":10}],"scenes":[{"name":"start","choices":[`
  + `{"set":{"love":0},"to":"fork"},{"set":{"love":3},"to":"fork"},`
  + `{"set":{"love":7},"to":"fork"},{"set":{"love":10},"to":"fork"}]},`
  + `{"name":"fork","choices":[{"when":"love < 3","to":"end"},`
  + `{"when":"love >= 3 and love < 7","to":"end"},{"when":"love >= 7","to":"end"}]},{"name":"end"}]}`

const door_lists = `"dead_scenes":["lost"],"dead_choices":[],"stuck":[],"trapped":[],"unknown":[`
  + `{"list":"dead_scenes","scene":"end","reason":"state_limit"},`
  + `{"list":"dead_choices","scene":"start","choice":3,"reason":"state_limit"},`
  + `{"list":"trapped","scene":"start","reason":"state_limit"}]}`

// Each entry as its scene and the choices of its playthrough.
fn ways(mishaps: [Mishap]) -> List<Text> {
  mishaps.map(mishap => {
    moves = mishap.playthrough else panic("the playthrough was left out")
    "{mishap.scene} {moves.map(move => Int(move.choice))}"
  })
}

fn possibly_stuck(lists: Report) -> List<Text> {
  lists.stuck.map(mishap => mishap.scene)
    + lists.unknown.filter(entry => entry.list is :stuck).map(entry => entry.scene)
}

// Three writers check just after a fourth has checked and left. Returns the search that each was
// told of.
fn searches_for_writers(check_together: fn() -> List<Text>) -> List<Int> {
  load(school)
  send_ahead("gone", [check(9)])
  close("gone")
  replies = check_together()
  for i, reply in replies {
    expect reply.starts_with(`{"type":"report","id":` + "{i}" + `,"revision":1,"stale":false,`)
    expect lists_in(reply).dead_scenes == ["duel"]
  }

  replies.map(reply => json.parse(reply).at("search").int())
}

fn check_at_once() -> List<Text> { tasks.map_index(3, i => send("writer-{i}", check(i))) }

// ## What a report lists

test "an empty story has nothing wrong with it, and a check has no fields" {
  with_server(() => {
    expect send("ann", check(1))
      == `{"type":"report","id":1,"revision":0,"stale":false,"search":1,`
        + `"dead_scenes":[],"dead_choices":[],"stuck":[],"trapped":[],"unknown":[]}`
    expect is_refused(send("ann", `{"id":2,"type":"check","scene":"start"}`), "bad_request", id: 2)
  })
}

test "the README's story has a dead scene, a dead choice and a stuck reader" {
  with_server(() => {
    load(readme_story)
    before = read_story("ann")
    walk = `{"scene":"start","choice":0,"label":"Walk her home","to":"start"},`
    expect send("ann", check(4))
      == `{"type":"report","id":4,"revision":1,"stale":false,"search":1,"dead_scenes":["duel"],`
        + `"dead_choices":[{"scene":"roof","choice":0,"label":"Duel","ranges":{"ann":[2,5]}}],`
        + `"stuck":[{"scene":"roof","playthrough":[`
        + walk.repeat(2)
        + `{"scene":"start","choice":2,"label":"Go up","to":"roof"}]}],"trapped":[],"unknown":[]}`
    expect read_story("ann") == before
  })
}

test "a reader without the key is trapped, until the garden has one too" {
  with_server(() => {
    load(key_story)
    lists = check_story()
    expect ways(lists.trapped) == ["garden [1, 0]", "hall [1]"]
    expect Report { ..lists, trapped: [] } == Report {}

    garden =
      `{"name":"garden","revision":1,"choices":[{"to":"hall"},{"set":{"key":1},"to":"hall"}]}`
    expect send_edit("ann", `{"scenes":[` + garden + "]}") == saved(2)
    expect check_story() == Report {}
  })
}

test "a reader who can get stuck isn't trapped" {
  with_server(() => {
    load(
      key_story.replace(
        `"to":"end"}]},`,
        `"to":"end"},{"to":"cellar"}]},{"name":"cellar","choices":[{"when":"key","to":"end"}]},`,
      )
    )

    lists = check_story()
    expect ways(lists.stuck) == ["cellar [1, 2]"]
    expect Report { ..lists, stuck: [] } == Report {}
  })
}

test "a choice is dead though each half of its condition can hold, and a dead scene's aren't listed" {
  with_server(() => {
    day = `[{"add":{"ann":2},"to":"next"},{"add":{"bo":3},"to":"next"}]`
    load(
      `{"variables":[{"name":"ann","max":10},{"name":"bo","max":10}],"scenes":[`
        + `{"name":"start","choices":`
        + day.replace("next", "day2")
        + `},{"name":"day2","choices":`
        + day.replace("next", "finale")
        + `},{"name":"finale","choices":[{"when":"ann >= 4","to":"end"},`
        + `{"label":"Both","when":"ann >= 2 and bo >= 6","to":"both"},{"to":"end"}]},`
        + `{"name":"both","choices":[{"when":"ann == 9","to":"after"}]},{"name":"after"},{"name":"end"}]}`
    )

    expect send("ann", check(1)).ends_with(
      `"dead_scenes":["after","both"],"dead_choices":[`
        + `{"scene":"finale","choice":1,"label":"Both","ranges":{"ann":[0,4],"bo":[0,6]}}],`
        + `"stuck":[],"trapped":[],"unknown":[]}`
    )
  })
}

test "nobody is stuck in an epilogue that has a choice for each flag, and one for its opposite" {
  var story = helpers.draft_from(corridor(30))
  story.scenes[30].name = "s30"
  for edit choice in story.scenes[29].choices { choice.to = "s30" }
  for i in 0..30 {
    to = "s{31 + i}"
    story.scenes[30 + i].choices = [
      draft.Choice { when: "f{i}", to },
      draft.Choice { when: "not f{i}", to },
    ]
    story.scenes.push(draft.Scene { name: to })
  }

  with_options(["--max-states", "2000"], () => {
    load(json.encode(Edit { variables: story.variables, scenes: story.scenes }))
    expect check_story() == Report {}
  })
}

// ## Limits

test "nobody is stuck where the choices cover a score's range, whatever the limits" {
  with_options(["--max-states", "1"], () => {
    load(fork_story)
    expect possibly_stuck(check_story()) == []
  })
}

test "a gap of one value between the choices isn't hidden" {
  states = each("1", "1000000")
  with_options(["--max-states", states], () => {
    load(fork_story.replace("love >= 7", "love > 7"))
    lists = check_story()
    expect possibly_stuck(lists) == ["fork"]
    if states != "1" { expect ways(lists.stuck) == ["fork [2]"] }
  })
}

test "what a check can't settle is unknown" {
  with_options(["--max-states", "1000"], () => {
    load(door_story)
    expect send("ann", check(1)).ends_with(door_lists)
  })
}

// ## Sharing a search

test "questions are answered first, and the checks that waited with them share the next search" {
  with_options(["--max-states", "1000"], () => {
    load(door_story)
    replies = send_together("ann", [check(1), reach_when(2, "start", "a == 500"), check(3)]).lines()
    expect replies.size == 3 and summaries(replies[0]) == ["2 search 1 reachable"]
    expect replies[1]
      == `{"type":"report","id":1,"revision":1,"stale":false,"search":2,` + door_lists
    expect replies[2] == replies[1].replace(`"id":1`, `"id":3`)
    expect summaries(send("ann", reach_when(4, "start", "a == 1"))) == ["4 search 3 reachable"]
  })
}

test "questions and a check that have the same id each get their own reply" {
  with_server(() => {
    load(`{"scenes":[{"name":"start"},{"name":"attic"}]}`)
    attic = request(7, "ask", `{"reach":{"scene":"attic"},"before":null}`)
    replies = send_together("ann", [reach(7, "start"), attic, check(7)]).lines()
    expect replies.size == 3
    expect summaries(replies[..2].join("\n")) == ["7 search 1 reachable", "7 search 1 unreachable"]
    expect replies[0].contains(`"playthrough":[]`)
    expect replies[2].starts_with(`{"type":"report","id":7,`)
    expect lists_in(replies[2]) == Report { dead_scenes: ["attic"] }
  })
}

test "writers who check at once share a search, whoever leaves, and each gets one report" {
  with_server(() => { expect searches_for_writers(check_at_once) == [1, 1, 1] })
}

// A simulation may start a writer after the search has begun, and that one waits for the next.
test "in whatever order writers check, each gets one report, which is their own" {
  with_server(() => {
    expect searches_for_writers(() => simulate(only: [], check_at_once)).size == 3
  })
}
