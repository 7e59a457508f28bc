// These tests run the real main on a simulated network, disk and clock.
import json
import random { Rng }
import tasks
import server/scenarios {
  checkpoint, close, kill, power_loss, send_sigterm, set_disk_fault, start, wait, write_bytes,
}
import ./draft { Draft, Edit, Removal }
import ./end_to_end/editor {
  add_scene, changed, check, is_refused, lists_in, load, reach, read_story, receive, request, saved,
  scene_names, send, send_ahead, send_edit, send_together, story_now, summaries, undo, undone,
  with_options, with_server,
}
import ./helpers { readme_story, school }
import ./model { Plot, Query }
import ./protocol { Move }
import ./report { Report }

with scenarios

// ## Questions

test "a --max-time of zero is a bad option, however it's written" {
  zero = each("0", "0s", "0ms", "0us", "00h", "0m0s")
  scenarios.run(main, autostart: false, scene: () => {
    refusal = scenarios.run_command("--listen 127.0.0.1:8090 --data story --max-time {zero}")
    expect refusal.exit_code == 2 and refusal.stdout == "" and refusal.stderr.contains("--max-time")
  })
}

test "a shutdown doesn't wait for an idle editor" {
  with_server(() => {
    load(school)
    since = checkpoint()
    send_sigterm()
    expect since.exit_codes() == [0]
    expect checkpoint().at - since.at < 1000
  })
}

// ## Editing while questions are open

// After this, nobody can get past the roof.
const close_the_roof = `{"id":1,"type":"edit","scenes":[{"name":"roof","revision":1}]}`

test "an editor hears when its answers have gone stale, and then gets new ones" {
  with_server(() => {
    load(school)
    expect summaries(send("ann", reach(2, "love"))) == ["2 search 1 reachable"]
    expect send("bo", close_the_roof) == saved(2)
    expect receive("ann") == changed(2)
    expect send("ann", reach(3, "love"))
      .contains(`"revision":2,"stale":false,"verdict":"unreachable"`)
  })
}

test "an editor hears of an edit whose writer's connection was stopped while it was saved" {
  with_server(() => {
    load(school)
    expect summaries(send("ann", reach(2, "love"))) == ["2 search 1 reachable"]
    _ = simulate(replay: "task_panic(Disk.sync_yielding, 1)", () => send("bo", close_the_roof))
    expect read_story("cy").contains(`"id":1,"revision":2`)
    expect receive("ann") == changed(2)
  })
}

test "whatever fails, an editor that's still connected hears of an edit just if it was saved" {
  with_server(() => {
    load(school)
    expect summaries(send("ann", reach(2, "love"))) == ["2 search 1 reachable"]
    _ = simulate(() => send("bo", close_the_roof))
    wait(1m)

    heard = write_bytes("ann", "", 1s)
    if heard.is_closed() { return }
    was_saved = json.parse(read_story("cy")).at("revision").int() == 2
    expect heard.bytes().utf8_lossy() == if was_saved { "{changed(2)}\n" } else { "" }
  })
}

test "a question that follows an edit is about the edited story" {
  with_server(() => {
    load(school)
    replies = send_together("ann", [close_the_roof, reach(2, "love")]).lines()
    expect replies.size == 2 and replies[0] == saved(2)
    expect replies[1].contains(`"revision":2,"stale":false,"verdict":"unreachable"`)
  })
}

test "a question that follows an edit is about it, even if an earlier question began the search" {
  with_server(() => {
    load(school)
    send_ahead("bo", [reach(2, "hall")])
    replies = send_together("ann", [close_the_roof, reach(3, "love")]).lines()
    expect replies.size == 2 and replies[0] == saved(2)
    expect replies[1].contains(
      `"id":3,"revision":2,"stale":false,"verdict":"unreachable","search":1`
    )
  })
}

test "answers that wait for a slow editor are labeled stale once the story is edited" {
  with_server(() => {
    load(school)
    questions = List.filled_by(600, id => reach(id, "love"))
    send_ahead("slow", questions)
    wait(1s)
    expect send("bo", close_the_roof) == saved(2)

    replies = receive("slow").lines()
    notice = replies.find(changed(2)) else panic("no notice")
    expect replies.size == 601 and 0 < notice < 600
    expect replies[..notice].all(
      line => line.contains(`"revision":1,"stale":false,"verdict":"reachable"`)
    )
    expect replies[notice + 1..].all(
      line => line.contains(`"revision":1,"stale":true,"verdict":"reachable"`)
    )
  })
}

test "however an edit races with a question, the answer is true of the revision that it names" {
  delay = Duration.from_ms(each(0, 45, 49, 50, 51, 60))
  with_server(() => {
    load(school)
    (first, _) = simulate(
      only: [],
      () => tasks.all(
        () => send("ann", reach(2, "love")),
        () => {
          wait(delay)
          send("bo", close_the_roof)
        },
      ),
    )

    replies = "{first}\n{receive("ann")}".trim().lines()
    answer = replies.find_where(line => line.contains(`"type":"answer"`)) else panic("no answer")
    if replies[answer].contains(`"revision":2`) {
      expect replies[answer].contains(`"stale":false,"verdict":"unreachable"`)
    } else {
      notice = replies.find(changed(2)) else panic("no notice")
      expect replies[answer].contains(
        `"revision":1,"stale":` + "{notice < answer}" + `,"verdict":"reachable"`
      )
    }
  })
}

// ## Random stories, through edits and the protocol

// Returns the edit that turns `current` into `wanted`, and the story that should then be saved.
fn edit_between(current: Draft, wanted: Draft) -> (Edit, Draft) {
  revision = current.revision + 1
  var changes = Edit {}, after = Draft { revision, variables: [], scenes: [] }
  for variable in wanted.variables.sorted_by(variable => variable.name[..]) {
    seen = current.variables.first_where(other => other.name == variable.name)?.revision else 0
    sent = draft.Variable { ..variable, revision: seen }
    is_changed = not current.variables.has(sent)
    if is_changed { changes.variables.push(sent) }
    after.variables.push(draft.Variable {
      ..sent,
      revision: if is_changed { revision } else { seen },
    })
  }

  for scene in wanted.scenes.sorted_by(scene => scene.name[..]) {
    seen = current.scenes.first_where(other => other.name == scene.name)?.revision else 0
    sent = draft.Scene { ..scene, revision: seen }
    is_changed = not current.scenes.has(sent)
    if is_changed { changes.scenes.push(sent) }
    after.scenes.push(draft.Scene { ..sent, revision: if is_changed { revision } else { seen } })
  }

  changes.remove_variables = current.variables
    .filter(variable => not wanted.variables.any(other => other.name == variable.name))
    .map(variable => Removal { name: variable.name, revision: variable.revision })
  changes.remove_scenes = current.scenes
    .filter(scene => not wanted.scenes.any(other => other.name == scene.name))
    .map(scene => Removal { name: scene.name, revision: scene.revision })
  (changes, after)
}

fn save_plot(plot: Plot, edit current: Draft) {
  (changes, after) = edit_between(current, plot.written())
  fields = json.encode(changes)
  expect send_edit("loader", fields) == saved(after.revision)
  if changes != Edit {} { expect is_refused(send_edit("loader", fields), "conflict") }
  current = after
}

fn check_answer(line: Str, plot: Plot, query: Query, revision: Int) {
  answer = json.parse(line)
  expect answer.at("revision").int() == revision and not answer.at("stale").bool()

  verdict = answer.at("verdict").text()
  if plot.is_invalid(query) {
    expect verdict == "invalid"
  } else if plot.is_reachable(query) {
    expect verdict == "reachable"
    moves = answer.at("playthrough").items().map(move => Move {
      scene: move.at("scene").text(),
      choice: u8(move.at("choice").int()),
      label: move.at("label").text(),
      to: move.at("to").text(),
    })

    choices = moves.map(move => move.choice)
    expect plot.plays_through(query, choices)
    expect moves == plot.moves(choices)
  } else {
    expect verdict == "unreachable"
  }
}

// Two writers ask at once, with the same ids.
fn ask_about(plot: Plot, revision: Int, edit rng: Rng) {
  queries =
    List.filled_by(2, _ => List.filled_by(1 + rng.below(8), _ => plot.random_query(edit rng)))
  replies = tasks.map_index(2, writer => {
    asked = queries[writer]
    lines = List.filled_by(asked.size, id => request(id, "ask", json.encode(asked[id].written())))
    send_together("writer-{writer}-at-{revision}", lines)
  })

  for writer, reply in replies {
    ids = reply.lines().map(line => json.parse(line).at("id").int())
    expect ids.sorted() == List.filled_by(queries[writer].size, id => id)
    for at, line in reply.lines() { check_answer(line, plot, queries[writer][ids[at]], revision) }
  }
}

test "through edits and power failures, every answer and report agrees with the model" (seed: u64) {
  with_options(["--max-states", "1000000"], () => {
    var rng = random.new(seed)
    var plot = model.random_plot(edit rng)
    var current = Draft { revision: 0, variables: [], scenes: [] }
    for _ in 0..4 {
      save_plot(plot, edit current)
      if rng.below(4) == 0 {
        power_loss()
        start([])
        close("loader")
      }

      expect read_story("loader") == `{"type":"story","id":1,` + json.encode(current)[1..]
      ask_about(plot, current.revision, edit rng)
      lists = lists_in(send("loader", check(1)))
      expect lists.unknown == []
      plot.expect_true(lists)
      plot = plot.rewritten(edit rng)
    }
  })
}

// ## Checks

test "a check that follows an edit is about it, even if an earlier one began the search" {
  with_server(() => {
    load(school)
    send_ahead("bo", [check(2)])
    replies = send_together("ann", [close_the_roof, check(3)]).lines()
    expect replies.size == 2 and replies[0] == saved(2)
    expect replies[1].contains(
      `"id":3,"revision":2,"stale":false,"search":1,"dead_scenes":["duel","love"]`
    )
  })
}

test "reports that wait for a slow editor are labeled stale once the story is edited" {
  with_server(() => {
    load(school)
    send_ahead("slow", List.filled_by(600, id => check(id)))
    wait(1s)
    expect send("bo", close_the_roof) == saved(2)

    replies = receive("slow").lines()
    notice = replies.find(changed(2)) else panic("no notice")
    expect replies.size == 601 and 0 < notice < 600
    for at, line in replies {
      labeled = `"revision":1,"stale":` + "{at > notice}" + `,"search":1,"dead_scenes":["duel"]`
      expect at == notice or line.contains(labeled)
    }
  })
}

// ## Undoing

fn tag_hall(connection: Str, seen: Int, tag: Str) -> Text {
  hall = draft.Scene { name: "hall", revision: seen, tags: [tag] }
  send_edit(connection, json.encode(Edit { scenes: [hall] }))
}

// Ann has sent the README's story. The scenario is given that story as it was read back.
fn with_anns_story(scenario: fn(Draft)) {
  with_server(() => {
    expect send_edit("ann", readme_story) == saved(1)
    scenario(story_now())
  })
}

// The story at a later revision, which only these scenes and variables share.
fn stamped(story: Draft, revision: Int, names: [Str]) -> Draft {
  var later = Draft { ..story, revision }
  for edit variable in later.variables {
    if names.has(variable.name) { variable.revision = revision }
  }

  for edit scene in later.scenes {
    if names.has(scene.name) { scene.revision = revision }
  }

  later
}

fn hall_now() -> draft.Scene {
  story_now().scenes.first_where(scene => scene.name == "hall") else panic("there's no hall")
}

test "an undo needs an edit, has no fields, and can't itself be undone" {
  with_server(() => {
    expect is_refused(send("ann", undo), "nothing_to_undo")
    expect is_refused(send("ann", `{"id":2,"type":"undo","revision":1}`), "bad_request", id: 2)
    expect send_edit("ann", readme_story) == saved(1)
    expect send("ann", `{"id":3,"type":"undo"}`)
      == `{"type":"saved","id":3,"revision":2,"undone":1}`
    expect story_now() == Draft { revision: 2, variables: [], scenes: [] }
    expect is_refused(send("ann", undo), "nothing_to_undo")
  })
}

test "a writer tries a change and undoes it, and other editors are told" {
  with_anns_story(first => {
    roof = `{"scenes":[{"name":"roof","revision":1,"tags":["reveals twin"],"choices":[`
      + `{"label":"Duel","when":"ann >= 2","to":"duel"}]}]}`
    expect send_edit("ann", roof) == saved(2)
    expect summaries(send("ann", reach(2, "duel"))) == ["2 search 1 reachable"]
    expect read_story("bo").contains(`"when":"ann >= 2","set":{},"add":{},"to":"duel"`)

    expect send("ann", undo) == undone(3, 2)
    expect receive("bo") == changed(3)
    expect story_now() == stamped(first, 3, ["roof"])
    expect send("ann", check(1))
      .contains(`"revision":3,"stale":false,"search":2,"dead_scenes":["duel"]`)
  })
}

test "one undo takes back all that an edit added, replaced and removed" {
  with_anns_story(first => {
    changes = `{"remove_scenes":[{"name":"duel","revision":1}],`
      + `"scenes":[{"name":"roof","revision":1},{"name":"attic"}],`
      + `"variables":[{"name":"key"},{"name":"ann","revision":1,"max":9}]}`
    expect send_edit("ann", changes) == saved(2)
    expect send("ann", undo) == undone(3, 2)
    expect story_now() == stamped(first, 3, ["duel", "roof", "ann"])
  })
}

test "each undo goes back one more edit of the same scene" {
  with_anns_story(first => {
    for at, tag in ["a", "b", "c"] { expect tag_hall("ann", at + 1, tag) == saved(at + 2) }
    expect send_together("ann", [undo, undo]) == "{undone(5, 4)}\n{undone(6, 3)}"
    expect hall_now().tags == ["a"]

    expect tag_hall("ann", 6, "d") == saved(7)
    expect send("ann", undo) == undone(8, 7)
    expect send("ann", undo) == undone(9, 2)
    expect story_now() == stamped(first, 9, ["hall"])
  })
}

test "a connection remembers its last ten edits" {
  with_anns_story(_ => {
    for i in 1..=11 { expect send("ann", add_scene("x{i}")) == saved(i + 1) }
    for i in 0..10 { expect send("ann", undo) == undone(13 + i, 12 - i) }
    expect is_refused(send("ann", undo), "nothing_to_undo")
    expect scene_names("ann") == ["duel", "hall", "roof", "start", "x1"]
  })
}

test "an edit that changed nothing can be undone, and one that was refused doesn't count" {
  with_anns_story(first => {
    expect send("ann", `{"id":2,"type":"edit"}`) == `{"type":"saved","id":2,"revision":2}`
    removal = `{"remove_scenes":[{"name":"duel","revision":1}]}`
    expect is_refused(send_edit("ann", removal), "invalid_story")
    expect send("ann", undo) == undone(3, 2)
    expect story_now() == stamped(first, 3, [])
  })
}

test "an undo takes back only its own connection's edit, and outlasts the server" {
  with_anns_story(first => {
    expect tag_hall("ann", 1, "a") == saved(2)
    expect send("bo", add_scene("attic")) == saved(3)
    expect is_refused(send("cy", undo), "nothing_to_undo")
    expect send("ann", undo) == "{changed(3)}\n{undone(4, 2)}"

    var expected = stamped(first, 4, ["hall"])
    expected.scenes.insert(0, draft.Scene { name: "attic", revision: 3 })
    expect story_now() == expected

    kill()
    start([])
    close("ann")
    expect story_now() == expected
    expect is_refused(send("ann", undo), "nothing_to_undo")
  })
}

test "a connection forgets its edits when it closes" {
  with_anns_story(first => {
    close("ann")
    expect is_refused(send("ann", undo), "nothing_to_undo")
    expect story_now() == first
  })
}

test "an answer that came before an undo goes stale" {
  with_anns_story(_ => {
    expect send("bo", reach(2, "hall")).contains(`"revision":1,"stale":false,"verdict":"reachable"`)
    expect send("ann", undo) == undone(2, 1)
    expect receive("bo") == changed(2)
    expect summaries(send("bo", reach(3, "hall")))
      == ["3 search 2 invalid there is no scene 'hall'"]
  })
}

test "undos go back as far as another writer's change, and no further" {
  with_anns_story(_ => {
    expect tag_hall("ann", 1, "a") == saved(2)
    expect tag_hall("bo", 2, "b") == saved(3)
    expect tag_hall("ann", 3, "c") == "{changed(3)}\n{saved(4)}"
    expect send("ann", undo) == undone(5, 4)
    for _ in 0..2 { expect is_refused(send("ann", undo), "conflict") }
    expect hall_now() == draft.Scene { name: "hall", revision: 5, tags: ["b"] }
  })
}

test "an undo is still a conflict after another writer has undone their own change" {
  with_anns_story(_ => {
    expect tag_hall("ann", 1, "a") == saved(2)
    expect tag_hall("bo", 2, "b") == saved(3)
    expect send("bo", undo) == undone(4, 3)
    _ = receive("ann")
    expect is_refused(send("ann", undo), "conflict")
  })
}

test "an undo brings back what its edit removed, though that name has come and gone since" {
  with_anns_story(_ => {
    expect send_edit("ann", `{"scenes":[{"name":"attic","tags":["ann's"]}]}`) == saved(2)
    expect send_edit("ann", `{"remove_scenes":[{"name":"attic","revision":2}]}`) == saved(3)
    expect send("bo", add_scene("attic")) == saved(4)
    expect send_edit("bo", `{"remove_scenes":[{"name":"attic","revision":4}]}`) == saved(5)
    _ = receive("ann")
    expect send("ann", undo) == undone(6, 3)
    expect story_now().scenes[0] == draft.Scene { name: "attic", revision: 6, tags: ["ann's"] }
  })
}

test "a writer who hadn't seen an undo can't overwrite it" {
  with_anns_story(_ => {
    expect tag_hall("ann", 1, "a") == saved(2)
    expect send("ann", undo) == undone(3, 2)
    expect is_refused(tag_hall("bo", each(1, 2), "b"), "conflict")
  })
}

test "an undo that's refused changes nothing, and can be made once the way is clear" {
  (obstacle, code) = each(
    (`{"scenes":[{"name":"stairs","choices":[{"to":"attic"}]}]}`, "invalid_story"),
    (`{"scenes":[{"name":"duel"}]}`, "conflict"),
  )

  with_anns_story(first => {
    changes = `{"remove_scenes":[{"name":"duel","revision":1}],`
      + `"scenes":[{"name":"roof","revision":1},{"name":"attic"}],"variables":[{"name":"key"}]}`
    expect send_edit("ann", changes) == saved(2)
    expect send_edit("bo", obstacle) == saved(3)
    expect receive("ann") == changed(3)

    before = story_now()
    expect is_refused(send("ann", undo), code)
    expect story_now() == before

    expect send("bo", undo) == undone(4, 3)
    expect send("ann", undo) == "{changed(4)}\n{undone(5, 2)}"
    expect story_now() == stamped(first, 5, ["duel", "roof"])
  })
}

test "an edit that can't be saved isn't remembered, and an undo that can't be is still next" {
  with_anns_story(first => {
    expect tag_hall("ann", 1, "a") == saved(2)
    set_disk_fault(:full)
    expect is_refused(tag_hall("ann", 2, "b"), "not_saved")
    expect is_refused(send("ann", undo), "not_saved")
    set_disk_fault(:ok)
    expect send("ann", undo) == undone(3, 2)
    expect story_now() == stamped(first, 3, ["hall"])
  })
}

test "an undo whose sync fails isn't said to be saved, or to be unsaved" {
  with_anns_story(_ => {
    set_disk_fault(:error)
    expect is_refused(send("ann", undo), "maybe_saved")
  })
}

test "whatever fails, a confirmed undo is kept, and no undo is half made" {
  with_anns_story(first => {
    changes =
      `{"scenes":[{"name":"roof","revision":1},{"name":"attic"}],"variables":[{"name":"key"}]}`
    expect send_edit("ann", changes) == saved(2)
    edited = story_now()
    reply = simulate(() => send("ann", undo))
    power_loss()
    start([])

    after = story_now()
    restored = stamped(first, 3, ["roof"])
    if reply == undone(3, 2) {
      expect after == restored
    } else if is_refused(reply, "not_saved") {
      expect after == edited
    } else {
      expect after == edited or after == restored
    }
  })
}

test "of an undo and an edit of the same scene at once, only one succeeds" {
  with_anns_story(_ => {
    expect tag_hall("ann", 1, "a") == saved(2)
    expect scene_names("bo").size == 4
    (anns, bos) =
      simulate(only: [], () => tasks.all(() => send("ann", undo), () => tag_hall("bo", 2, "b")))
    if anns == undone(3, 2) {
      expect bos.contains(`"code":"conflict"`) and hall_now().tags == ["mentions twin"]
    } else {
      expect anns.contains(`"code":"conflict"`) and bos == saved(3) and hall_now().tags == ["b"]
    }
  })
}

test "writers who edit and undo at once each take back their own edits" {
  with_anns_story(first => {
    replies = simulate(only: [], () => tasks.map_index(3, i => {
      send_together("writer-{i}", [add_scene("s{i}"), add_scene("t{i}"), undo, undo])
    }))

    for i, reply in replies {
      heard = "{reply}\n{receive("writer-{i}")}"
      own = heard.lines().filter(line => line.contains(`"saved"`))
      made = own.map(line => json.parse(line).at("revision").int())
      expect own
        == [saved(made[0]), saved(made[1]), undone(made[2], made[1]), undone(made[3], made[0])]
      expect made[3] == 13 or heard.contains(changed(13))
    }

    expect story_now() == stamped(first, 13, [])
  })
}

// ## Edits that are sent after a question or a check

const short_story = `{"scenes":[{"name":"start","choices":[{"to":"end"}]},{"name":"end"}]}`
const cut_off_the_end = `{"id":1,"type":"edit","scenes":[{"name":"start","revision":1}]}`

test "an edit, a question, a check and an undo that are sent together try out the edit" {
  with_server(() => {
    load(short_story)
    lines = [cut_off_the_end, reach(2, "end"), check(3), undo, check(4)]
    replies = send_together("ann", lines).lines()
    expect replies.size == 5 and replies[0] == saved(2)
    undone_at = replies.find(undone(3, 2)) else panic("the undo wasn't saved")

    (answer, first, second) = (position_of(2, replies), position_of(3, replies), replies[4])
    expect replies[answer].contains(
      `"revision":2,"stale":` + "{answer > undone_at}" + `,"verdict":"unreachable"`
    )
    expect replies[first].contains(`"revision":2,"stale":` + "{first > undone_at}")
    expect lists_in(replies[first]) == Report { dead_scenes: ["end"] }
    expect second.contains(`"id":4,"revision":3,"stale":false`) and lists_in(second) == Report {}
  })
}

fn position_of(id: Int, replies: [Str]) -> Size {
  replies.find_where(line => line.contains(`"id":` + "{id},")) else panic("there's no reply")
}

test "questions share a search unless their own connection's edit comes between them" {
  with_server(() => {
    load(short_story)
    lines = [reach(2, "end"), reach(3, "end"), cut_off_the_end, reach(4, "end"), reach(5, "end")]
    replies = send_together("ann", lines).lines().filter(line => line != saved(2))
    expect summaries(replies.join("\n")) == [
      "2 search 1 reachable",
      "3 search 1 reachable",
      "4 search 2 unreachable",
      "5 search 2 unreachable",
    ]
  })
}

test "an undo that's waiting for a check is made even if its editor leaves, or the server stops" {
  is_shutdown = each(false, true)
  with_server(() => {
    load(short_story)
    expect send("ann", cut_off_the_end) == saved(2)
    send_ahead("ann", [check(2), undo])
    if is_shutdown {
      send_sigterm()
      start([])
    } else {
      close("ann")
      wait(1s)
    }

    expect send("bo", reach(3, "end")).contains(`"revision":3,"stale":false,"verdict":"reachable"`)
  })
}

type Action = ask | check | add | undo

// One writer's requests, whose ids are their positions. Each edit adds a scene that nothing leads
// to, and each question is about the last one that was added, even if that's been undone.
fn requests_for(writer: Int, actions: [Action]) -> Text {
  var lines = List<Text>(), latest = "nowhere"
  for id, action in actions {
    if action is :add { latest = "{writer}: {id}" }
    lines.push(match action {
      :ask => reach(id, latest)
      :check => check(id)
      :add => request(id, "edit", `{"scenes":[{"name":"` + latest + `"}]}`)
      :undo => `{"id":` + "{id}" + `,"type":"undo"}`
    })
  }

  lines.join("\n")
}

// Each reply is about the writer's scenes as they would be if every request had waited for the
// reply to the one before.
fn expect_in_order(writer: Int, actions: [Action], heard: [Str]) {
  expect heard.count(line => not line.contains(`"changed"`)) == actions.size
  var scenes = List<Text>(), latest = "nowhere", newest_seen = 1, last_saved = 1
  for id, action in actions {
    line = heard[position_of(id, heard)]
    if action is :undo and scenes.is_empty() {
      expect line.contains(`"nothing_to_undo"`)
      continue
    }

    revision = json.parse(line).at("revision").int()
    match action {
      :ask => expect line.contains(if scenes.has(latest) { `"unreachable"` } else { `"invalid"` })
      :check =>
        expect lists_in(line).dead_scenes.filter(name => name.starts_with("{writer}:")) == scenes
      :add => {
        latest = "{writer}: {id}"
        scenes.push(latest)
      }
      :undo => _ = scenes.pop()
    }

    if action is :add | :undo {
      expect line.starts_with(`{"type":"saved"`) and revision > newest_seen
      last_saved = revision
    }

    expect revision >= last_saved
    newest_seen = max(newest_seen, revision)
  }
}

test "whatever writers send at once, a reply has just the edits that its own sent first" (
  seed: u64,
) {
  with_server(() => {
    var rng = random.new(seed)
    load(short_story)
    plans = List.filled_by(1 + rng.below(3), _ => {
      List.filled_by(1 + rng.below(10), _ => Action.all[rng.below(Action.all.size)])
    })

    delays = plans.map(_ => Duration.from_ms(rng.below(2) * rng.below(120)))
    heard = tasks.map_index(plans.size, writer => {
      wait(delays[writer])
      first = send("writer-{writer}", requests_for(writer, plans[writer]))
      wait(2s)
      "{first}\n{receive("writer-{writer}")}"
    })

    for writer, actions in plans {
      expect_in_order(writer, actions, heard[writer].trim().lines())
    }
  })
}
