// These tests run the real main on a simulated network, disk and clock.
import json
import random { Rng }
import tasks
import server/scenarios { checkpoint, close, power_loss, send_sigterm, start, wait, write_bytes }
import ./draft { Draft, Edit, Removal }
import ./end_to_end/editor {
  changed, check, is_refused, lists_in, load, reach, read_story, receive, request, saved, send,
  send_ahead, send_edit, send_together, summaries, undo, undone, with_options, with_server,
}
import ./helpers { school }
import ./model { Plot, Query }
import ./protocol { Move }
import ./report { Report }

with scenarios

// ## Questions

test "a --max-time of zero is a bad option, however it's written" {
  zero = each("0", "0s", "0ms", "0us", "00h", "0m0s")
  scenarios.run(main, autostart: false, scene: () => {
    refusal = scenarios.run_command("--listen 127.0.0.1:8090 --data story --max-time {zero}")
    expect refusal.exit_code == 2 and refusal.stdout == "" and refusal.stderr.contains("--max-time")
  })
}

test "a shutdown doesn't wait for an idle editor" {
  with_server(() => {
    load(school)
    since = checkpoint()
    send_sigterm()
    expect since.exit_codes() == [0]
    expect checkpoint().at - since.at < 1000
  })
}

// ## Editing while questions are open

// After this, nobody can get past the roof.
const close_the_roof = `{"id":1,"type":"edit","scenes":[{"name":"roof","revision":1}]}`

test "an editor hears when its answers have gone stale, and then gets new ones" {
  with_server(() => {
    load(school)
    expect summaries(send("ann", reach(2, "love"))) == ["2 search 1 reachable"]
    expect send("bo", close_the_roof) == saved(2)
    expect receive("ann") == changed(2)
    expect send("ann", reach(3, "love"))
      .contains(`"revision":2,"stale":false,"verdict":"unreachable"`)
  })
}

test "an editor hears of an edit whose writer's connection was stopped while it was saved" {
  with_server(() => {
    load(school)
    expect summaries(send("ann", reach(2, "love"))) == ["2 search 1 reachable"]
    _ = simulate(replay: "task_panic(Disk.sync_yielding, 1)", () => send("bo", close_the_roof))
    expect read_story("cy").contains(`"id":1,"revision":2`)
    expect receive("ann") == changed(2)
  })
}

test "whatever fails, an editor that's still connected hears of an edit just if it was saved" {
  with_server(() => {
    load(school)
    expect summaries(send("ann", reach(2, "love"))) == ["2 search 1 reachable"]
    _ = simulate(() => send("bo", close_the_roof))
    wait(1m)

    heard = write_bytes("ann", "", 1s)
    if heard.is_closed() { return }
    was_saved = json.parse(read_story("cy")).at("revision").int() == 2
    expect heard.bytes().utf8_lossy() == if was_saved { "{changed(2)}\n" } else { "" }
  })
}

test "a question that follows an edit is about the edited story" {
  with_server(() => {
    load(school)
    replies = send_together("ann", [close_the_roof, reach(2, "love")]).lines()
    expect replies.size == 2 and replies[0] == saved(2)
    expect replies[1].contains(`"revision":2,"stale":false,"verdict":"unreachable"`)
  })
}

test "a question that follows an edit is about it, even if an earlier question began the search" {
  with_server(() => {
    load(school)
    send_ahead("bo", [reach(2, "hall")])
    replies = send_together("ann", [close_the_roof, reach(3, "love")]).lines()
    expect replies.size == 2 and replies[0] == saved(2)
    expect replies[1].contains(
      `"id":3,"revision":2,"stale":false,"verdict":"unreachable","search":1`
    )
  })
}

test "answers that wait for a slow editor are labeled stale once the story is edited" {
  with_server(() => {
    load(school)
    questions = List.filled_by(600, id => reach(id, "love"))
    send_ahead("slow", questions)
    wait(1s)
    expect send("bo", close_the_roof) == saved(2)

    replies = receive("slow").lines()
    notice = replies.find(changed(2)) else panic("no notice")
    expect replies.size == 601 and 0 < notice < 600
    expect replies[..notice].all(
      line => line.contains(`"revision":1,"stale":false,"verdict":"reachable"`)
    )
    expect replies[notice + 1..].all(
      line => line.contains(`"revision":1,"stale":true,"verdict":"reachable"`)
    )
  })
}

test "however an edit races with a question, the answer is true of the revision that it names" {
  delay = Duration.from_ms(each(0, 45, 49, 50, 51, 60))
  with_server(() => {
    load(school)
    (first, _) = simulate(
      only: [],
      () => tasks.all(
        () => send("ann", reach(2, "love")),
        () => {
          wait(delay)
          send("bo", close_the_roof)
        },
      ),
    )

    replies = "{first}\n{receive("ann")}".trim().lines()
    answer = replies.find_where(line => line.contains(`"type":"answer"`)) else panic("no answer")
    if replies[answer].contains(`"revision":2`) {
      expect replies[answer].contains(`"stale":false,"verdict":"unreachable"`)
    } else {
      notice = replies.find(changed(2)) else panic("no notice")
      expect replies[answer].contains(
        `"revision":1,"stale":` + "{notice < answer}" + `,"verdict":"reachable"`
      )
    }
  })
}

// ## Random stories, through edits and the protocol

// Returns the edit that turns `current` into `wanted`, and the story that should then be saved.
fn edit_between(current: Draft, wanted: Draft) -> (Edit, Draft) {
  revision = current.revision + 1
  var changes = Edit {}, after = Draft { revision, variables: [], scenes: [] }
  for variable in wanted.variables.sorted_by(variable => variable.name[..]) {
    seen = current.variables.first_where(other => other.name == variable.name)?.revision else 0
    sent = draft.Variable { ..variable, revision: seen }
    is_changed = not current.variables.has(sent)
    if is_changed { changes.variables.push(sent) }
    after.variables.push(draft.Variable {
      ..sent,
      revision: if is_changed { revision } else { seen },
    })
  }

  for scene in wanted.scenes.sorted_by(scene => scene.name[..]) {
    seen = current.scenes.first_where(other => other.name == scene.name)?.revision else 0
    sent = draft.Scene { ..scene, revision: seen }
    is_changed = not current.scenes.has(sent)
    if is_changed { changes.scenes.push(sent) }
    after.scenes.push(draft.Scene { ..sent, revision: if is_changed { revision } else { seen } })
  }

  changes.remove_variables = current.variables
    .filter(variable => not wanted.variables.any(other => other.name == variable.name))
    .map(variable => Removal { name: variable.name, revision: variable.revision })
  changes.remove_scenes = current.scenes
    .filter(scene => not wanted.scenes.any(other => other.name == scene.name))
    .map(scene => Removal { name: scene.name, revision: scene.revision })
  (changes, after)
}

fn save_plot(plot: Plot, edit current: Draft) {
  (changes, after) = edit_between(current, plot.written())
  fields = json.encode(changes)
  expect send_edit("loader", fields) == saved(after.revision)
  if changes != Edit {} { expect is_refused(send_edit("loader", fields), "conflict") }
  current = after
}

fn check_answer(line: Str, plot: Plot, query: Query, revision: Int) {
  answer = json.parse(line)
  expect answer.at("revision").int() == revision and not answer.at("stale").bool()

  verdict = answer.at("verdict").text()
  if plot.is_invalid(query) {
    expect verdict == "invalid"
  } else if plot.is_reachable(query) {
    expect verdict == "reachable"
    moves = answer.at("playthrough").items().map(move => Move {
      scene: move.at("scene").text(),
      choice: u8(move.at("choice").int()),
      label: move.at("label").text(),
      to: move.at("to").text(),
    })

    choices = moves.map(move => move.choice)
    expect plot.plays_through(query, choices)
    expect moves == plot.moves(choices)
  } else {
    expect verdict == "unreachable"
  }
}

// Two writers ask at once, with the same ids.
fn ask_about(plot: Plot, revision: Int, edit rng: Rng) {
  queries =
    List.filled_by(2, _ => List.filled_by(1 + rng.below(8), _ => plot.random_query(edit rng)))
  replies = tasks.map_index(2, writer => {
    asked = queries[writer]
    lines = List.filled_by(asked.size, id => request(id, "ask", json.encode(asked[id].written())))
    send_together("writer-{writer}-at-{revision}", lines)
  })

  for writer, reply in replies {
    ids = reply.lines().map(line => json.parse(line).at("id").int())
    expect ids.sorted() == List.filled_by(queries[writer].size, id => id)
    for at, line in reply.lines() { check_answer(line, plot, queries[writer][ids[at]], revision) }
  }
}

test "through edits and power failures, every answer and report agrees with the model" (seed: u64) {
  with_options(["--max-states", "1000000"], () => {
    var rng = random.new(seed)
    var plot = model.random_plot(edit rng)
    var current = Draft { revision: 0, variables: [], scenes: [] }
    for _ in 0..4 {
      save_plot(plot, edit current)
      if rng.below(4) == 0 {
        power_loss()
        start([])
        close("loader")
      }

      expect read_story("loader") == `{"type":"story","id":1,` + json.encode(current)[1..]
      ask_about(plot, current.revision, edit rng)
      lists = lists_in(send("loader", check(1)))
      expect lists.unknown == []
      plot.expect_true(lists)
      plot = plot.rewritten(edit rng)
    }
  })
}

// ## Checks

test "a check that follows an edit is about it, even if an earlier one began the search" {
  with_server(() => {
    load(school)
    send_ahead("bo", [check(2)])
    replies = send_together("ann", [close_the_roof, check(3)]).lines()
    expect replies.size == 2 and replies[0] == saved(2)
    expect replies[1].contains(
      `"id":3,"revision":2,"stale":false,"search":1,"dead_scenes":["duel","love"]`
    )
  })
}

test "reports that wait for a slow editor are labeled stale once the story is edited" {
  with_server(() => {
    load(school)
    send_ahead("slow", List.filled_by(600, id => check(id)))
    wait(1s)
    expect send("bo", close_the_roof) == saved(2)

    replies = receive("slow").lines()
    notice = replies.find(changed(2)) else panic("no notice")
    expect replies.size == 601 and 0 < notice < 600
    for at, line in replies {
      labeled = `"revision":1,"stale":` + "{at > notice}" + `,"search":1,"dead_scenes":["duel"]`
      expect at == notice or line.contains(labeled)
    }
  })
}

// ## Edits that are sent after a question or a check

const short_story = `{"scenes":[{"name":"start","choices":[{"to":"end"}]},{"name":"end"}]}`
const cut_off_the_end = `{"id":1,"type":"edit","scenes":[{"name":"start","revision":1}]}`

test "an edit, a question, a check and an undo that are sent together try out the edit" {
  with_server(() => {
    load(short_story)
    lines = [cut_off_the_end, reach(2, "end"), check(3), undo, check(4)]
    replies = send_together("ann", lines).lines()
    expect replies.size == 5 and replies[0] == saved(2)
    undone_at = replies.find(undone(3, 2)) else panic("the undo wasn't saved")

    (answer, first, second) = (position_of(2, replies), position_of(3, replies), replies[4])
    expect replies[answer].contains(
      `"revision":2,"stale":` + "{answer > undone_at}" + `,"verdict":"unreachable"`
    )
    expect replies[first].contains(`"revision":2,"stale":` + "{first > undone_at}")
    expect lists_in(replies[first]) == Report { dead_scenes: ["end"] }
    expect second.contains(`"id":4,"revision":3,"stale":false`) and lists_in(second) == Report {}
  })
}

fn position_of(id: Int, replies: [Str]) -> Size {
  replies.find_where(line => line.contains(`"id":` + "{id},")) else panic("there's no reply")
}

test "questions share a search unless their own connection's edit comes between them" {
  with_server(() => {
    load(short_story)
    lines = [reach(2, "end"), reach(3, "end"), cut_off_the_end, reach(4, "end"), reach(5, "end")]
    replies = send_together("ann", lines).lines().filter(line => line != saved(2))
    expect summaries(replies.join("\n")) == [
      "2 search 1 reachable",
      "3 search 1 reachable",
      "4 search 2 unreachable",
      "5 search 2 unreachable",
    ]
  })
}

test "an undo that's waiting for a check is made even if its editor leaves, or the server stops" {
  is_shutdown = each(false, true)
  with_server(() => {
    load(short_story)
    expect send("ann", cut_off_the_end) == saved(2)
    send_ahead("ann", [check(2), undo])
    if is_shutdown {
      send_sigterm()
      start([])
    } else {
      close("ann")
      wait(1s)
    }

    expect send("bo", reach(3, "end")).contains(`"revision":3,"stale":false,"verdict":"reachable"`)
  })
}

type Action = ask | check | add | undo

// One writer's requests, whose ids are their positions. Each edit adds a scene that nothing leads
// to, and each question is about the last one that was added, even if that's been undone.
fn requests_for(writer: Int, actions: [Action]) -> Text {
  var lines = List<Text>(), latest = "nowhere"
  for id, action in actions {
    if action is :add { latest = "{writer}: {id}" }
    lines.push(match action {
      :ask => reach(id, latest)
      :check => check(id)
      :add => request(id, "edit", `{"scenes":[{"name":"` + latest + `"}]}`)
      :undo => `{"id":` + "{id}" + `,"type":"undo"}`
    })
  }

  lines.join("\n")
}

// Each reply is about the writer's scenes as they would be if every request had waited for the
// reply to the one before.
fn expect_in_order(writer: Int, actions: [Action], heard: [Str]) {
  expect heard.count(line => not line.contains(`"changed"`)) == actions.size
  var scenes = List<Text>(), latest = "nowhere", newest_seen = 1, last_saved = 1
  for id, action in actions {
    line = heard[position_of(id, heard)]
    if action is :undo and scenes.is_empty() {
      expect line.contains(`"nothing_to_undo"`)
      continue
    }

    revision = json.parse(line).at("revision").int()
    match action {
      :ask => expect line.contains(if scenes.has(latest) { `"unreachable"` } else { `"invalid"` })
      :check =>
        expect lists_in(line).dead_scenes.filter(name => name.starts_with("{writer}:")) == scenes
      :add => {
        latest = "{writer}: {id}"
        scenes.push(latest)
      }
      :undo => _ = scenes.pop()
    }

    if action is :add | :undo {
      expect line.starts_with(`{"type":"saved"`) and revision > newest_seen
      last_saved = revision
    }

    expect revision >= last_saved
    newest_seen = max(newest_seen, revision)
  }
}

test "whatever writers send at once, a reply has just the edits that its own sent first" (
  seed: u64,
) {
  with_server(() => {
    var rng = random.new(seed)
    load(short_story)
    plans = List.filled_by(1 + rng.below(3), _ => {
      List.filled_by(1 + rng.below(10), _ => Action.all[rng.below(Action.all.size)])
    })

    delays = plans.map(_ => Duration.from_ms(rng.below(2) * rng.below(120)))
    heard = tasks.map_index(plans.size, writer => {
      wait(delays[writer])
      first = send("writer-{writer}", requests_for(writer, plans[writer]))
      wait(2s)
      "{first}\n{receive("writer-{writer}")}"
    })

    for writer, actions in plans {
      expect_in_order(writer, actions, heard[writer].trim().lines())
    }
  })
}
