// Several writers send random requests at once, without waiting for the replies.
import json
import random
import tasks
import server/scenarios { wait }
import ../helpers { short_story }
import ./editor {
  check, lists_in, load, position_of, reach, receive, request, send, undo, with_server,
}

with scenarios

type Action = ask | check | add | undo

// One writer's requests, whose ids are their positions. Each edit adds a scene that nothing leads
// to, and each question is about the last one that was added, even if that's been undone.
fn requests_for(writer: Int, actions: [Action]) -> Text {
  var lines = List<Text>(), latest = "nowhere"
  for id, action in actions {
    if action is :add { latest = "{writer}: {id}" }
    lines.push(match action {
      :ask => reach(id, latest)
      :check => check(id)
      :add => request(id, "edit", `{"scenes":[{"name":"` + latest + `"}]}`)
      :undo => `{"id":` + "{id}" + `,"type":"undo"}`
    })
  }

  lines.join("\n")
}

// Each reply is about the writer's scenes as they would be if every request had waited for the
// reply to the one before.
fn expect_in_order(writer: Int, actions: [Action], heard: [Str]) {
  expect heard.count(line => not line.contains(`"changed"`)) == actions.size
  var scenes = List<Text>(), latest = "nowhere", newest_seen = 1, last_saved = 1
  for id, action in actions {
    line = heard[position_of(id, heard)]
    if action is :undo and scenes.is_empty() {
      expect line.contains(`"nothing_to_undo"`)
      continue
    }

    revision = json.parse(line).at("revision").int()
    match action {
      :ask => expect line.contains(if scenes.has(latest) { `"unreachable"` } else { `"invalid"` })
      :check =>
        expect lists_in(line).dead_scenes.filter(name => name.starts_with("{writer}:")) == scenes
      :add => {
        latest = "{writer}: {id}"
        scenes.push(latest)
      }
      :undo => _ = scenes.pop()
    }

    if action is :add | :undo {
      expect line.starts_with(`{"type":"saved"`) and revision > newest_seen
      last_saved = revision
    }

    expect revision >= last_saved
    newest_seen = max(newest_seen, revision)
  }
}

test "whatever writers send at once, a reply has just the edits that its own sent first" (
  seed: u64,
) {
  with_server(() => {
    var rng = random.new(seed)
    load(short_story)
    plans = List.filled_by(1 + rng.below(3), _ => {
      List.filled_by(1 + rng.below(10), _ => Action.all[rng.below(Action.all.size)])
    })

    delays = plans.map(_ => Duration.from_ms(rng.below(2) * rng.below(120)))
    heard = tasks.map_index(plans.size, writer => {
      wait(delays[writer])
      first = send("writer-{writer}", requests_for(writer, plans[writer]))
      wait(2s)
      "{first}\n{receive("writer-{writer}")}"
    })

    for writer, actions in plans {
      expect_in_order(writer, actions, heard[writer].trim().lines())
    }
  })
}
