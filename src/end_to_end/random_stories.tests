// Compares the server with the plain model, as random stories are edited, asked about and checked.
import json
import random { Rng }
import tasks
import server/scenarios { close, power_loss, start }
import ../draft { Draft, Edit, Removal }
import ../model { Plot, Query }
import ../protocol { Move }
import ./editor {
  check, is_refused, lists_in, read_story, request, saved, send, send_edit, send_together,
  with_options,
}

with scenarios

// Returns the edit that turns `current` into `wanted`, and the story that should then be saved.
fn edit_between(current: Draft, wanted: Draft) -> (Edit, Draft) {
  revision = current.revision + 1
  var changes = Edit {}, after = Draft { revision, variables: [], scenes: [] }
  for variable in wanted.variables.sorted_by(variable => variable.name[..]) {
    seen = current.variables.first_where(other => other.name == variable.name)?.revision else 0
    sent = draft.Variable { ..variable, revision: seen }
    is_changed = not current.variables.has(sent)
    if is_changed { changes.variables.push(sent) }
    after.variables.push(draft.Variable {
      ..sent,
      revision: if is_changed { revision } else { seen },
    })
  }

  for scene in wanted.scenes.sorted_by(scene => scene.name[..]) {
    seen = current.scenes.first_where(other => other.name == scene.name)?.revision else 0
    sent = draft.Scene { ..scene, revision: seen }
    is_changed = not current.scenes.has(sent)
    if is_changed { changes.scenes.push(sent) }
    after.scenes.push(draft.Scene { ..sent, revision: if is_changed { revision } else { seen } })
  }

  changes.remove_variables = current.variables
    .filter(variable => not wanted.variables.any(other => other.name == variable.name))
    .map(variable => Removal { name: variable.name, revision: variable.revision })
  changes.remove_scenes = current.scenes
    .filter(scene => not wanted.scenes.any(other => other.name == scene.name))
    .map(scene => Removal { name: scene.name, revision: scene.revision })
  (changes, after)
}

fn save_plot(plot: Plot, edit current: Draft) {
  (changes, after) = edit_between(current, plot.written())
  fields = json.encode(changes)
  expect send_edit("loader", fields) == saved(after.revision)
  if changes != Edit {} { expect is_refused(send_edit("loader", fields), "conflict") }
  current = after
}

fn check_answer(line: Str, plot: Plot, query: Query, revision: Int) {
  answer = json.parse(line)
  expect answer.at("revision").int() == revision and not answer.at("stale").bool()

  verdict = answer.at("verdict").text()
  if plot.is_invalid(query) {
    expect verdict == "invalid"
  } else if plot.is_reachable(query) {
    expect verdict == "reachable"
    moves = answer.at("playthrough").items().map(move => Move {
      scene: move.at("scene").text(),
      choice: u8(move.at("choice").int()),
      label: move.at("label").text(),
      to: move.at("to").text(),
    })

    choices = moves.map(move => move.choice)
    expect plot.plays_through(query, choices)
    expect moves == plot.moves(choices)
  } else {
    expect verdict == "unreachable"
  }
}

// Two writers ask at once, with the same ids.
fn ask_about(plot: Plot, revision: Int, edit rng: Rng) {
  queries =
    List.filled_by(2, _ => List.filled_by(1 + rng.below(8), _ => plot.random_query(edit rng)))
  replies = tasks.map_index(2, writer => {
    asked = queries[writer]
    lines = List.filled_by(asked.size, id => request(id, "ask", json.encode(asked[id].written())))
    send_together("writer-{writer}-at-{revision}", lines)
  })

  for writer, reply in replies {
    ids = reply.lines().map(line => json.parse(line).at("id").int())
    expect ids.sorted() == List.filled_by(queries[writer].size, id => id)
    for at, line in reply.lines() { check_answer(line, plot, queries[writer][ids[at]], revision) }
  }
}

test "through edits and power failures, every answer and report agrees with the model" (seed: u64) {
  with_options(["--max-states", "1000000"], () => {
    var rng = random.new(seed)
    var plot = model.random_plot(edit rng)
    var current = Draft { revision: 0, variables: [], scenes: [] }
    for _ in 0..4 {
      save_plot(plot, edit current)
      if rng.below(4) == 0 {
        power_loss()
        start([])
        close("loader")
      }

      expect read_story("loader") == `{"type":"story","id":1,` + json.encode(current)[1..]
      ask_about(plot, current.revision, edit rng)
      lists = lists_in(send("loader", check(1)))
      expect lists.unknown == []
      plot.expect_true(lists)
      plot = plot.rewritten(edit rng)
    }
  })
}
