import json

fn State.send(edit self, changes: Str) -> Int { @apply(json.decode_strict<Edit>(changes)) }

test "writers can change different scenes without seeing each other's edits" {
  var state = State {}
  expect state.send(`{"scenes":[{"name":"a"},{"name":"b"}]}`) == 1
  expect state.send(`{"scenes":[{"name":"a","revision":1}]}`) == 2
  expect state.send(`{"scenes":[{"name":"b","revision":1}]}`) == 3
  expect state.draft().scenes.map(scene => scene.revision) == [2, 3]
}

test "a scene can't be replaced or removed by a writer who hasn't seen its latest change" {
  var state = State {}
  _ = state.send(`{"scenes":[{"name":"a"}]}`)
  _ = state.send(`{"scenes":[{"name":"a","revision":1}]}`)
  changes = each(
    `{"scenes":[{"name":"a"}]}`,
    `{"scenes":[{"name":"a","revision":1}]}`,
    `{"remove_scenes":[{"name":"a","revision":1}]}`,
  )
  expect state.send(changes) fails Refusal {
    code: :conflict,
    message: "scene 'a' is at revision 2",
  }
}

test "a removed scene isn't brought back by a writer who didn't know" {
  var state = State {}
  _ = state.send(`{"scenes":[{"name":"a"}]}`)
  _ = state.send(`{"remove_scenes":[{"name":"a","revision":1}]}`)
  expect state.draft().scenes.is_empty()
  expect state.send(`{"scenes":[{"name":"a","revision":1}]}`) fails Refusal { code: :conflict, .. }
}

test "a scene can't be in one edit twice" {
  var state = State {}
  expect state.send(`{"scenes":[{"name":"a"},{"name":"a"}]}`) fails Refusal {
    code: :bad_request,
    ..,
  }
}
