import json

pub fn empty() -> State { State {} }

fn State.send(edit self, changes: Str) -> Int { @apply(json.decode_strict<Edit>(changes)) }

test "writers can change different scenes without seeing each other's edits" {
  var state = State {}
  expect state.send(`{"scenes":[{"name":"start"},{"name":"tower"}]}`) == 1
  expect state.send(`{"scenes":[{"name":"start","revision":1}]}`) == 2
  expect state.send(`{"scenes":[{"name":"tower","revision":1}]}`) == 3
  expect state.draft().scenes.map(scene => scene.revision) == [2, 3]
}

test "a scene can't be replaced or removed by a writer who hasn't seen its latest change" {
  var state = State {}
  _ = state.send(`{"scenes":[{"name":"start"}]}`)
  _ = state.send(`{"scenes":[{"name":"start","revision":1}]}`)
  changes = each(
    `{"scenes":[{"name":"start"}]}`,
    `{"scenes":[{"name":"start","revision":1}]}`,
    `{"remove_scenes":[{"name":"start","revision":1}]}`,
  )
  expect state.send(changes) fails Refusal {
    code: :conflict,
    message: "scene 'start' is at revision 2",
  }
}

test "a removed scene isn't brought back by a writer who didn't know" {
  var state = State {}
  _ = state.send(`{"scenes":[{"name":"start"}]}`)
  _ = state.send(`{"remove_scenes":[{"name":"start","revision":1}]}`)
  expect state.draft().scenes.is_empty()
  expect state.send(`{"scenes":[{"name":"start","revision":1}]}`) fails Refusal {
    code: :conflict,
    ..,
  }
}

test "a scene can't be in one edit twice" {
  var state = State {}
  expect state.send(`{"scenes":[{"name":"start"},{"name":"start"}]}`) fails Refusal {
    code: :bad_request,
    ..,
  }
}

test "variables have revisions too" {
  var state = State {}
  _ = state.send(`{"variables":[{"name":"ann"}]}`)
  _ = state.send(`{"variables":[{"name":"ann","revision":1,"max":9}]}`)
  changes = each(
    `{"variables":[{"name":"ann","revision":1}]}`,
    `{"remove_variables":[{"name":"ann","revision":1}]}`,
  )
  expect state.send(changes) fails Refusal { code: :conflict, .. }
}

test "an edit can't break a scene that it doesn't touch" {
  var state = State {}
  _ = state.send(
    `{"variables":[{"name":"told"}],"scenes":[{"name":"end"},`
      + `{"name":"start","choices":[{"to":"end","set":{"told":1}}]}]}`
  )
  changes = each(
    `{"remove_scenes":[{"name":"end","revision":1}]}`,
    `{"remove_scenes":[{"name":"start","revision":1}]}`,
    `{"remove_variables":[{"name":"told","revision":1}]}`,
    `{"variables":[{"name":"told","revision":1,"max":0}]}`,
  )
  expect state.send(changes) fails Refusal { code: :invalid_story, .. }
}

test "a story can have the most variables allowed, and no more" {
  var state = State {}
  _ = state.apply(Edit { variables: List.filled_by(max_variables, i => Variable { name: "v{i}" }) })
  expect state.send(`{"variables":[{"name":"more"}]}`) fails Refusal { code: :too_large, .. }
}

test "a story can have 8,000,000 bytes of JSON, and no more" {
  // Each of these tags takes 100 bytes, with its quotes and a comma.
  var scene = Scene { name: "start", revision: 1, tags: List.filled(79_998, "t".repeat(97)) }
  room = 8_000_000 - json.encode(Draft { revision: 1, variables: [], scenes: [scene] }).size
  extra = each(0, 1)
  scene.tags.push("t".repeat(room - 3 + extra))

  var state = State {}
  changes = Edit { scenes: [Scene { ..scene, revision: 0 }] }
  if extra == 0 {
    expect state.apply(changes) == 1
  } else {
    expect state.apply(changes) fails Refusal { code: :too_large, .. }
  }
}

test "one edit can remove a scene and add it anew" {
  var state = State {}
  _ = state.send(`{"scenes":[{"name":"start","tags":["old"]}]}`)
  _ = state.send(`{"remove_scenes":[{"name":"start","revision":1}],"scenes":[{"name":"start"}]}`)
  expect state.draft().scenes == [Scene { name: "start", revision: 2 }]
}

// ## The store's rules. No edit breaks them, so only these would notice if one were weakened.

fn is_allowed(change: fn(edit State)) -> Bool {
  var before = State {}
  _ = before.send(`{"variables":[{"name":"ann"}],"scenes":[{"name":"start"}]}`)
  var after = copy before, tx = saved_state.fake_tx("", Moment.epoch())
  change(edit after)
  saved_state.run_rules(before, after, edit tx)
  tx.broken_rule is none
}

test "the story can't change without a new revision" {
  expect is_allowed(_ => {})
  expect not is_allowed(state => state.revision = 0)
  expect not is_allowed(state => { state.scenes.remove("start") })
  expect not is_allowed(state => { state.variables.remove("ann") })
}

test "a changed scene or variable has its own name and the new revision" {
  (name, revision) = (each("bo", "cy"), each(1, 2, 3))
  is_right = name == "bo" and revision == 2
  expect is_right == is_allowed(state => {
    state.revision = 2
    state.scenes.put("bo", Scene { name, revision })
  })

  expect is_right == is_allowed(state => {
    state.revision = 2
    state.variables.put("bo", Variable { name, revision })
  })
}
