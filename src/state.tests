import json

pub fn empty() -> State { State {} }

fn State.send(edit self, changes: Str) -> Int { @apply(json.decode_strict<Edit>(changes)) }

test "writers can change different scenes without seeing each other's edits" {
  var state = State {}
  expect state.send(`{"scenes":[{"name":"start"},{"name":"tower"}]}`) == 1
  expect state.send(`{"scenes":[{"name":"start","revision":1}]}`) == 2
  expect state.send(`{"scenes":[{"name":"tower","revision":1}]}`) == 3
  expect state.draft().scenes.map(scene => scene.revision) == [2, 3]
}

test "a scene can't be replaced or removed by a writer who hasn't seen its latest change" {
  var state = State {}
  _ = state.send(`{"scenes":[{"name":"start"}]}`)
  _ = state.send(`{"scenes":[{"name":"start","revision":1}]}`)
  changes = each(
    `{"scenes":[{"name":"start"}]}`,
    `{"scenes":[{"name":"start","revision":1}]}`,
    `{"remove_scenes":[{"name":"start","revision":1}]}`,
  )
  expect state.send(changes) fails Refusal {
    code: :conflict,
    message: "scene 'start' is at revision 2",
  }
}

test "a removed scene isn't brought back by a writer who didn't know" {
  var state = State {}
  _ = state.send(`{"scenes":[{"name":"start"}]}`)
  _ = state.send(`{"remove_scenes":[{"name":"start","revision":1}]}`)
  expect state.draft().scenes.is_empty()
  expect state.send(`{"scenes":[{"name":"start","revision":1}]}`) fails Refusal {
    code: :conflict,
    ..,
  }
}

test "a scene can't be in one edit twice" {
  var state = State {}
  expect state.send(`{"scenes":[{"name":"start"},{"name":"start"}]}`) fails Refusal {
    code: :bad_request,
    ..,
  }
}

test "variables have revisions too" {
  var state = State {}
  _ = state.send(`{"variables":[{"name":"ann"}]}`)
  _ = state.send(`{"variables":[{"name":"ann","revision":1,"max":9}]}`)
  changes = each(
    `{"variables":[{"name":"ann","revision":1}]}`,
    `{"remove_variables":[{"name":"ann","revision":1}]}`,
  )
  expect state.send(changes) fails Refusal { code: :conflict, .. }
}

test "an edit can't break a scene that it doesn't touch" {
  var state = State {}
  _ = state.send(
    `{"variables":[{"name":"told"}],"scenes":[{"name":"end"},`
      + `{"name":"start","choices":[{"to":"end","set":{"told":1}}]}]}`
  )
  changes = each(
    `{"remove_scenes":[{"name":"end","revision":1}]}`,
    `{"remove_scenes":[{"name":"start","revision":1}]}`,
    `{"remove_variables":[{"name":"told","revision":1}]}`,
    `{"variables":[{"name":"told","revision":1,"max":0}]}`,
  )
  expect state.send(changes) fails Refusal { code: :invalid_story, .. }
}

test "a story can have the most variables allowed, and no more" {
  var state = State {}
  _ = state.apply(Edit { variables: List.filled_by(max_variables, i => Variable { name: "v{i}" }) })
  expect state.send(`{"variables":[{"name":"more"}]}`) fails Refusal { code: :too_large, .. }
}

test "a story can have 8,000,000 bytes of JSON, and no more" {
  // Each of these tags takes 100 bytes, with its quotes and a comma.
  var scene = Scene { name: "start", revision: 1, tags: List.filled(79_998, "t".repeat(97)) }
  room = 8_000_000 - json.encode(Draft { revision: 1, variables: [], scenes: [scene] }).size
  extra = each(0, 1)
  scene.tags.push("t".repeat(room - 3 + extra))

  var state = State {}
  changes = Edit { scenes: [Scene { ..scene, revision: 0 }] }
  if extra == 0 {
    expect state.apply(changes) == 1
  } else {
    expect state.apply(changes) fails Refusal { code: :too_large, .. }
  }
}

test "one edit can remove a scene and add it anew" {
  var state = State {}
  _ = state.send(`{"scenes":[{"name":"start","tags":["old"]}]}`)
  _ = state.send(`{"remove_scenes":[{"name":"start","revision":1}],"scenes":[{"name":"start"}]}`)
  expect state.draft().scenes == [Scene { name: "start", revision: 2 }]
}

// ## Undoing

fn State.send_undoably(edit self, changes: Str) -> Undo {
  @apply_undoably(json.decode_strict<Edit>(changes))
}

fn small_story() -> State {
  var state = State {}
  _ = state.send(`{"variables":[{"name":"ann"}],"scenes":[{"name":"start"},{"name":"hall"}]}`)
  state
}

test "an undo puts back every field of a scene and a variable, just as it was written" {
  var state = State {}
  _ = state.send(
    `{"variables":[{"name":"bo","min":-32768,"max":32767,"initial":7},{"name":"ann"}],`
      + `"scenes":[{"name":"start","tags":["z","\u0000\"é","z"],"choices":[`
      + `{"label":"\ud83d\ude00\n","when":" bo<0 ","set":{"bo":-1,"ann":1},"to":"start"},`
      + `{"add":{"bo":2,"ann":-1},"to":"start"}]}]}`
  )

  before = json.encode(state.draft())
  last = state.send_undoably(
    `{"variables":[{"name":"ann","revision":1,"max":3}],"scenes":[{"name":"start","revision":1}],`
      + `"remove_variables":[{"name":"bo","revision":1}]}`
  )

  expect last.revision == 2 and state.take_back(last) == 3
  expect json.encode(state.draft()) == before.replace(`"revision":1`, `"revision":3`)
}

test "an undo puts a scene back once, however often its edit named it" {
  var state = small_story()
  last = state.send_undoably(
    `{"remove_scenes":[{"name":"hall","revision":1},{"name":"hall","revision":0}]`
      + each("}", `,"scenes":[{"name":"hall","tags":["new"]}]}`)
  )

  expect state.take_back(last) == 3
  expect state.draft().scenes
    == [Scene { name: "hall", revision: 3 }, Scene { name: "start", revision: 1 }]
}

test "an undo leaves alone a name that its edit removed, if that wasn't there" {
  var state = small_story()
  last = state.send_undoably(
    `{"remove_scenes":[{"name":"bo","revision":0}],"remove_variables":[{"name":"bo","revision":0}]}`
  )

  _ = state.send(`{"scenes":[{"name":"bo"}],"variables":[{"name":"bo"}]}`)
  before = state.draft()
  expect state.take_back(last) == 4
  expect state.draft() == Draft { ..before, revision: 4 }
}

test "an undo doesn't lose a later change to anything that its edit touched" {
  (list, old_name) = each(("scenes", "hall"), ("variables", "ann"))
  (mine, theirs) = each(
    (`{"LIST":[{"name":"new"}]}`, `{"LIST":[{"name":"new","revision":2}]}`),
    (`{"LIST":[{"name":"new"}]}`, `{"remove_LIST":[{"name":"new","revision":2}]}`),
    (`{"LIST":[{"name":"OLD","revision":1}]}`, `{"LIST":[{"name":"OLD","revision":2}]}`),
    (`{"LIST":[{"name":"OLD","revision":1}]}`, `{"remove_LIST":[{"name":"OLD","revision":2}]}`),
    (`{"remove_LIST":[{"name":"OLD","revision":1}]}`, `{"LIST":[{"name":"OLD"}]}`),
  )

  var state = small_story()
  last = state.send_undoably(mine.replace("LIST", list).replace("OLD", old_name))
  _ = state.send(theirs.replace("LIST", list).replace("OLD", old_name))
  expect state.take_back(last) fails Refusal { code: :conflict, .. }
}

test "an undo can't take away what a later scene needs" {
  var state = small_story()
  last = state.send_undoably(
    `{"variables":[{"name":"key"},{"name":"ann","revision":1,"max":9}],"scenes":[{"name":"attic"}]}`
  )

  choice = each(`{"to":"attic"}`, `{"to":"hall","when":"key"}`, `{"to":"hall","set":{"ann":9}}`)
  _ = state.send(`{"scenes":[{"name":"stairs","choices":[` + choice + "]}]}")
  expect state.take_back(last) fails Refusal { code: :invalid_story, .. }
}

test "an undo can't take a story over its limits" {
  var state = small_story()
  last = state.send_undoably(`{"remove_variables":[{"name":"ann","revision":1}]}`)
  _ = state.apply(Edit { variables: List.filled_by(max_variables, i => Variable { name: "v{i}" }) })
  expect state.take_back(last) fails Refusal { code: :too_large, .. }
}

// ## The store's rules. No edit breaks them, so only these would notice if one were weakened.

fn is_allowed(change: fn(edit State)) -> Bool {
  var before = State {}
  _ = before.send(`{"variables":[{"name":"ann"}],"scenes":[{"name":"start"}]}`)
  var after = copy before, tx = saved_state.fake_tx("", Moment.epoch())
  change(edit after)
  saved_state.run_rules(before, after, edit tx)
  tx.broken_rule is none
}

test "the story can't change without a new revision" {
  expect is_allowed(_ => {})
  expect not is_allowed(state => state.revision = 0)
  expect not is_allowed(state => { state.scenes.remove("start") })
  expect not is_allowed(state => { state.variables.remove("ann") })
}

test "a changed scene or variable has its own name and the new revision" {
  (name, revision) = (each("bo", "cy"), each(1, 2, 3))
  is_right = name == "bo" and revision == 2
  expect is_right == is_allowed(state => {
    state.revision = 2
    state.scenes.put("bo", Scene { name, revision })
  })

  expect is_right == is_allowed(state => {
    state.revision = 2
    state.variables.put("bo", Variable { name, revision })
  })
}
