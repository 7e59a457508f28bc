import random { Rng }
import ./draft { Choice, Draft }

// ## One undo

fn send(edit story: State, changes: Str) -> Int { story.apply(json.decode_strict<Edit>(changes)) }

fn send_undoably(edit story: State, changes: Str) -> Undo {
  apply_undoably(edit story, json.decode_strict<Edit>(changes))
}

fn small_story() -> State {
  var story = state.empty()
  _ = send(edit story, `{"variables":[{"name":"ann"}],"scenes":[{"name":"start"},{"name":"hall"}]}`)
  story
}

test "an undo puts back every field of a scene and a variable, just as it was written" {
  var story = state.empty()
  _ = send(
    edit story,
    `{"variables":[{"name":"bo","min":-32768,"max":32767,"initial":7},{"name":"ann"}],`
      + `"scenes":[{"name":"start","tags":["z","\u0000\"é","z"],"choices":[`
      + `{"label":"\ud83d\ude00\n","when":" bo<0 ","set":{"bo":-1,"ann":1},"to":"start"},`
      + `{"add":{"bo":2,"ann":-1},"to":"start"}]}]}`,
  )

  before = json.encode(story.draft())
  last = send_undoably(
    edit story,
    `{"variables":[{"name":"ann","revision":1,"max":3}],"scenes":[{"name":"start","revision":1}],`
      + `"remove_variables":[{"name":"bo","revision":1}]}`,
  )

  expect last.revision == 2 and take_back(edit story, last) == 3
  expect json.encode(story.draft()) == before.replace(`"revision":1`, `"revision":3`)
}

test "an undo puts a scene back once, however often its edit named it" {
  var story = small_story()
  last = send_undoably(
    edit story,
    `{"remove_scenes":[{"name":"hall","revision":1},{"name":"hall","revision":0}]`
      + each("}", `,"scenes":[{"name":"hall","tags":["new"]}]}`),
  )

  expect take_back(edit story, last) == 3
  expect story.draft().scenes
    == [Scene { name: "hall", revision: 3 }, Scene { name: "start", revision: 1 }]
}

test "an undo leaves alone a name that its edit removed, if that wasn't there" {
  var story = small_story()
  last = send_undoably(
    edit story,
    `{"remove_scenes":[{"name":"bo","revision":0}],"remove_variables":[{"name":"bo","revision":0}]}`,
  )

  _ = send(edit story, `{"scenes":[{"name":"bo"}],"variables":[{"name":"bo"}]}`)
  before = story.draft()
  expect take_back(edit story, last) == 4
  expect story.draft() == Draft { ..before, revision: 4 }
}

test "an undo doesn't lose a later change to anything that its edit touched" {
  (list, old_name) = each(("scenes", "hall"), ("variables", "ann"))
  (mine, theirs) = each(
    (`{"LIST":[{"name":"new"}]}`, `{"LIST":[{"name":"new","revision":2}]}`),
    (`{"LIST":[{"name":"new"}]}`, `{"remove_LIST":[{"name":"new","revision":2}]}`),
    (`{"LIST":[{"name":"OLD","revision":1}]}`, `{"LIST":[{"name":"OLD","revision":2}]}`),
    (`{"LIST":[{"name":"OLD","revision":1}]}`, `{"remove_LIST":[{"name":"OLD","revision":2}]}`),
    (`{"remove_LIST":[{"name":"OLD","revision":1}]}`, `{"LIST":[{"name":"OLD"}]}`),
  )

  var story = small_story()
  last = send_undoably(edit story, mine.replace("LIST", list).replace("OLD", old_name))
  _ = send(edit story, theirs.replace("LIST", list).replace("OLD", old_name))
  expect take_back(edit story, last) fails Refusal { code: :conflict, .. }
}

test "an undo can't take away what a later scene needs" {
  var story = small_story()
  last = send_undoably(
    edit story,
    `{"variables":[{"name":"key"},{"name":"ann","revision":1,"max":9}],"scenes":[{"name":"attic"}]}`,
  )

  choice = each(`{"to":"attic"}`, `{"to":"hall","when":"key"}`, `{"to":"hall","set":{"ann":9}}`)
  _ = send(edit story, `{"scenes":[{"name":"stairs","choices":[` + choice + "]}]}")
  expect take_back(edit story, last) fails Refusal { code: :invalid_story, .. }
}

test "an undo can't take a story over its limits" {
  var story = small_story()
  last = send_undoably(edit story, `{"remove_variables":[{"name":"ann","revision":1}]}`)
  _ = story.apply(Edit { variables: List.filled_by(1_000, i => Variable { name: "v{i}" }) })
  expect take_back(edit story, last) fails Refusal { code: :too_large, .. }
}

// ## A plain model of several writers' edits and undos

// The model keeps whole stories, and notes who has changed what, so it never compares revisions.

type Thing = variable(Name) | scene(Name)

data Content { variables: Map<Name, Variable> = Map(), scenes: Map<Name, Scene> = Map() }

data Made {
  revision: Int,
  before: Content,
  after: Content,
  touched: List<Thing>,
  disturbed: List<Thing> = [],  // what others have changed, while this was the next to undo
}

type Model { revision: Int = 0, content: Content = Content {}, edits: List<List<Made>> }

fn Content.has(self, thing: Thing) -> Bool {
  match thing {
    :variable(name) => @variables.has(name)
    :scene(name) => @scenes.has(name)
  }
}

// Makes the thing as it is in `source`, apart from its revision.
fn Content.copy_from(edit self, source: Content, thing: Thing, revision: Int) {
  match thing {
    :variable(name) => {
      @variables.swap_remove(name)
      if source.variables.get(name) is some(variable) {
        @variables[name] = Variable { ..variable, revision }
      }
    }
    :scene(name) => {
      @scenes.swap_remove(name)
      if source.scenes.get(name) is some(scene) { @scenes[name] = Scene { ..scene, revision } }
    }
  }
}

fn Content.is_playable(self) -> Bool {
  (@scenes.is_empty() or @scenes.has("start"))
    and @scenes.all((_, scene) => scene.choices.all(choice => {
      @scenes.has(choice.to) and choice.set.all((name, _) => @variables.has(name))
    }))
}

// Returns false, and changes nothing, if the story couldn't be played.
fn Model.save(edit self, writer: Size, source: Content, touched: [Thing]) -> Bool {
  var after = copy @content
  for thing in touched { after.copy_from(source, thing, @revision + 1) }
  if not after.is_playable() { return false }

  @revision += 1
  @content = after
  for other in 0..@edits.size {
    if other != writer and edit @edits[other].last() is some(made) {
      made.disturbed.extend(touched)
    }
  }

  true
}

fn Model.make_edit(edit self, writer: Size, sent: Content, named: [Thing]) -> Text {
  before = copy @content
  touched = named.filter(thing => before.has(thing) or sent.has(thing))
  if not @save(writer, sent, touched) { return "invalid_story" }

  made = Made { revision: @revision, before, after: @content, touched }
  @edits[writer] = copy (@edits[writer] + [made]).last_items(10)
  "saved {@revision}"
}

fn Model.undo(edit self, writer: Size) -> Text {
  made = copy (@edits[writer].last() else return "nothing_to_undo")

  // Nothing is lost by bringing back what was removed, so long as it's still missing.
  is_conflict = made.disturbed.any(thing => {
    made.touched.has(thing) and (made.after.has(thing) or @content.has(thing))
  })

  if is_conflict { return "conflict" }
  if not @save(writer, made.before, made.touched) { return "invalid_story" }

  _ = @edits[writer].pop()
  if edit @edits[writer].last() is some(earlier) {
    earlier.disturbed.extend(made.disturbed.filter(thing => not made.touched.has(thing)))
  }

  "saved {@revision}, undone {made.revision}"
}

fn Model.draft(self) -> Draft {
  Draft {
    revision: @revision,
    variables: @content.variables.values().sorted_by(variable => variable.name[..]),
    scenes: @content.scenes.values().sorted_by(scene => scene.name[..]),
  }
}

// ## The real thing, with a change that fails dropped as the store drops it

fn make_edit(edit story: State, edit history: History, changes: Edit) -> Text {
  var after = copy story
  history.remember(apply_undoably(edit after, changes) catch Refusal(e) { return e.code.name })
  story = after
  "saved {story.revision}"
}

fn undo(edit story: State, edit history: History) -> Text {
  last = history.next() else return "nothing_to_undo"
  undone = last.revision
  var after = copy story
  revision = take_back(edit after, last) catch Refusal(e) { return e.code.name }
  story = after
  history.mark_undone(revision)
  "saved {revision}, undone {undone}"
}

// ## Random edits

// Scenes and variables share these, so that mixing up the two would show.
fn random_name(edit rng: Rng) -> Name {
  names: List<Name> = ["start", "hall", "roof"]
  names[rng.below(names.size)]
}

// Returns what the edit sends, and all that it names. It removes what it names and doesn't send.
fn random_edit(edit rng: Rng) -> (Content, List<Thing>) {
  var sent = Content {}, named = List<Thing>()
  for _ in 0..rng.below(4) {
    name = random_name(edit rng)
    is_sent = rng.below(3) > 0
    if rng.below(2) == 0 {
      named.push_unique(:variable(name))
      if is_sent {
        sent.variables[name] = Variable { name, max: i16(1 + rng.below(3)) }
      }
    } else {
      named.push_unique(:scene(name))
      var choice = Choice { to: random_name(edit rng) }
      if rng.below(2) == 0 { choice.set[random_name(edit rng)] = 1 }
      choices = List.filled(if rng.below(4) == 0 { 1 } else { 0 }, choice)
      if is_sent {
        sent.scenes[name] = Scene { name, tags: ["t{rng.below(3)}"], choices }
      }
    }
  }

  (sent, named)
}

// As a writer who has just read the story would send it. Some things are removed and sent anew.
fn written(current: Content, sent: Content, named: [Thing], edit rng: Rng) -> Edit {
  var changes = Edit {}
  for thing in named {
    is_removed = not sent.has(thing) or rng.below(4) == 0
    match thing {
      :variable(name) => {
        revision = current.variables.get(name)?.revision else 0
        if is_removed { changes.remove_variables.push(Removal { name, revision }) }
        variable = sent.variables.get(name) else continue
        changes.variables.push(
          if is_removed { variable } else { Variable { ..variable, revision } }
        )
      }
      :scene(name) => {
        revision = current.scenes.get(name)?.revision else 0
        if is_removed { changes.remove_scenes.push(Removal { name, revision }) }
        scene = sent.scenes.get(name) else continue
        changes.scenes.push(if is_removed { scene } else { Scene { ..scene, revision } })
      }
    }
  }

  changes
}

test "however writers take turns to edit and undo, the story agrees with the model" (seed: u64) {
  var rng = random.new(seed)
  writer_count = 1 + rng.below(3)
  var model = Model { edits: List.filled(writer_count, List<Made>()) }
  var story = state.empty(), histories = List.filled(writer_count, History {})
  for _ in 0..30 {
    // Some runs are long enough to fill a history, or to empty it.
    writer = rng.below(writer_count)
    is_undoing = rng.below(2) == 0
    for _ in 0..if rng.below(8) == 0 { 14 } else { 1 + rng.below(2) } {
      if is_undoing {
        expect undo(edit story, edit histories[writer]) == model.undo(writer)
      } else {
        (sent, named) = random_edit(edit rng)
        changes = written(model.content, sent, named, edit rng)
        expect make_edit(edit story, edit histories[writer], changes)
          == model.make_edit(writer, sent, named)
      }

      expect story.draft() == model.draft()
    }
  }
}
