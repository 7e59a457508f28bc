// Compares several writers' edits and undos with a plain model. The model keeps whole stories, and
// notes who has changed what, so it never compares revisions.
import random { Rng }
import ./draft { Choice, Draft }
import ./refusal { Refusal }
import ./state { State }

// ## The model

type Thing = variable(Name) | scene(Name)

data Content { variables: Map<Name, Variable> = Map(), scenes: Map<Name, Scene> = Map() }

data Made {
  revision: Int,
  before: Content,
  after: Content,
  touched: List<Thing>,
  disturbed: List<Thing> = [],  // what others have changed, while this was the next to undo
}

type Model { revision: Int = 0, content: Content = Content {}, edits: List<List<Made>> }

fn Content.has(self, thing: Thing) -> Bool {
  match thing {
    :variable(name) => @variables.has(name)
    :scene(name) => @scenes.has(name)
  }
}

// Makes the thing as it is in `source`, apart from its revision.
fn Content.copy_from(edit self, source: Content, thing: Thing, revision: Int) {
  match thing {
    :variable(name) => {
      @variables.swap_remove(name)
      if source.variables.get(name) is some(variable) {
        @variables[name] = Variable { ..variable, revision }
      }
    }
    :scene(name) => {
      @scenes.swap_remove(name)
      if source.scenes.get(name) is some(scene) { @scenes[name] = Scene { ..scene, revision } }
    }
  }
}

fn Content.is_playable(self) -> Bool {
  (@scenes.is_empty() or @scenes.has("start"))
    and @scenes.all((_, scene) => scene.choices.all(choice => {
      @scenes.has(choice.to) and choice.set.all((name, _) => @variables.has(name))
    }))
}

// Returns false, and changes nothing, if the story couldn't be played.
fn Model.save(edit self, writer: Size, source: Content, touched: [Thing]) -> Bool {
  var after = copy @content
  for thing in touched { after.copy_from(source, thing, @revision + 1) }
  if not after.is_playable() { return false }

  @revision += 1
  @content = after
  for other in 0..@edits.size {
    if other != writer and edit @edits[other].last() is some(made) {
      made.disturbed.extend(touched)
    }
  }

  true
}

fn Model.make_edit(edit self, writer: Size, sent: Content, named: [Thing]) -> Text {
  before = copy @content
  touched = named.filter(thing => before.has(thing) or sent.has(thing))
  if not @save(writer, sent, touched) { return "invalid_story" }

  made = Made { revision: @revision, before, after: @content, touched }
  @edits[writer] = copy (@edits[writer] + [made]).last_items(10)
  "saved {@revision}"
}

fn Model.undo(edit self, writer: Size) -> Text {
  made = copy (@edits[writer].last() else return "nothing_to_undo")

  // Nothing is lost by bringing back what was removed, so long as it's still missing.
  is_conflict = made.disturbed.any(thing => {
    made.touched.has(thing) and (made.after.has(thing) or @content.has(thing))
  })

  if is_conflict { return "conflict" }
  if not @save(writer, made.before, made.touched) { return "invalid_story" }

  _ = @edits[writer].pop()
  if edit @edits[writer].last() is some(earlier) {
    earlier.disturbed.extend(made.disturbed.filter(thing => not made.touched.has(thing)))
  }

  "saved {@revision}, undone {made.revision}"
}

fn Model.draft(self) -> Draft {
  Draft {
    revision: @revision,
    variables: @content.variables.values().sorted_by(variable => variable.name[..]),
    scenes: @content.scenes.values().sorted_by(scene => scene.name[..]),
  }
}

// ## The real thing, with a change that fails dropped as the store drops it

fn make_edit(edit story: State, edit history: History, changes: Edit) -> Text {
  var after = copy story
  history.remember(after.apply_undoably(changes) catch Refusal(e) { return e.code.name })
  story = after
  "saved {story.revision}"
}

fn undo(edit story: State, edit history: History) -> Text {
  last = history.next() else return "nothing_to_undo"
  undone = last.revision
  var after = copy story
  revision = after.take_back(last) catch Refusal(e) { return e.code.name }
  story = after
  history.mark_undone(revision)
  "saved {revision}, undone {undone}"
}

// ## Random edits

// Scenes and variables share these, so that mixing up the two would show.
fn random_name(edit rng: Rng) -> Name {
  names: List<Name> = ["start", "hall", "roof"]
  names[rng.below(names.size)]
}

// Returns what the edit sends, and all that it names. It removes what it names and doesn't send.
fn random_edit(edit rng: Rng) -> (Content, List<Thing>) {
  var sent = Content {}, named = List<Thing>()
  for _ in 0..rng.below(4) {
    name = random_name(edit rng)
    is_sent = rng.below(3) > 0
    if rng.below(2) == 0 {
      named.push_unique(:variable(name))
      if is_sent {
        sent.variables[name] = Variable { name, max: i16(1 + rng.below(3)) }
      }
    } else {
      named.push_unique(:scene(name))
      var choice = Choice { to: random_name(edit rng) }
      if rng.below(2) == 0 { choice.set[random_name(edit rng)] = 1 }
      choices = List.filled(if rng.below(4) == 0 { 1 } else { 0 }, choice)
      if is_sent {
        sent.scenes[name] = Scene { name, tags: ["t{rng.below(3)}"], choices }
      }
    }
  }

  (sent, named)
}

// As a writer who has just read the story would send it. Some things are removed and sent anew.
fn written(current: Content, sent: Content, named: [Thing], edit rng: Rng) -> Edit {
  var changes = Edit {}
  for thing in named {
    is_removed = not sent.has(thing) or rng.below(4) == 0
    match thing {
      :variable(name) => {
        revision = current.variables.get(name)?.revision else 0
        if is_removed { changes.remove_variables.push(Removal { name, revision }) }
        variable = sent.variables.get(name) else continue
        changes.variables.push(
          if is_removed { variable } else { Variable { ..variable, revision } }
        )
      }
      :scene(name) => {
        revision = current.scenes.get(name)?.revision else 0
        if is_removed { changes.remove_scenes.push(Removal { name, revision }) }
        scene = sent.scenes.get(name) else continue
        changes.scenes.push(if is_removed { scene } else { Scene { ..scene, revision } })
      }
    }
  }

  changes
}

test "however writers take turns to edit and undo, the story agrees with the model" (seed: u64) {
  var rng = random.new(seed)
  writer_count = 1 + rng.below(3)
  var model = Model { edits: List.filled(writer_count, List<Made>()) }
  var story = state.empty(), histories = List.filled(writer_count, History {})
  for _ in 0..30 {
    // Some runs are long enough to fill a history, or to empty it.
    writer = rng.below(writer_count)
    is_undoing = rng.below(2) == 0
    for _ in 0..if rng.below(8) == 0 { 14 } else { 1 + rng.below(2) } {
      if is_undoing {
        expect undo(edit story, edit histories[writer]) == model.undo(writer)
      } else {
        (sent, named) = random_edit(edit rng)
        changes = written(model.content, sent, named, edit rng)
        expect make_edit(edit story, edit histories[writer], changes)
          == model.make_edit(writer, sent, named)
      }

      expect story.draft() == model.draft()
    }
  }
}
