// The saved story, and how an edit changes it.
import json
import server/saved_state
import server/store
import ./compile
import ./draft { Draft, Edit, Item, Name, Removal, Scene, Variable }
import ./edit_meaning { Row, has_changes, has_seen_removed }
import ./refusal { Refusal }
import ./undo { Touched, Undo }

const max_variables = 1_000
const max_scenes = 10_000
const max_story_size = 8_000_000  // so that a whole story can be sent back in one request

pub type State {
  pub readonly revision: Int = 0,  // the number of edits so far
  variables: store.Table<Name, Variable> = store.Table(),
  scenes: store.Table<Name, Scene> = store.Table(),
}

pub State is store.Tables

pub State is saved_state.Stored {
  fn rules(before: State, after: State, edit tx: saved_state.Tx) {
    // Answers are labeled by revision, so two different stories must never share one.
    is_same_story = after.scenes.all_changes(before.scenes, (_, _, _) => false)
      and after.variables.all_changes(before.variables, (_, _, _) => false)
    kept_new_revision = tx.keeps_rule(
      "each change to the story has a new revision",
      after.revision > before.revision or (after.revision == before.revision and is_same_story),
    )
    proved require kept_new_revision

    // Otherwise a writer who hadn't seen this change could overwrite it.
    scenes_are_stamped = after.scenes.all_changes(
      before.scenes,
      (name, _, row) => row is none or (row?.name == name and row?.revision == after.revision),
    )
    variables_are_stamped = after.variables.all_changes(
      before.variables,
      (name, _, row) => row is none or (row?.name == name and row?.revision == after.revision),
    )
    kept_stamped = tx.keeps_rule(
      "whatever is changed has its own name and the new revision",
      scenes_are_stamped and variables_are_stamped,
    )
    proved require kept_stamped
  }
}

pub const database = saved_state.Database<State>.new()

pub fn State.draft(self) -> Draft {
  // What's searched, and what writers read, is all that's saved.
  claim result.revision == @revision
  claim identical(result.variables, @variables.entries().map(entry => entry.1))
  claim identical(result.scenes, @scenes.entries().map(entry => entry.1))

  Draft {
    revision: @revision,
    variables: @variables.all().values(),
    scenes: @scenes.all().values(),
  }
}

// Returns the new revision. If this fails, the State may be half changed, and the store drops it.
pub fn State.apply(edit self, changes: Edit) -> Int fails Refusal {
  claim if succeeds { result == @revision and @revision == old @revision + 1 }

  // The whole edit is made and nothing else is, and its writer had seen whatever it replaces.
  claim if succeeds {
    has_changes(@scenes, old @scenes, changes.remove_scenes, changes.scenes, @revision)
  }

  claim if succeeds {
    has_changes(@variables, old @variables, changes.remove_variables, changes.variables, @revision)
  }

  claim if succeeds { has_seen_removed(old @scenes, changes.remove_scenes) }
  claim if succeeds { has_seen_removed(old @variables, changes.remove_variables) }

  @revision += 1
  apply_to(edit @variables, changes.remove_variables, changes.variables, @revision)
  apply_to(edit @scenes, changes.remove_scenes, changes.scenes, @revision)

  // Only a story that can be played is saved, so a search never meets a broken one.
  edited = @draft()
  check_size(edited)
  _ = compile.story_of(edited)
  @revision
}

// Makes an edit's changes to the scenes, or to the variables. `revision` is the edit's own.
fn apply_to<T: Item + Row>(
  edit items: store.Table<Name, T>,
  removed: [Removal],
  sent: [T],
  revision: Int,
) {
  claim if succeeds { has_changes(items, old items, removed, sent, revision) }
  claim if succeeds { has_seen_removed(old items, removed) }

  for removal in removed {
    check_seen(items, removal.name, removal.revision, revision)
    items.remove(removal.name)
  }

  for item in sent {
    name = item.item_name()
    check_seen(items, name, item.item_revision(), revision)
    items.put(name, item.stamped(name, revision))
  }
}

// Refuses a change to something whose latest revision isn't the one that the writer saw.
fn check_seen<T: Item>(items: store.Table<Name, T>, name: Name, seen: Int, new_revision: Int) {
  kind = T.kind
  latest = items.read(name, item => item.item_revision())
  if latest == new_revision {
    fail Refusal { code: :bad_request, message: "{kind} '{name}' is in this edit twice" }
  }

  if seen == (latest else 0) { return }
  problem = if latest is some(revision) {
    "is at revision {revision}"
  } else {
    "isn't in the story"
  }

  fail Refusal { code: :conflict, message: "{kind} '{name}' {problem}" }
}

fn check_size(story: Draft) {
  limit = if story.variables.size > max_variables {
    "{max_variables} variables"
  } else if story.scenes.size > max_scenes {
    "{max_scenes} scenes"
  } else if json.encode(story).size > max_story_size {
    "{max_story_size} bytes of JSON"
  } else {
    return
  }

  fail Refusal { code: :too_large, message: "a story may have at most {limit}" }
}

// ## Undoing

// The same as `apply`, but returns what it takes to undo the edit.
pub fn State.apply_undoably(edit self, changes: Edit) -> Undo fails Refusal {
  claim if succeeds {
    result.revision == @revision and @revision == old @revision + 1
  }

  claim if succeeds {
    has_changes(@scenes, old @scenes, changes.remove_scenes, changes.scenes, @revision)
  }

  claim if succeeds {
    has_changes(@variables, old @variables, changes.remove_variables, changes.variables, @revision)
  }

  claim if succeeds { records_scenes(result.scenes, self, old self, changes) }
  claim if succeeds { records_variables(result.variables, self, old self, changes) }

  before = copy self
  revision = @apply(changes)
  Undo {
    revision,
    variables: @touched_variables(before, changes),
    scenes: @touched_scenes(before, changes),
  }
}

// Returns the new revision, and fails as `apply` does.
pub fn State.take_back(edit self, last: Undo) -> Int fails Refusal {
  claim if succeeds { result == @revision and @revision == old @revision + 1 }

  // The whole undo is made and nothing else is, and it overwrites no later change.
  claim if succeeds { has_scenes_back(self, old self, last.scenes) }
  claim if succeeds { has_variables_back(self, old self, last.variables) }

  @apply(last.as_edit())
}

fn State.touched_variables(self, before: State, changes: Edit) -> Map<Name, Touched> {
  claim records_variables(result, self, before, changes)

  var names = Set.of(changes.variables.map(variable => variable.name))
  for removal in changes.remove_variables {
    if before.variables.has(removal.name) { names.add(removal.name) }
  }

  prove every name: Name { names.has(name) == touches_variable(changes, before, name) }

  var all_touched = Map<Name, Touched>()
  for name in names {
    invariant every other: Name {
      all_touched.has(other) == (names.has(other) and not _rest.has(other))
    }

    former = before.variables.get(name)
    all_touched[name] = Touched {
      former: former.map(variable => json.encode(variable)),
      former_revision: former?.revision else 0,
      revision: @variables.read(name, variable => variable.revision) else 0,
    }
  }

  all_touched
}

fn State.touched_scenes(self, before: State, changes: Edit) -> Map<Name, Touched> {
  claim records_scenes(result, self, before, changes)

  var names = Set.of(changes.scenes.map(scene => scene.name))
  for removal in changes.remove_scenes {
    if before.scenes.has(removal.name) { names.add(removal.name) }
  }

  prove every name: Name { names.has(name) == touches_scene(changes, before, name) }

  var all_touched = Map<Name, Touched>()
  for name in names {
    invariant every other: Name {
      all_touched.has(other) == (names.has(other) and not _rest.has(other))
    }

    former = before.scenes.get(name)
    all_touched[name] = Touched {
      former: former.map(scene => json.encode(scene)),
      former_revision: former?.revision else 0,
      revision: @scenes.read(name, scene => scene.revision) else 0,
    }
  }

  all_touched
}

// ## What an undo does

// `all_touched` has just what the edit sent or really removed, with what that was before and the
// revision that it was left at.
spec fn records_scenes(
  all_touched: Map<Name, Touched>,
  after: State,
  before: State,
  changes: Edit,
) -> Bool {
  (every name: Name {
    all_touched.has(name) == touches_scene(changes, before, name)
  }) and every name, touched in all_touched { records_scene(touched, after, before, name) }
}

spec fn touches_scene(changes: Edit, before: State, name: Name) -> Bool {
  (any scene in changes.scenes { scene.name == name })
    or (before.scenes.row(name) is not none
      and any removal in changes.remove_scenes { removal.name == name })
}

spec fn records_scene(touched: Touched, after: State, before: State, name: Name) -> Bool {
  undo.holds(touched.former, before.scenes.row(name))
    and touched.former_revision == (before.scenes.row(name)?.revision else 0)
    and touched.revision == (after.scenes.row(name)?.revision else 0)
}

// The same, for variables.
spec fn records_variables(
  all_touched: Map<Name, Touched>,
  after: State,
  before: State,
  changes: Edit,
) -> Bool {
  (every name: Name {
    all_touched.has(name) == touches_variable(changes, before, name)
  }) and every name, touched in all_touched { records_variable(touched, after, before, name) }
}

spec fn touches_variable(changes: Edit, before: State, name: Name) -> Bool {
  (any variable in changes.variables { variable.name == name })
    or (before.variables.row(name) is not none
      and any removal in changes.remove_variables { removal.name == name })
}

spec fn records_variable(touched: Touched, after: State, before: State, name: Name) -> Bool {
  undo.holds(touched.former, before.variables.row(name))
    and touched.former_revision == (before.variables.row(name)?.revision else 0)
    and touched.revision == (after.variables.row(name)?.revision else 0)
}

// Whatever the edit touched was still at the revision that's expected, and is now what was
// recorded, with the new revision. The rest is as it was.
spec fn has_scenes_back(after: State, before: State, all_touched: Map<Name, Touched>) -> Bool {
  every name: Name {
    if all_touched.get(name) is some(touched) {
      touched.revision == (before.scenes.row(name)?.revision else 0)
        and (after.scenes.row(name) is none) == (touched.former is none)
        and every former: Scene {
          if touched.former is some(text) and json.spells(text, former) {
            json.is_copy(after.scenes.row(name), Scene { ..former, name, revision: after.revision })
          }
        }
    } else {
      identical(after.scenes.row(name), before.scenes.row(name))
    }
  }
}

// The same, for variables.
spec fn has_variables_back(after: State, before: State, all_touched: Map<Name, Touched>) -> Bool {
  every name: Name {
    if all_touched.get(name) is some(touched) {
      touched.revision == (before.variables.row(name)?.revision else 0)
        and (after.variables.row(name) is none) == (touched.former is none)
        and every former: Variable {
          if touched.former is some(text) and json.spells(text, former) {
            json.is_copy(after.variables.row(name), Variable {
              ..former,
              name,
              revision: after.revision,
            })
          }
        }
    } else {
      identical(after.variables.row(name), before.variables.row(name))
    }
  }
}
