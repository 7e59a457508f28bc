// The saved story, and how an edit changes it.
import json
import server/saved_state
import server/store
import ./compile
import ./draft { Draft, Edit, Name, Removal, Scene, Variable }
import ./refusal { Refusal }
import ./undo { Touched, Undo }

const max_variables = 1_000
const max_scenes = 10_000
const max_story_size = 8_000_000  // so that a whole story can be sent back in one request

pub type State {
  pub readonly revision: Int = 0,  // the number of edits so far
  variables: store.Table<Name, Variable> = store.Table(),
  scenes: store.Table<Name, Scene> = store.Table(),
}

pub State is store.Tables

pub State is saved_state.Stored {
  fn rules(before: State, after: State, edit tx: saved_state.Tx) {
    // Answers are labeled by revision, so two different stories must never share one.
    is_same_story = after.scenes.all_changes(before.scenes, (_, _, _) => false)
      and after.variables.all_changes(before.variables, (_, _, _) => false)
    kept_new_revision = tx.keeps_rule(
      "each change to the story has a new revision",
      after.revision > before.revision or (after.revision == before.revision and is_same_story),
    )
    proved require kept_new_revision

    // Otherwise a writer who hadn't seen this change could overwrite it.
    scenes_are_stamped = after.scenes.all_changes(
      before.scenes,
      (name, _, row) => row is none or (row?.name == name and row?.revision == after.revision),
    )
    variables_are_stamped = after.variables.all_changes(
      before.variables,
      (name, _, row) => row is none or (row?.name == name and row?.revision == after.revision),
    )
    kept_stamped = tx.keeps_rule(
      "whatever is changed has its own name and the new revision",
      scenes_are_stamped and variables_are_stamped,
    )
    proved require kept_stamped
  }
}

pub const database = saved_state.Database<State>.new()

pub fn State.draft(self) -> Draft {
  // What's searched, and what writers read, is all that's saved.
  claim result.revision == @revision
  claim identical(result.variables, @variables.entries().map(entry => entry.1))
  claim identical(result.scenes, @scenes.entries().map(entry => entry.1))

  Draft {
    revision: @revision,
    variables: @variables.all().values(),
    scenes: @scenes.all().values(),
  }
}

// Returns the new revision. If this fails, the State may be half changed, and the store drops it.
pub fn State.apply(edit self, changes: Edit) -> Int fails Refusal {
  claim if succeeds { result == @revision and @revision == old @revision + 1 }

  // The whole edit is made and nothing else is, and its writer had seen whatever it replaces.
  claim if succeeds {
    has_scene_changes(self, old self, changes.remove_scenes, changes.scenes)
  }

  claim if succeeds {
    has_variable_changes(self, old self, changes.remove_variables, changes.variables)
  }

  @revision += 1
  @apply_to_variables(changes)
  @apply_to_scenes(changes)

  // Only a story that can be played is saved, so a search never meets a broken one.
  edited = @draft()
  check_size(edited)
  _ = compile.story_of(edited)
  @revision
}

fn State.apply_to_variables(edit self, changes: Edit) {
  claim @revision == old @revision and identical(@scenes, old @scenes)
  claim if succeeds {
    has_variable_changes(self, old self, changes.remove_variables, changes.variables)
  }

  for removal in changes.remove_variables {
    @check_seen("variable", removal.name, removal.revision, @variables.get(removal.name)?.revision)
    @variables.remove(removal.name)
  }

  for variable in changes.variables {
    name = variable.name
    @check_seen("variable", name, variable.revision, @variables.get(name)?.revision)
    @variables.put(name, Variable { ..variable, revision: @revision })
  }
}

fn State.apply_to_scenes(edit self, changes: Edit) {
  claim @revision == old @revision and identical(@variables, old @variables)
  claim if succeeds {
    has_scene_changes(self, old self, changes.remove_scenes, changes.scenes)
  }

  for removal in changes.remove_scenes {
    @check_seen("scene", removal.name, removal.revision, @scenes.get(removal.name)?.revision)
    @scenes.remove(removal.name)
  }

  for scene in changes.scenes {
    @check_seen("scene", scene.name, scene.revision, @scenes.get(scene.name)?.revision)
    @scenes.put(scene.name, Scene { ..scene, revision: @revision })
  }
}

// Refuses a change to something whose latest revision isn't the one that the writer saw. `latest`
// is none if the story has no such thing.
fn State.check_seen(self, kind: Str, name: Str, seen: Int, latest: Int?) {
  if latest == @revision {
    fail Refusal { code: :bad_request, message: "{kind} '{name}' is in this edit twice" }
  }

  if seen == (latest else 0) { return }
  problem = if latest is some(revision) {
    "is at revision {revision}"
  } else {
    "isn't in the story"
  }

  fail Refusal { code: :conflict, message: "{kind} '{name}' {problem}" }
}

fn check_size(story: Draft) {
  limit = if story.variables.size > max_variables {
    "{max_variables} variables"
  } else if story.scenes.size > max_scenes {
    "{max_scenes} scenes"
  } else if json.encode(story).size > max_story_size {
    "{max_story_size} bytes of JSON"
  } else {
    return
  }

  fail Refusal { code: :too_large, message: "a story may have at most {limit}" }
}

// ## Undoing

// The same as `apply`, but returns what it takes to undo the edit.
pub fn State.apply_undoably(edit self, changes: Edit) -> Undo fails Refusal {
  before = copy self
  revision = @apply(changes)
  Undo {
    revision,
    variables: @touched_variables(before, changes),
    scenes: @touched_scenes(before, changes),
  }
}

// Returns the new revision, and fails as `apply` does.
pub fn State.take_back(edit self, last: Undo) -> Int fails Refusal { @apply(last.as_edit()) }

fn State.touched_variables(self, before: State, changes: Edit) -> Map<Name, Touched> {
  var names = Set.of(changes.variables.map(variable => variable.name))
  for removal in changes.remove_variables {
    if before.variables.has(removal.name) { names.add(removal.name) }
  }

  var touched = Map<Name, Touched>()
  for name in names {
    former = before.variables.get(name)
    touched[name] = Touched {
      former: former.map(variable => json.encode(variable)),
      former_revision: former?.revision else 0,
      revision: if @variables.has(name) { @revision } else { 0 },
    }
  }

  touched
}

fn State.touched_scenes(self, before: State, changes: Edit) -> Map<Name, Touched> {
  var names = Set.of(changes.scenes.map(scene => scene.name))
  for removal in changes.remove_scenes {
    if before.scenes.has(removal.name) { names.add(removal.name) }
  }

  var touched = Map<Name, Touched>()
  for name in names {
    former = before.scenes.get(name)
    touched[name] = Touched {
      former: former.map(scene => json.encode(scene)),
      former_revision: former?.revision else 0,
      revision: if @scenes.has(name) { @revision } else { 0 },
    }
  }

  touched
}

// ## What an edit does

// Whatever was sent is there, with the new revision, and whatever was only removed is gone. If one
// of those replaced something, the edit gave that thing's revision, and otherwise it was sent as
// new. The rest is as it was.
spec fn has_scene_changes(after: State, before: State, removed: [Removal], sent: [Scene]) -> Bool {
  (every scene in sent {
    after.scenes.row(scene.name) is some(row)
      and identical(row, Scene { ..scene, revision: after.revision })
  })
    and every name: Name {
      is_sent = any scene in sent { scene.name == name }
      is_removed = any removal in removed { removal.name == name }
      if not is_sent and not is_removed {
        identical(after.scenes.row(name), before.scenes.row(name))
      } else {
        (is_sent or after.scenes.row(name) is none)
          and if before.scenes.row(name) is some(row) {
            (any scene in sent { scene.name == name and scene.revision == row.revision })
              or any removal in removed {
                removal.name == name and removal.revision == row.revision
              }
          } else {
            every scene in sent {
              if scene.name == name { scene.revision == 0 }
            }
          }
      }
    }
}

// The same, for variables.
spec fn has_variable_changes(
  after: State,
  before: State,
  removed: [Removal],
  sent: [Variable],
) -> Bool {
  (every variable in sent {
    after.variables.row(variable.name) is some(row)
      and identical(row, Variable { ..variable, revision: after.revision })
  })
    and every name: Name {
      is_sent = any variable in sent { variable.name == name }
      is_removed = any removal in removed { removal.name == name }
      if not is_sent and not is_removed {
        identical(after.variables.row(name), before.variables.row(name))
      } else {
        (is_sent or after.variables.row(name) is none)
          and if before.variables.row(name) is some(row) {
            (any variable in sent { variable.name == name and variable.revision == row.revision })
              or any removal in removed {
                removal.name == name and removal.revision == row.revision
              }
          } else {
            every variable in sent {
              if variable.name == name { variable.revision == 0 }
            }
          }
      }
    }
}
