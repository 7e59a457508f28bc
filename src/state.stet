// The saved story, and how an edit changes it.
import json
import server/saved_state
import server/store
import ./compile
import ./draft { Draft, Edit, Name, Scene, Variable }
import ./refusal { Refusal }

const max_variables = 1_000
const max_scenes = 10_000
const max_story_size = 8_000_000  // so that a whole story can be sent back in one request

pub type State {
  pub readonly revision: Int = 0,  // the number of edits so far
  variables: store.Table<Name, Variable> = store.Table(),
  scenes: store.Table<Name, Scene> = store.Table(),
}

pub State is store.Tables

pub State is saved_state.Stored {
  fn rules(before: State, after: State, edit tx: saved_state.Tx) {
    // Answers are labeled by revision, so two different stories must never share one.
    is_same_story = after.scenes.all_changes(before.scenes, (_, _, _) => false)
      and after.variables.all_changes(before.variables, (_, _, _) => false)
    tx.guard_rule(
      "each change to the story has a new revision",
      after.revision > before.revision or (after.revision == before.revision and is_same_story),
    )
  }
}

pub const database = saved_state.Database<State>.new()

pub fn State.draft(self) -> Draft {
  Draft {
    revision: @revision,
    variables: @variables.all().values(),
    scenes: @scenes.all().values(),
  }
}

// Returns the new revision. If this fails, the State may be half changed, and the store drops it.
pub fn State.apply(edit self, changes: Edit) -> Int fails Refusal {
  @revision += 1
  @apply_to_variables(changes)
  @apply_to_scenes(changes)

  // Only a story that can be played is saved, so a search never meets a broken one.
  edited = @draft()
  check_size(edited)
  _ = compile.story_of(edited)
  @revision
}

fn State.apply_to_variables(edit self, changes: Edit) {
  for removal in changes.remove_variables {
    @check_seen("variable", removal.name, removal.revision, @variables.get(removal.name)?.revision)
    @variables.remove(removal.name)
  }

  for variable in changes.variables {
    name = variable.name
    @check_seen("variable", name, variable.revision, @variables.get(name)?.revision)
    @variables.put(name, Variable { ..variable, revision: @revision })
  }
}

fn State.apply_to_scenes(edit self, changes: Edit) {
  for removal in changes.remove_scenes {
    @check_seen("scene", removal.name, removal.revision, @scenes.get(removal.name)?.revision)
    @scenes.remove(removal.name)
  }

  for scene in changes.scenes {
    @check_seen("scene", scene.name, scene.revision, @scenes.get(scene.name)?.revision)
    @scenes.put(scene.name, Scene { ..scene, revision: @revision })
  }
}

// Refuses a change to something whose latest revision isn't the one that the writer saw. `latest`
// is none if the story has no such thing.
fn State.check_seen(self, kind: Str, name: Str, seen: Int, latest: Int?) {
  if latest == @revision {
    fail Refusal { code: :bad_request, message: "{kind} '{name}' is in this edit twice" }
  }

  if seen == (latest else 0) { return }
  problem = if latest is some(revision) {
    "is at revision {revision}"
  } else {
    "isn't in the story"
  }

  fail Refusal { code: :conflict, message: "{kind} '{name}' {problem}" }
}

fn check_size(story: Draft) {
  limit = if story.variables.size > max_variables {
    "{max_variables} variables"
  } else if story.scenes.size > max_scenes {
    "{max_scenes} scenes"
  } else if json.encode(story).size > max_story_size {
    "{max_story_size} bytes of JSON"
  } else {
    return
  }

  fail Refusal { code: :too_large, message: "a story may have at most {limit}" }
}
