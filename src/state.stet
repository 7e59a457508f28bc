// The saved story, and how an edit changes it.
import server/saved_state
import server/store
import ./draft { Draft, Edit, Name, Scene }
import ./refusal { Refusal }

pub type State {
  pub readonly revision: Int = 0,  // the number of edits so far
  pub readonly scenes: store.Table<Name, Scene> = store.Table(),
}

pub State is store.Tables

pub State is saved_state.Stored {
  fn rules(before: State, after: State, edit tx: saved_state.Tx) {
    // Answers are labeled by revision, so two different stories must never share one.
    is_same_story = after.scenes.all_changes(before.scenes, (_, _, _) => false)
    tx.guard_rule(
      "each change to the story has a new revision",
      after.revision > before.revision or (after.revision == before.revision and is_same_story),
    )
  }
}

pub const database = saved_state.Database<State>.new()

pub fn State.draft(self) -> Draft {
  Draft { revision: @revision, scenes: @scenes.all().values() }
}

// Returns the new revision. If this fails, the State may be half changed, and the store drops it.
pub fn State.apply(edit self, changes: Edit) -> Int fails Refusal {
  @revision += 1
  for removal in changes.remove_scenes {
    @check_seen("scene", removal.name, removal.revision, @scenes.get(removal.name)?.revision)
    @scenes.remove(removal.name)
  }

  for scene in changes.scenes {
    @check_seen("scene", scene.name, scene.revision, @scenes.get(scene.name)?.revision)
    @scenes.put(scene.name, Scene { ..scene, revision: @revision })
  }

  @revision
}

// Refuses a change to something whose latest revision isn't the one that the writer saw. `latest`
// is none if the story has no such thing.
fn State.check_seen(self, kind: Str, name: Str, seen: Int, latest: Int?) {
  if latest == @revision {
    fail Refusal { code: :bad_request, message: "{kind} '{name}' is in this edit twice" }
  }

  if seen == (latest else 0) { return }
  problem = if latest is some(revision) {
    "is at revision {revision}"
  } else {
    "isn't in the story"
  }

  fail Refusal { code: :conflict, message: "{kind} '{name}' {problem}" }
}
