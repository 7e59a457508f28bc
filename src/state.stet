// The saved story, and how an edit changes it.
import server/saved_state
import server/store
import ./draft { Edit, Name, Scene }

pub type State {
  pub readonly revision: Int = 0,  // the number of edits so far
  pub readonly scenes: store.Table<Name, Scene> = store.Table(),
}

pub State is store.Tables

pub State is saved_state.Stored {
  fn rules(before: State, after: State, edit tx: saved_state.Tx) {
    // Answers are labeled by revision, so two different stories must never share one.
    is_same_story = after.scenes.all_changes(before.scenes, (_, _, _) => false)
    tx.guard_rule(
      "each change to the story has a new revision",
      after.revision > before.revision or (after.revision == before.revision and is_same_story),
    )
  }
}

pub const database = saved_state.Database<State>.new()

// Returns the new revision.
pub fn State.apply(edit self, changes: Edit) -> Int {
  @revision += 1
  for scene in changes.scenes { @scenes.put(scene.name, scene) }
  @revision
}
