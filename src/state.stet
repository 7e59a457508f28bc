// The saved story, and how an edit changes it.
import json
import server/saved_state
import server/store
import ./compile
import ./draft { Draft, Edit, Item, Name, Removal, Scene, Variable }
import ./edit_meaning { Row, has_changes, has_edit, has_seen_removed }
import ./refusal { Refusal }

const max_variables = 1_000
const max_scenes = 10_000
const max_story_size = 8_000_000  // so that a whole story can be sent back in one request

pub type State {
  pub readonly revision: Int = 0,  // the number of edits so far
  pub readonly variables: store.Table<Name, Variable> = store.Table(),
  pub readonly scenes: store.Table<Name, Scene> = store.Table(),
}

pub State is store.Tables

pub State is saved_state.Stored {
  fn rules(before: State, after: State, edit tx: saved_state.Tx) {
    // Answers are labeled by revision, so two different stories must never share one.
    is_same_story = after.scenes.all_changes(before.scenes, (_, _, _) => false)
      and after.variables.all_changes(before.variables, (_, _, _) => false)
    kept_new_revision = tx.keeps_rule(
      "each change to the story has a new revision",
      after.revision > before.revision or (after.revision == before.revision and is_same_story),
    )
    proved require kept_new_revision

    // Otherwise a writer who hadn't seen this change could overwrite it. It's spelled out for each
    // table, so that it doesn't rely on draft.Item, as the code that it checks does.
    scenes_are_stamped = after.scenes.all_changes(
      before.scenes,
      (name, _, row) => row is none or (row?.name == name and row?.revision == after.revision),
    )
    variables_are_stamped = after.variables.all_changes(
      before.variables,
      (name, _, row) => row is none or (row?.name == name and row?.revision == after.revision),
    )
    kept_stamped = tx.keeps_rule(
      "whatever is changed has its own name and the new revision",
      scenes_are_stamped and variables_are_stamped,
    )
    proved require kept_stamped
  }
}

pub const database = saved_state.Database<State>.new()

pub fn State.draft(self) -> Draft {
  // What's searched, and what writers read, is all that's saved.
  claim result.revision == @revision
  claim identical(result.variables, @variables.entries().map(entry => entry.1))
  claim identical(result.scenes, @scenes.entries().map(entry => entry.1))

  Draft {
    revision: @revision,
    variables: @variables.all().values(),
    scenes: @scenes.all().values(),
  }
}

// Returns the new revision. If this fails, the State may be half changed, and the store drops it.
pub fn State.apply(edit self, changes: Edit) -> Int fails Refusal {
  claim if succeeds { result == @revision and @revision == old @revision + 1 }
  claim if succeeds { has_edit(self, old self, changes) }
  claim if succeeds { has_seen_removed(old @scenes, changes.remove_scenes) }
  claim if succeeds { has_seen_removed(old @variables, changes.remove_variables) }

  @revision += 1
  apply_to(edit @variables, changes.remove_variables, changes.variables, @revision)
  apply_to(edit @scenes, changes.remove_scenes, changes.scenes, @revision)

  // Only a story that can be played is saved, so a search never meets a broken one.
  edited = @draft()
  check_size(edited)
  _ = compile.story_of(edited)
  @revision
}

// Makes an edit's changes to the scenes, or to the variables. `revision` is the edit's own.
fn apply_to<T: Item + Row>(
  edit items: store.Table<Name, T>,
  removed: [Removal],
  sent: [T],
  revision: Int,
) {
  claim if succeeds { has_changes(items, old items, removed, sent, revision) }
  claim if succeeds { has_seen_removed(old items, removed) }

  for removal in removed {
    check_seen(items, removal.name, removal.revision, revision)
    items.remove(removal.name)
  }

  for item in sent {
    name = item.item_name()
    check_seen(items, name, item.item_revision(), revision)
    items.put(name, item.stamped(name, revision))
  }
}

// Refuses a change to something whose latest revision isn't the one that the writer saw.
fn check_seen<T: Item>(items: store.Table<Name, T>, name: Name, seen: Int, new_revision: Int) {
  kind = T.kind
  latest = items.read(name, item => item.item_revision())
  if latest == new_revision {
    fail Refusal { code: :bad_request, message: "{kind} '{name}' is in this edit twice" }
  }

  if seen == (latest else 0) { return }
  problem = if latest is some(revision) {
    "is at revision {revision}"
  } else {
    "isn't in the story"
  }

  fail Refusal { code: :conflict, message: "{kind} '{name}' {problem}" }
}

fn check_size(story: Draft) {
  limit = if story.variables.size > max_variables {
    "{max_variables} variables"
  } else if story.scenes.size > max_scenes {
    "{max_scenes} scenes"
  } else if json.encode(story).size > max_story_size {
    "{max_story_size} bytes of JSON"
  } else {
    return
  }

  fail Refusal { code: :too_large, message: "a story may have at most {limit}" }
}
