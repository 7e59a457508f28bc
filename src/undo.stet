// All of undoing: recording what an edit touched, taking that back, and the edits that a connection
// remembers.
import json
import server/store { Table }
import ./draft { Edit, Item, Name, Removal, Scene, Variable }
import ./edit_meaning { Row, has_all_back, has_edit, is_record_of, records, touches }
import ./refusal { Refusal }
import ./state { State }

// A scene or a variable that an edit added, replaced or removed. As in an edit, a revision of 0
// means that the story has no such thing.
pub data Touched {
  // What it was before. That's kept as JSON, since a scene can take ten times the memory.
  former: Text?,
  former_revision: Int,

  // Any other revision means that it has been changed since.
  revision: Int,
}

// `revision` is the one that the edit made.
pub data Undo { revision: Int, variables: Map<Name, Touched>, scenes: Map<Name, Touched> }

// ## Recording an edit

// The same as `State.apply`, but returns what it takes to undo the edit.
pub fn apply_undoably(edit story: State, changes: Edit) -> Undo fails Refusal {
  claim if succeeds {
    result.revision == story.revision and story.revision == old story.revision + 1
  }

  claim if succeeds { has_edit(story, old story, changes) }
  claim if succeeds { is_record_of(result, story, old story, changes) }

  before = copy story
  revision = story.apply(changes)
  Undo {
    revision,
    variables: touched_in(
      story.variables, before.variables, changes.remove_variables, changes.variables,
    ),
    scenes: touched_in(story.scenes, before.scenes, changes.remove_scenes, changes.scenes),
  }
}

// Records what an edit touched among the scenes, or among the variables.
fn touched_in<T: Item + Row>(
  after: Table<Name, T>,
  before: Table<Name, T>,
  removed: [Removal],
  sent: [T],
) -> Map<Name, Touched> {
  claim records(result, after, before, removed, sent)

  var names = Set.of(sent.map(item => item.item_name()))
  for removal in removed {
    if before.has(removal.name) { names.add(removal.name) }
  }

  prove every name: Name { names.has(name) == touches(before, removed, sent, name) }

  var all_touched = Map<Name, Touched>()
  for name in names {
    invariant every other: Name {
      all_touched.has(other) == (names.has(other) and not _rest.has(other))
    }

    former = before.get(name)
    all_touched[name] = Touched {
      former: former.map(item => json.encode(item)),
      former_revision: former?.item_revision() else 0,
      revision: after.read(name, item => item.item_revision()) else 0,
    }
  }

  all_touched
}

// ## Taking it back

// Returns the new revision, and fails as `State.apply` does.
pub fn take_back(edit story: State, last: Undo) -> Int fails Refusal {
  claim if succeeds {
    result == story.revision and story.revision == old story.revision + 1
  }

  // The whole undo is made and nothing else is, and it overwrites no later change.
  claim if succeeds {
    has_all_back(story.scenes, old story.scenes, last.scenes, story.revision)
  }

  claim if succeeds {
    has_all_back(story.variables, old story.variables, last.variables, story.revision)
  }

  story.apply(last.as_edit())
}

// Removes all that the edit touched, and sends anew whatever was there before. The removals give
// the revisions that the edit left, so this is a conflict if it would lose a later change.
fn Undo.as_edit(self) -> Edit {
  // allow(mass-assignment): the server wrote this JSON itself.
  (variables, scenes) = (former_items<Variable>(@variables), former_items<Scene>(@scenes))
  Edit {
    remove_variables: removals(@variables),
    remove_scenes: removals(@scenes),
    variables,
    scenes,
  }
}

fn removals(all_touched: Map<Name, Touched>) -> List<Removal> {
  claim every removal in result { all_touched.get(removal.name)?.revision == removal.revision }
  claim every name, _ in all_touched {
    any removal in result { removal.name == name }
  }

  all_touched.map((name, touched) => Removal { name, revision: touched.revision })
}

fn former_items<T: Item + Row>(all_touched: Map<Name, Touched>) -> List<T> {
  claim every item in result { all_touched.get(item.row_name())?.former is not none }
  claim every name, touched in all_touched {
    if touched.former is some(text) {
      any item in result { is_former(item, name, text) }
    }
  }

  var items = List<T>()
  for name, touched in all_touched {
    items.push(former_item<T>(name, touched.former else continue))
  }

  items
}

fn former_item<T: Item + Row>(name: Name, text: Text) -> T {
  claim is_former(result, name, text)

  former = json.try_decode<T>(text) else panic("what was written as JSON can be read back")
  former.stamped(name, 0)
}

spec fn is_former<T: Row>(item: T, name: Name, text: Text) -> Bool {
  item.row_name() == name and every former: T {
    if json.spells(text, former) { json.is_copy(item, former.saved_as(name, 0)) }
  }
}

// ## A connection's edits

const max_edits = 10

pub type History { undos: List<Undo> = [] }  // the oldest first

pub fn History.new() -> History { History {} }

pub fn History.remember(edit self, take latest: Undo) {
  if @undos.size == max_edits { _ = @undos.remove(0) }
  @undos.push(latest)
}

pub fn History.next(self) -> read Undo? { @undos.last() }

// Call this once the next undo has been saved, with the revision that it made.
pub fn History.mark_undone(edit self, revision: Int) {
  // The earlier edits stay in order, and still put back just what they did.
  claim @undos.size == old @undos.size - 1
  claim every at, earlier in @undos {
    was = (old @undos)[at]
    last = (old @undos)[@undos.size]
    earlier.revision == was.revision
      and has_followed(earlier.variables, was.variables, last.variables, revision)
      and has_followed(earlier.scenes, was.scenes, last.scenes, revision)
  }

  undone = @undos.pop() else panic("there was an edit to undo")
  for edit earlier in @undos {
    follow(edit earlier.variables, undone.variables, revision)
    follow(edit earlier.scenes, undone.scenes, revision)
  }
}

// What an undo puts back has a new revision. If that's the very thing that an earlier edit left, it
// still counts as unchanged since that edit. If another writer's change came between, it doesn't.
fn follow(edit earlier: Map<Name, Touched>, undone: Map<Name, Touched>, revision: Int) {
  claim has_followed(earlier, old earlier, undone, revision)

  for name, restored in undone {
    edit touched = earlier.get(name) else continue
    if restored.former is not none and touched.revision == restored.former_revision {
      touched.revision = revision
    }
  }
}

spec fn has_followed(
  after: Map<Name, Touched>,
  before: Map<Name, Touched>,
  undone: Map<Name, Touched>,
  revision: Int,
) -> Bool {
  every name: Name {
    if before.get(name) is some(touched)
        and undone.get(name) is some(restored)
        and restored.former is not none
        and restored.former_revision == touched.revision {
      after.get(name) == Touched { ..touched, revision }
    } else {
      after.get(name) == before.get(name)
    }
  }
}
