// What it takes to undo an edit, and the edits that a connection remembers.
import json { Json }
import ./draft { Edit, Name, Removal, Scene, Variable }

// A scene or a variable that an edit added, replaced or removed. As in an edit, a revision of 0
// means that the story has no such thing.
pub data Touched {
  // What it was before. That's kept as JSON, since a scene can take ten times the memory.
  former: Text?,
  former_revision: Int,

  // Any other revision means that it has been changed since.
  revision: Int,
}

// `revision` is the one that the edit made.
pub data Undo { revision: Int, variables: Map<Name, Touched>, scenes: Map<Name, Touched> }

// Removes all that the edit touched, and sends anew whatever was there before. The removals give
// the revisions that the edit left, so this is a conflict if it would lose a later change.
pub fn Undo.as_edit(self) -> Edit {
  // allow(mass-assignment): the server wrote this JSON itself.
  Edit {
    remove_variables: removals(@variables),
    remove_scenes: removals(@scenes),
    variables: @variables.filter_map((_, touched) => Variable {
      ..unpacked<Variable>(try touched.former),
      revision: 0,
    }),
    scenes: @scenes.filter_map((_, touched) => Scene {
      ..unpacked<Scene>(try touched.former),
      revision: 0,
    }),
  }
}

fn removals(all_touched: Map<Name, Touched>) -> List<Removal> {
  all_touched.map((name, touched) => Removal { name, revision: touched.revision })
}

fn unpacked<T: Json + Owned>(former: Str) -> T {
  json.try_decode<T>(former) else panic("what was written as JSON can be read back")
}

// ## A connection's edits

const max_edits = 10

pub type History { undos: List<Undo> = [] }  // the oldest first

pub fn History.new() -> History { History {} }

pub fn History.remember(edit self, take latest: Undo) {
  if @undos.size == max_edits { _ = @undos.remove(0) }
  @undos.push(latest)
}

pub fn History.next(self) -> read Undo? { @undos.last() }

// Call this once the next undo has been saved, with the revision that it made.
pub fn History.mark_undone(edit self, revision: Int) {
  undone = @undos.pop() else panic("there was an edit to undo")
  for edit earlier in @undos {
    follow(edit earlier.variables, undone.variables, revision)
    follow(edit earlier.scenes, undone.scenes, revision)
  }
}

// What an undo puts back has a new revision. If that's the very thing that an earlier edit left, it
// still counts as unchanged since that edit. If another writer's change came between, it doesn't.
fn follow(edit earlier: Map<Name, Touched>, undone: Map<Name, Touched>, revision: Int) {
  for name, restored in undone {
    edit touched = earlier.get(name) else continue
    if restored.former is not none and touched.revision == restored.former_revision {
      touched.revision = revision
    }
  }
}
