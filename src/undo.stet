// What it takes to undo an edit, and the edits that a connection remembers.
import json { Json }
import ./draft { Edit, Name, Removal, Scene, Variable }

// A scene or a variable that an edit added, replaced or removed. As in an edit, a revision of 0
// means that the story has no such thing.
pub data Touched {
  // What it was before. That's kept as JSON, since a scene can take ten times the memory.
  former: Text?,
  former_revision: Int,

  // Any other revision means that it has been changed since.
  revision: Int,
}

// `former` is the JSON of this row, or none if there is no row.
pub spec fn holds<T: Json + Owned>(former: Text?, row: T?) -> Bool {
  if row is some(value) {
    former is some(text) and json.spells(text, value)
  } else {
    former is none
  }
}

// `revision` is the one that the edit made.
pub data Undo { revision: Int, variables: Map<Name, Touched>, scenes: Map<Name, Touched> }

// Removes all that the edit touched, and sends anew whatever was there before. The removals give
// the revisions that the edit left, so this is a conflict if it would lose a later change.
pub fn Undo.as_edit(self) -> Edit {
  Edit {
    remove_variables: removals(@variables),
    remove_scenes: removals(@scenes),
    variables: former_variables(@variables),
    scenes: former_scenes(@scenes),
  }
}

fn removals(all_touched: Map<Name, Touched>) -> List<Removal> {
  claim every removal in result { all_touched.get(removal.name)?.revision == removal.revision }
  claim every name, _ in all_touched {
    any removal in result { removal.name == name }
  }

  all_touched.map((name, touched) => Removal { name, revision: touched.revision })
}

fn former_variables(all_touched: Map<Name, Touched>) -> List<Variable> {
  claim every variable in result { all_touched.get(variable.name)?.former is not none }
  claim every name, touched in all_touched {
    if touched.former is some(text) {
      any variable in result { is_former_variable(variable, name, text) }
    }
  }

  var variables = List<Variable>()
  for name, touched in all_touched {
    variables.push(former_variable(name, touched.former else continue))
  }

  variables
}

fn former_variable(name: Name, text: Text) -> Variable {
  claim is_former_variable(result, name, text)

  // allow(mass-assignment): the server wrote this JSON itself.
  Variable { ..unpacked<Variable>(text), name, revision: 0 }
}

spec fn is_former_variable(variable: Variable, name: Name, text: Text) -> Bool {
  variable.name == name and every former: Variable {
    if json.spells(text, former) {
      json.is_copy(variable, Variable { ..former, name, revision: 0 })
    }
  }
}

fn former_scenes(all_touched: Map<Name, Touched>) -> List<Scene> {
  claim every scene in result { all_touched.get(scene.name)?.former is not none }
  claim every name, touched in all_touched {
    if touched.former is some(text) {
      any scene in result { is_former_scene(scene, name, text) }
    }
  }

  var scenes = List<Scene>()
  for name, touched in all_touched {
    scenes.push(former_scene(name, touched.former else continue))
  }

  scenes
}

fn former_scene(name: Name, text: Text) -> Scene {
  claim is_former_scene(result, name, text)

  // allow(mass-assignment): the server wrote this JSON itself.
  Scene { ..unpacked<Scene>(text), name, revision: 0 }
}

spec fn is_former_scene(scene: Scene, name: Name, text: Text) -> Bool {
  scene.name == name and every former: Scene {
    if json.spells(text, former) { json.is_copy(scene, Scene { ..former, name, revision: 0 }) }
  }
}

fn unpacked<T: Json + Owned>(former: Str) -> T {
  json.try_decode<T>(former) else panic("what was written as JSON can be read back")
}

// ## A connection's edits

const max_edits = 10

pub type History { undos: List<Undo> = [] }  // the oldest first

pub fn History.new() -> History { History {} }

pub fn History.remember(edit self, take latest: Undo) {
  if @undos.size == max_edits { _ = @undos.remove(0) }
  @undos.push(latest)
}

pub fn History.next(self) -> read Undo? { @undos.last() }

// Call this once the next undo has been saved, with the revision that it made.
pub fn History.mark_undone(edit self, revision: Int) {
  // The earlier edits stay in order, and still put back just what they did.
  claim @undos.size == old @undos.size - 1
  claim every at, earlier in @undos {
    was = (old @undos)[at]
    last = (old @undos)[@undos.size]
    earlier.revision == was.revision
      and has_followed(earlier.variables, was.variables, last.variables, revision)
      and has_followed(earlier.scenes, was.scenes, last.scenes, revision)
  }

  undone = @undos.pop() else panic("there was an edit to undo")
  for edit earlier in @undos {
    follow(edit earlier.variables, undone.variables, revision)
    follow(edit earlier.scenes, undone.scenes, revision)
  }
}

// What an undo puts back has a new revision. If that's the very thing that an earlier edit left, it
// still counts as unchanged since that edit. If another writer's change came between, it doesn't.
fn follow(edit earlier: Map<Name, Touched>, undone: Map<Name, Touched>, revision: Int) {
  claim has_followed(earlier, old earlier, undone, revision)

  for name, restored in undone {
    edit touched = earlier.get(name) else continue
    if restored.former is not none and touched.revision == restored.former_revision {
      touched.revision = revision
    }
  }
}

spec fn has_followed(
  after: Map<Name, Touched>,
  before: Map<Name, Touched>,
  undone: Map<Name, Touched>,
  revision: Int,
) -> Bool {
  every name: Name {
    if before.get(name) is some(touched)
        and undone.get(name) is some(restored)
        and restored.former is not none
        and restored.former_revision == touched.revision {
      after.get(name) == Touched { ..touched, revision }
    } else {
      after.get(name) == before.get(name)
    }
  }
}
