// The story as its writers see it, where everything has a name. This is what editors send, and
// what's saved.
import json { Json }
import ./condition { Value }

pub type Name = Text where 1 <= it.size <= 200, "must be 1 to 200 bytes"
pub type Label = Text where it.size <= 1_000, "must be at most 1000 bytes"

pub type ConditionText = Text where it.size <= 1_000, "must be at most 1000 bytes"

// A variable that gives no range is a flag. `revision` is as in a Scene.
pub data Variable {
  name: Name,
  revision: Int = 0,
  min: Value = 0,
  max: Value = 1,
  initial: Value = 0,
}

pub fn Variable.allows(self, value: Value) -> Bool { @min <= value <= @max }

pub data Choice {
  label: Label = "",
  when: ConditionText = "",
  set: Map<Text, Value> = Map(),
  add: Map<Text, Value> = Map(),
  to: Name,
}

pub type Choices = List<Choice> where it.size <= 256, "must have at most 256 choices"

// `revision` is the edit that last changed the scene. An editor sends back the one that it read, or
// 0 for a new scene, so that it can't overwrite a change that it hasn't seen.
pub data Scene { name: Name, revision: Int = 0, tags: List<Name> = [], choices: Choices = [] }

pub data Draft { revision: Int, variables: List<Variable>, scenes: List<Scene> }

pub fn Draft.variable_numbers(self) -> Map<Text, Size> {
  claim every variable in @variables { result.has(variable.name) }
  claim every name, number in result {
    number < @variables.size and @variables[number].name == name
  }

  var numbers = Map<Text, Size>()
  for number, variable in @variables { numbers[variable.name] = number }
  numbers
}

// Edits and undos treat scenes and variables alike, as items.
pub trait Item: Json + Copy + Owned {
  const kind: Str  // what a refusal calls it
  item_name(self) -> read Name
  item_revision(self) -> Int

  // The same contents, with this name and revision.
  stamped(take self, name: Name, revision: Int) -> Self
}

pub Variable is Item {
  kind = "variable"
  fn item_name(self) -> read Name { @name }
  fn item_revision(self) -> Int { @revision }
  fn stamped(take self, name: Name, revision: Int) -> Variable {
    Variable { ..self, name, revision }
  }
}

pub Scene is Item {
  kind = "scene"
  fn item_name(self) -> read Name { @name }
  fn item_revision(self) -> Int { @revision }
  fn stamped(take self, name: Name, revision: Int) -> Scene { Scene { ..self, name, revision } }
}

pub data Removal { name: Name, revision: Int }

// Changes that are saved together or not at all.
pub data Edit {
  variables: List<Variable> = [],
  scenes: List<Scene> = [],
  remove_variables: List<Removal> = [],
  remove_scenes: List<Removal> = [],
}

// One scene, or all the scenes that have a tag.
pub type Place = scene(Name) | tag(Name)

// Can a reader be at `reach` while `when` holds, without ever having been at `before`?
pub data Question { reach: Place, when: ConditionText = "", before: Place? = none }

pub Variable is Json
pub Scene is Json
pub Draft is Json
pub Edit is Json
pub Question is Json
