// What a story means as its writers sent it, where everything has a name. Nothing here may call the
// compiler. It does share the parser of conditions, which is only tested.
import ./condition { Condition, Value }
import ./draft { Choice, Draft, Place, Scene, Variable }

pub spec fn scene_named(source: Draft, name: Text) -> Scene? {
  position = try source.scenes.find_where(scene => scene.name == name)
  source.scenes[position]
}

pub spec fn is_at(scene: Scene, place: Place) -> Bool {
  match place {
    :scene(name) => scene.name == name
    :tag(tag) => scene.tags.has(tag)
  }
}

// A variable's number is its position in the draft.
pub spec fn parsed(source: Draft, text: Text) -> Condition? {
  if source.variable_numbers() returns _
      and condition.parse(text, source.variable_numbers()) returns test {
    test
  } else {
    none
  }
}

// A score stops at the ends of its range.
pub spec fn value_after(choice: Choice, variable: Variable, before: Value) -> Value {
  if choice.set.get(variable.name) is some(value) { return value }
  amount = choice.add.get(variable.name) else return before
  sum = Int(before) + amount
  if sum < variable.min {
    variable.min
  } else if sum > variable.max {
    variable.max
  } else {
    Value(sum)
  }
}
