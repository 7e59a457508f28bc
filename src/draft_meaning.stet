// What a story means as its writers sent it, where everything has a name. Nothing here may call the
// compiler. It does share the parser of conditions, which is only tested.
import ./condition { Condition, Value }
import ./draft { Choice, Draft, Place, Question, Scene, Variable }
import ./meaning
import ./protocol { Move }
import ./story { ChoiceNumber }

pub spec fn scene_named(source: Draft, name: Text) -> Scene? {
  position = try source.scenes.find_where(scene => scene.name == name)
  source.scenes[position]
}

pub spec fn is_at(scene: Scene, place: Place) -> Bool {
  match place {
    :scene(name) => scene.name == name
    :tag(tag) => scene.tags.has(tag)
  }
}

// A variable's number is its position in the draft.
pub spec fn parsed(source: Draft, text: Text) -> Condition? {
  if source.variable_numbers() returns _
      and condition.parse(text, source.variable_numbers()) returns test {
    test
  } else {
    none
  }
}

// A score stops at the ends of its range.
pub spec fn value_after(choice: Choice, variable: Variable, before: Value) -> Value {
  if choice.set.get(variable.name) is some(value) { return value }
  amount = choice.add.get(variable.name) else return before
  sum = Int(before) + amount
  if sum < variable.min {
    variable.min
  } else if sum > variable.max {
    variable.max
  } else {
    Value(sum)
  }
}

pub spec fn holds(source: Draft, text: Text, values: [Value]) -> Bool {
  parsed(source, text) is some(test) and meaning.is_true(test, values)
}

pub spec fn is_barrier(scene: Scene, question: Question) -> Bool {
  question.before is some(place) and is_at(scene, place)
}

// `values` has one for each of the draft's variables.
pub spec data Reader { scene: Text, values: List<Value> }

pub spec fn values_after(source: Draft, choice: Choice, values: [Value]) -> [Value] {
  range_list(0, source.variables.size)
    .map(number => value_after(choice, source.variables[number], values.get(number) else 0))
}

// Where a reader is after making these choices. It's none if one of them wasn't on offer, or if the
// reader has been at the question's `before`.
pub spec fn reader_after(source: Draft, question: Question, choices: [ChoiceNumber]) -> Reader? {
  last = choices.last() else {
    if is_barrier(try scene_named(source, "start"), question) { return none }
    return Reader { scene: "start", values: source.variables.map(variable => variable.initial) }
  }

  before = try reader_after(source, question, choices[..choices.size - 1])
  scene = try scene_named(source, before.scene)
  choice = try scene.choices.get(last)
  if not holds(source, choice.when, before.values) { return none }
  if is_barrier(try scene_named(source, choice.to), question) { return none }
  Reader { scene: choice.to, values: values_after(source, choice, before.values) }
}

// Whether these choices play through to the moment that the question asks about.
pub spec fn is_example(source: Draft, question: Question, choices: [ChoiceNumber]) -> Bool {
  reader_after(source, question, choices) is some(reader)
    and scene_named(source, reader.scene) is some(scene)
    and is_at(scene, question.reach)
    and holds(source, question.when, reader.values)
}

pub spec fn is_unreachable(source: Draft, question: Question) -> Bool {
  every choices: List<ChoiceNumber> { not is_example(source, question, choices) }
}

// Whether the moves are these choices, each with the scene that it's made in, its label and where
// it leads.
pub spec fn is_playthrough(source: Draft, moves: [Move], choices: [ChoiceNumber]) -> Bool {
  moves.size == choices.size and every at, move in moves {
    move.choice == choices[at]
      and move.scene == (if at == 0 { "start" } else { moves[at - 1].to })
      and scene_named(source, move.scene) is some(scene)
      and scene.choices.get(move.choice) is some(choice)
      and move.label == choice.label
      and move.to == choice.to
  }
}
