// One revision of the story, ready to be played. Scenes and variables are numbered.
import bitset { BitSet }
import graph { Graph }
import ./condition { Condition, Value }
import ./meaning

pub const start: Size = 0  // the scene where every reader begins

pub type Change = set(Value) | add(amount: Value, low: Value, high: Value)
pub data Effect { variable: Size, change: Change }

pub data Choice { label: Text, when: Condition, effects: List<Effect>, to: Size }

// A playthrough is a list of these. Each is a choice's position in its scene.
pub type ChoiceNumber = u8

pub data Scene { name: Text, choices: List<Choice> } where choices.size <= 256

pub data Story {
  revision: Int,
  variable_numbers: Map<Text, Size>,
  scene_numbers: Map<Text, Size>,
  scenes_by_tag: Map<Text, List<Size>>,
  initial: List<Value>,
  scenes: List<Scene>,
}

// Can a reader be at one of `targets` while `when` holds, without ever having been at one of
// `barriers`?
pub data Question { targets: BitSet, when: Condition, barriers: BitSet }

// Which scenes lead to which, with an edge for each choice.
pub fn Story.links(self) -> Graph {
  Graph.of(@scenes, (edges, scene) => {
    for choice in scene.choices { edges.add(choice.to) }
  })
}

// Whether it has a choice with no condition.
pub fn Scene.always_has_choice(self) -> Bool { @choices.any(choice => choice.when is :always) }

fn Change.applied_to(self, value: Value) -> Value {
  match self {
    :set(new_value) => new_value
    :add(amount, low, high) => Value((Int(value) + amount).clamp(low, high))
  }
}

// Returns what a variable holds after this choice, given what it held before.
pub fn Choice.value_after(self, variable: Size, before: Value) -> Value {
  claim result == meaning.changed(@effects, variable, before)

  var value = before
  for effect in @effects {
    if effect.variable == variable { value = effect.change.applied_to(value) }
  }

  value
}

// Of the variables that are live after this choice, returns those that it doesn't set anew.
pub fn Choice.carried_back(self, live: BitSet) -> BitSet {
  var carried = copy live
  for effect in @effects {
    if effect.change is :set(_) { carried.remove(effect.variable) }
  }

  carried
}

fn Choice.apply(self, edit values: List<Value>) {
  claim values == meaning.values_after(self, old values)

  for effect in @effects {
    values[effect.variable] = effect.change.applied_to(values[effect.variable])
  }
}

// Plays the choices from the start, and returns whether they're an example for the question.
pub fn Story.plays_to(self, question: Question, choices: [ChoiceNumber]) -> Bool {
  claim result == meaning.is_example(self, question, choices)

  var scene = start, values = copy @initial
  proof meaning.dead_end_stays(self, question, choices, 0)
  if question.barriers.has(scene) { return false }
  for at, number in choices {
    invariant meaning.position_after(self, question, choices[..at]) is some(position)
      and position.scene == scene
      and position.values == values

    proof meaning.dead_end_stays(self, question, choices, at + 1)
    choice = @scenes.get(scene)?.choices.get(number) else return false
    if not choice.when.holds(values) or question.barriers.has(choice.to) { return false }
    choice.apply(edit values)
    scene = choice.to
  }

  question.targets.has(scene) and question.when.holds(values)
}
