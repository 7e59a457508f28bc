// Turns the writers' draft and questions into ones that can be played, or says what's wrong.
import bitset { BitSet }
import ./condition
import ./draft { Draft }
import ./refusal { Refusal }
import ./story { Choice, Effect, Question, Scene, Story }

const start_name = "start"

fn invalid(message: Str) -> Refusal { Refusal { code: :invalid_story, message } }

// Finds a scene's or a variable's number by its name.
data Numbers { scenes: Map<Text, Size>, variables: Map<Text, Size> }

pub fn story_of(source: Draft) -> Story fails Refusal {
  for variable in source.variables { check_variable(variable) }

  var ordered = source.scenes.map(scene => copy scene)
  if not ordered.is_empty() {
    position = ordered.find_where(scene => scene.name == start_name)
      else fail invalid("the story needs a scene named '{start_name}'")
    ordered.swap(story.start, position)
  }

  var numbers = Numbers { scenes: Map(), variables: Map() }
  for number, scene in ordered { numbers.scenes[scene.name] = number }
  for number, variable in source.variables { numbers.variables[variable.name] = number }

  var scenes_by_tag = Map<Text, List<Size>>()
  for number, scene in ordered {
    for tag in scene.tags { scenes_by_tag.get_or_insert(tag, []).push(number) }
  }

  scenes = ordered.map(scene => scene_of(scene, source.variables, numbers))
  Story {
    revision: source.revision,
    variable_numbers: numbers.variables,
    scene_numbers: numbers.scenes,
    scenes_by_tag,
    initial: source.variables.map(variable => variable.initial),
    scenes,
  }
}

fn check_variable(variable: draft.Variable) {
  if not condition.is_variable_name(variable.name) {
    fail invalid("'{variable.name}' can't be the name of a variable")
  }

  if not variable.allows(variable.initial) {
    fail invalid("'{variable.name}' has to begin between its min and its max")
  }
}

fn scene_of(source: draft.Scene, variables: [draft.Variable], numbers: Numbers) -> Scene {
  var choices = List<Choice>()
  for position, choice in source.choices {
    choices.push(choice_of(choice, variables, numbers) catch refusal {
      fail invalid("scene '{source.name}', choice {position}: {refusal.message}")
    })
  }

  Scene { name: source.name, choices }
}

fn choice_of(source: draft.Choice, variables: [draft.Variable], numbers: Numbers) -> Choice {
  to = numbers.scenes.get(source.to) else fail invalid("there is no scene '{source.to}'")
  when = condition.parse(source.when, numbers.variables) catch e {
    fail invalid("{e.message}, at column {e.column} of its condition")
  }

  var effects = List<Effect>()
  for name, value in source.set {
    variable = numbers.variable(name)
    if not variables[variable].allows(value) { fail invalid("'{name}' can't be {value}") }
    effects.push(Effect { variable, change: :set(value) })
  }

  for name, amount in source.add {
    if source.set.has(name) { fail invalid("'{name}' is both set and added to") }
    variable = numbers.variable(name)
    declared = variables[variable]
    effects.push(Effect { variable, change: :add(amount, declared.min, declared.max) })
  }

  Choice { label: source.label, when, effects, to }
}

fn Numbers.variable(self, name: Str) -> Size {
  @variables.get(name) else fail invalid("there is no variable '{name}'")
}

// ## Questions

pub data InvalidQuestion { message: Text }

// A name that the story doesn't have is refused, or a typo would be reported as unreachable.
pub fn question_of(source: draft.Question, compiled: Story) -> Question fails InvalidQuestion {
  targets = scenes_at(source.reach, compiled)
  barriers = if source.before is some(place) { scenes_at(place, compiled) } else { BitSet.new() }
  when = condition.parse(source.when, compiled.variable_numbers) catch e {
    fail InvalidQuestion { message: "{e.message}, at column {e.column} of the condition" }
  }

  Question { targets, when, barriers }
}

fn scenes_at(place: draft.Place, compiled: Story) -> BitSet {
  match place {
    :scene(name) => {
      number = compiled.scene_numbers.get(name)
        else fail InvalidQuestion { message: "there is no scene '{name}'" }
      BitSet.of([number])
    }
    :tag(tag) => {
      numbers = compiled.scenes_by_tag.get(tag)
        else fail InvalidQuestion { message: "no scene has the tag '{tag}'" }
      BitSet.of(numbers)
    }
  }
}
