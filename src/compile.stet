// Turns the writers' draft into a story that can be played, or says what's wrong with it.
import ./condition { Condition }
import ./draft { Draft }
import ./refusal { Refusal }
import ./story { Choice, Effect, Scene, Story }

const start_name = "start"

fn invalid(message: Str) -> Refusal { Refusal { code: :invalid_story, message } }

// Finds a scene's or a variable's number by its name.
data Numbers { scenes: Map<Text, Size>, variables: Map<Text, Size> }

pub fn story_of(source: Draft) -> Story fails Refusal {
  for variable in source.variables { check_variable(variable) }

  var ordered = source.scenes.map(scene => copy scene)
  if not ordered.is_empty() {
    position = ordered.find_where(scene => scene.name == start_name)
      else fail invalid("the story needs a scene named '{start_name}'")
    ordered.swap(story.start, position)
  }

  var numbers = Numbers { scenes: Map(), variables: Map() }
  for number, scene in ordered { numbers.scenes[scene.name] = number }
  for number, variable in source.variables { numbers.variables[variable.name] = number }

  scenes = ordered.map(scene => scene_of(scene, source.variables, numbers))
  Story {
    revision: source.revision,
    variable_numbers: numbers.variables,
    initial: source.variables.map(variable => variable.initial),
    scenes,
  }
}

fn check_variable(variable: draft.Variable) {
  if not condition.is_variable_name(variable.name) {
    fail invalid("'{variable.name}' can't be the name of a variable")
  }

  if not variable.allows(variable.initial) {
    fail invalid("'{variable.name}' has to begin between its min and its max")
  }
}

fn scene_of(source: draft.Scene, variables: [draft.Variable], numbers: Numbers) -> Scene {
  var choices = List<Choice>()
  for position, choice in source.choices {
    choices.push(choice_of(choice, variables, numbers) catch refusal {
      fail invalid("scene '{source.name}', choice {position}: {refusal.message}")
    })
  }

  Scene { name: source.name, tags: source.tags.map(tag => Text(tag)), choices }
}

fn choice_of(source: draft.Choice, variables: [draft.Variable], numbers: Numbers) -> Choice {
  to = numbers.scenes.get(source.to) else fail invalid("there is no scene '{source.to}'")
  when = condition.parse(source.when, numbers.variables) catch e {
    fail invalid("{e.message}, at column {e.column} of its condition")
  }

  var effects = List<Effect>()
  for name, value in source.set {
    variable = numbers.variable(name)
    if not variables[variable].allows(value) { fail invalid("'{name}' can't be {value}") }
    effects.push(Effect { variable, change: :set(value) })
  }

  for name, amount in source.add {
    if source.set.has(name) { fail invalid("'{name}' is both set and added to") }
    variable = numbers.variable(name)
    declared = variables[variable]
    effects.push(Effect { variable, change: :add(amount, declared.min, declared.max) })
  }

  Choice { label: source.label, when, effects, to }
}

fn Numbers.variable(self, name: Str) -> Size {
  @variables.get(name) else fail invalid("there is no variable '{name}'")
}
