// Turns the writers' draft and questions into ones that can be played, or says what's wrong.
import bitset { BitSet }
import ./condition { Value }
import ./draft { Draft }
import ./draft_meaning
import ./meaning
import ./refusal { Refusal }
import ./story { Choice, Effect, Question, Scene, Story }
import ./translation

const start_name = "start"

fn invalid(message: Str) -> Refusal { Refusal { code: :invalid_story, message } }

// Finds a scene's or a variable's number by its name.
data Numbers { scenes: Map<Text, Size>, variables: Map<Text, Size> }

pub fn story_of(source: Draft) -> Story fails Refusal {
  // The story has the draft's scenes, tags, choices, conditions, effects and initial values.
  claim if succeeds { translation.is_story_of(result, source) }

  variables = number_variables(source)
  ordered = start_first(source.scenes)
  numbers = Numbers { scenes: number_scenes(ordered), variables }

  var scenes = List<Scene>()
  for number, scene in ordered {
    invariant scenes.size == number
    invariant every at, done in scenes {
      translation.is_scene_of(done, ordered[at], source, numbers.scenes)
    }

    scenes.push(scene_of(scene, source, numbers))
  }

  Story {
    revision: source.revision,
    variable_numbers: numbers.variables,
    scene_numbers: numbers.scenes,
    scenes_by_tag: index_tags(ordered),
    initial: source.variables.map(variable => variable.initial),
    scenes,
  }
}

// Each variable's number is its position in the draft, and no other name has one.
spec fn numbers_variables(numbers: Map<Text, Size>, source: Draft) -> Bool {
  source.variable_numbers() returns _
    and identical(numbers, source.variable_numbers())
    and (every number, variable in source.variables { numbers.get(variable.name) == number })
    and every name, number in numbers {
      number < source.variables.size and source.variables[number].name == name
    }
}

fn number_variables(source: Draft) -> Map<Text, Size> {
  claim if succeeds { numbers_variables(result, source) }

  numbers = source.variable_numbers()
  for number, variable in source.variables {
    check_variable(variable)
    if numbers.get(variable.name) != number {
      fail invalid("two variables are named '{variable.name}'")
    }
  }

  numbers
}

fn start_first(scenes: [draft.Scene]) -> List<draft.Scene> {
  claim if succeeds {
    result.size == scenes.size and (result.is_empty() or result[story.start].name == start_name)
  }

  claim if succeeds {
    every scene in result {
      any other in scenes { identical(scene, other) }
    }
  }

  claim if succeeds {
    every scene in scenes {
      any other in result { identical(scene, other) }
    }
  }

  var ordered = copy scenes
  if ordered.is_empty() { return ordered }
  position = ordered.find_where(scene => scene.name == start_name)
    else fail invalid("the story needs a scene named '{start_name}'")
  ordered.swap(story.start, position)
  ordered
}

fn number_scenes(scenes: [draft.Scene]) -> Map<Text, Size> {
  claim if succeeds {
    every number, scene in scenes { result.get(scene.name) == number }
  }

  claim if succeeds {
    every name, number in result { number < scenes.size and scenes[number].name == name }
  }

  var numbers = Map<Text, Size>()
  for number, scene in scenes {
    if numbers.has(scene.name) { fail invalid("two scenes are named '{scene.name}'") }
    numbers[scene.name] = number
  }

  numbers
}

fn index_tags(scenes: [draft.Scene]) -> Map<Text, List<Size>> {
  claim if scenes.is_empty() { result.is_empty() }
  claim every tag: draft.Name {
    every number, scene in scenes {
      translation.is_listed(result, tag, number) == scene.tags.has(tag)
    }
  }

  var scenes_by_tag = Map<Text, List<Size>>()
  for number, scene in scenes {
    for at, tag in scene.tags {
      invariant every name: draft.Name {
        every other in 0..scenes.size {
          translation.is_listed(scenes_by_tag, name, other)
            == ((other < number and scenes[other].tags.has(name))
              or (other == number and scene.tags[..at].has(name)))
        }
      }

      scenes_by_tag.get_or_insert(tag, []).push(number)
    }
  }

  scenes_by_tag
}

fn check_variable(variable: draft.Variable) {
  if not condition.is_variable_name(variable.name) {
    fail invalid("'{variable.name}' can't be the name of a variable")
  }

  if not variable.allows(variable.initial) {
    fail invalid("'{variable.name}' has to begin between its min and its max")
  }
}

fn scene_of(written: draft.Scene, source: Draft, numbers: Numbers) -> Scene {
  proved require numbers_variables(numbers.variables, source)
  claim if succeeds {
    translation.is_scene_of(result, written, source, numbers.scenes)
  }

  var choices = List<Choice>()
  for position, choice in written.choices {
    choices.push(choice_of(choice, source, numbers) catch refusal {
      fail invalid("scene '{written.name}', choice {position}: {refusal.message}")
    })
  }

  Scene { name: written.name, choices }
}

fn choice_of(written: draft.Choice, source: Draft, numbers: Numbers) -> Choice {
  proved require numbers_variables(numbers.variables, source)
  claim if succeeds {
    translation.is_choice_of(result, written, source, numbers.scenes)
  }

  to = numbers.scenes.get(written.to) else fail invalid("there is no scene '{written.to}'")
  when = condition.parse(written.when, numbers.variables) catch e {
    fail invalid("{e.message}, at column {e.column} of its condition")
  }

  Choice { label: written.label, when, effects: effects_of(written, source, numbers), to }
}

fn effects_of(written: draft.Choice, source: Draft, numbers: Numbers) -> List<Effect> {
  proved require numbers_variables(numbers.variables, source)
  claim if succeeds { translation.are_effects_of(result, written, source) }

  var effects = List<Effect>()
  for name, value in written.set {
    invariant every number, declared in source.variables {
      every before: Value {
        meaning.changed(effects, number, before)
          == if _rest.has(declared.name) {
            before
          } else {
            written.set.get(declared.name) else before
          }
      }
    }

    variable = numbers.variable(name)
    if not source.variables[variable].allows(value) { fail invalid("'{name}' can't be {value}") }
    effects.push(Effect { variable, change: :set(value) })
  }

  for name, amount in written.add {
    invariant every number, declared in source.variables {
      every before: Value {
        meaning.changed(effects, number, before)
          == if _rest.has(declared.name) {
            written.set.get(declared.name) else before
          } else {
            draft_meaning.value_after(written, declared, before)
          }
      }
    }

    if written.set.has(name) { fail invalid("'{name}' is both set and added to") }
    variable = numbers.variable(name)
    declared = source.variables[variable]
    effects.push(Effect { variable, change: :add(amount, declared.min, declared.max) })
  }

  effects
}

fn Numbers.variable(self, name: Str) -> Size {
  @variables.get(name) else fail invalid("there is no variable '{name}'")
}

// ## Questions

pub data InvalidQuestion { message: Text }

// A name that the story doesn't have is refused, or a typo would be reported as unreachable.
pub fn question_of(source: draft.Question, compiled: Story) -> Question fails InvalidQuestion {
  claim if succeeds {
    every whole: Draft {
      if translation.is_story_of(compiled, whole) {
        translation.is_question_of(result, source, compiled, whole)
      }
    }
  }

  targets = scenes_at(source.reach, compiled)
  barriers = if source.before is some(place) { scenes_at(place, compiled) } else { BitSet.new() }
  when = condition.parse(source.when, compiled.variable_numbers) catch e {
    fail InvalidQuestion { message: "{e.message}, at column {e.column} of the condition" }
  }

  Question { targets, when, barriers }
}

fn scenes_at(place: draft.Place, compiled: Story) -> BitSet {
  claim if succeeds {
    every source: Draft {
      if translation.is_story_of(compiled, source) {
        not compiled.scenes.is_empty()
          and translation.are_scenes_at(result, place, compiled, source)
      }
    }
  }

  match place {
    :scene(name) => {
      number = compiled.scene_numbers.get(name)
        else fail InvalidQuestion { message: "there is no scene '{name}'" }
      BitSet.of([number])
    }
    :tag(tag) => {
      numbers = compiled.scenes_by_tag.get(tag)
        else fail InvalidQuestion { message: "no scene has the tag '{tag}'" }
      BitSet.of(numbers)
    }
  }
}
