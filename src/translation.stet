// When a compiled story says the same as the draft that it came from.
import ./condition { Value }
import ./draft { Draft }
import ./draft_meaning { parsed, scene_named }
import ./meaning
import ./story { Choice, Effect, Scene, Story }

// Each name has its position as its number, and nothing else has a number.
pub spec fn is_numbering(numbers: Map<Text, Size>, names: [draft.Name]) -> Bool {
  (every number, name in names { numbers.get(name) == number })
    and every name, number in numbers { number < names.size and names[number] == name }
}

pub spec fn are_effects_of(effects: [Effect], written: draft.Choice, source: Draft) -> Bool {
  every number, variable in source.variables {
    every before: Value {
      meaning.changed(effects, number, before)
        == draft_meaning.value_after(written, variable, before)
    }
  }
}

pub spec fn is_choice_of(
  choice: Choice,
  written: draft.Choice,
  source: Draft,
  scene_numbers: Map<Text, Size>,
) -> Bool {
  choice.label == written.label
    and scene_numbers.get(written.to) == choice.to
    and parsed(source, written.when) == choice.when
    and are_effects_of(choice.effects, written, source)
}

pub spec fn is_scene_of(
  scene: Scene,
  written: draft.Scene,
  source: Draft,
  scene_numbers: Map<Text, Size>,
) -> Bool {
  scene.name == written.name
    and scene.choices.size == written.choices.size
    and every at, choice in scene.choices {
      is_choice_of(choice, written.choices[at], source, scene_numbers)
    }
}

pub spec fn is_listed(scenes_by_tag: Map<Text, List<Size>>, tag: Text, number: Int) -> Bool {
  scenes_by_tag.get(tag) is some(numbers) and any listed in numbers { listed == number }
}

pub spec fn has_scene_at(compiled: Story, source: Draft, number: Int) -> Bool {
  scene = compiled.scenes.get(number) else return false
  written = scene_named(source, scene.name) else return false
  compiled.scene_numbers.get(scene.name) is some(own)
    and own == number
    and is_scene_of(scene, written, source, compiled.scene_numbers)
    and every tag: draft.Name {
      is_listed(compiled.scenes_by_tag, tag, number) == written.tags.has(tag)
    }
}

pub spec fn is_story_of(compiled: Story, source: Draft) -> Bool {
  compiled.revision == source.revision
    and source.variable_numbers() returns _
    and identical(compiled.variable_numbers, source.variable_numbers())
    and compiled.initial == source.variables.map(variable => variable.initial)
    and compiled.scenes.size == source.scenes.size
    and (compiled.scenes.is_empty() or compiled.scenes[story.start].name == "start")
    and (every name, number in compiled.scene_numbers {
      number < compiled.scenes.size and compiled.scenes[number].name == name
    })
    and every number in 0..compiled.scenes.size { has_scene_at(compiled, source, number) }
}
