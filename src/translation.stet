// What it is for a compiled story or question to say the same as the draft's, and why the two then
// have the same examples. This carries a verdict from meaning.stet over to draft_meaning.stet.
import bitset { BitSet }
import ./condition { Value }
import ./draft { Draft }
import ./draft_meaning { parsed, scene_named }
import ./meaning
import ./story { Choice, ChoiceNumber, Effect, Question, Scene, Story }

pub spec fn are_effects_of(effects: [Effect], written: draft.Choice, source: Draft) -> Bool {
  every number, variable in source.variables {
    every before: Value {
      meaning.changed(effects, number, before)
        == draft_meaning.value_after(written, variable, before)
    }
  }
}

pub spec fn is_choice_of(
  choice: Choice,
  written: draft.Choice,
  source: Draft,
  scene_numbers: Map<Text, Size>,
) -> Bool {
  choice.label == written.label
    and scene_numbers.get(written.to) == choice.to
    and parsed(source, written.when) == choice.when
    and are_effects_of(choice.effects, written, source)
}

pub spec fn is_scene_of(
  scene: Scene,
  written: draft.Scene,
  source: Draft,
  scene_numbers: Map<Text, Size>,
) -> Bool {
  scene.name == written.name
    and scene.choices.size == written.choices.size
    and every at, choice in scene.choices {
      is_choice_of(choice, written.choices[at], source, scene_numbers)
    }
}

pub spec fn is_listed(scenes_by_tag: Map<Text, List<Size>>, tag: Text, number: Int) -> Bool {
  scenes_by_tag.get(tag) is some(numbers) and any listed in numbers { listed == number }
}

// The scene with this number is the draft's scene of that name, and is listed under just its tags.
pub spec fn has_scene_at(compiled: Story, source: Draft, number: Int) -> Bool {
  scene = compiled.scenes.get(number) else return false
  written = scene_named(source, scene.name) else return false
  compiled.scene_numbers.get(scene.name) is some(own)
    and own == number
    and is_scene_of(scene, written, source, compiled.scene_numbers)
    and every tag: draft.Name {
      is_listed(compiled.scenes_by_tag, tag, number) == written.tags.has(tag)
    }
}

pub spec fn is_story_of(compiled: Story, source: Draft) -> Bool {
  compiled.revision == source.revision
    and source.variable_numbers() returns _
    and identical(compiled.variable_numbers, source.variable_numbers())
    and compiled.initial == source.variables.map(variable => variable.initial)
    and compiled.scenes.size == source.scenes.size
    and (not compiled.scenes.is_empty() or compiled.scenes_by_tag.is_empty())
    and (compiled.scenes.is_empty() or compiled.scenes[story.start].name == "start")
    and (every name, number in compiled.scene_numbers {
      number < compiled.scenes.size and compiled.scenes[number].name == name
    })
    and every number in 0..compiled.scenes.size { has_scene_at(compiled, source, number) }
}

// ## Questions

pub spec fn are_scenes_at(
  numbers: BitSet,
  place: draft.Place,
  compiled: Story,
  source: Draft,
) -> Bool {
  every number, scene in compiled.scenes {
    scene_named(source, scene.name) is some(written)
      and numbers.has(number) == draft_meaning.is_at(written, place)
  }
}

pub spec fn is_question_of(
  question: Question,
  written: draft.Question,
  compiled: Story,
  source: Draft,
) -> Bool {
  not compiled.scenes.is_empty()
    and are_scenes_at(question.targets, written.reach, compiled, source)
    and parsed(source, written.when) == question.when
    and if written.before is some(place) {
      are_scenes_at(question.barriers, place, compiled, source)
    } else {
      every number in 0..compiled.scenes.size { not question.barriers.has(number) }
    }
}

// ## The two play alike

proof fn same_values_after(choice: Choice, written: draft.Choice, source: Draft, values: [Value]) {
  require are_effects_of(choice.effects, written, source), values.size == source.variables.size
  claim meaning.values_after(choice, values) == draft_meaning.values_after(source, written, values)
}

// Any choices lead a reader to the same place in both, or can't be played through in either.
proof fn same_reader(
  compiled: Story,
  source: Draft,
  question: Question,
  written: draft.Question,
  choices: [ChoiceNumber],
) {
  require is_story_of(compiled, source), is_question_of(question, written, compiled, source)
  claim match meaning.position_after(compiled, question, choices) {
    some(position) => draft_meaning.reader_after(source, written, choices) is some(reader)
      and position.scene < compiled.scenes.size
      and reader.scene == compiled.scenes[position.scene].name
      and reader.values == position.values
      and position.values.size == source.variables.size
    none => draft_meaning.reader_after(source, written, choices) is none
  }

  if choices.last() is some(last) {
    earlier = choices[..choices.size - 1]
    same_reader(compiled, source, question, written, earlier)
    if meaning.position_after(compiled, question, earlier) is some(position) {
      scene = compiled.scenes[position.scene]
      prove has_scene_at(compiled, source, position.scene)
      if scene_named(source, scene.name) is some(own) and last < scene.choices.size {
        choice = scene.choices[last]
        same_values_after(choice, own.choices[last], source, position.values)
      }
    }
  }
}

pub proof fn same_examples(
  compiled: Story,
  source: Draft,
  question: Question,
  written: draft.Question,
) {
  require is_story_of(compiled, source), is_question_of(question, written, compiled, source)
  claim every choices: List<ChoiceNumber> {
    meaning.is_example(compiled, question, choices)
      == draft_meaning.is_example(source, written, choices)
  } by {
    same_reader(compiled, source, question, written, choices)
  }
}
