// What a check has to settle. A suspect is something that may belong in one of a report's lists.
import bitset { BitSet }
import json { Json }
import ./check_meaning { has_every_fault, is_fault, is_in_story, is_witness }
import ./condition { Condition, Value }
import ./limits { Cause }
import ./meaning
import ./offer { Span }
import ./prospect { Prospect }
import ./story { Choice, ChoiceNumber, Question, Story }

pub type ListName = dead_scenes | dead_choices | stuck | trapped

pub ListName is Json

// `choice` is 0 unless the list is `dead_choices`.
pub data Suspect { list: ListName, scene: Size, choice: Size = 0 }

// The least and the greatest value that a reader can have in some scene.
pub data Range { variable: Size, least: Value, greatest: Value }

// The choices that leave a reader stuck or trapped, unless there are too many for a playthrough.
pub type Way = List<ChoiceNumber>?

pub type Ruling =
  | cleared  // It doesn't belong in its list.
  | dead_scene
  | dead_choice(List<Range>)  // one for each variable that its condition names
  | stuck(Way)
  | trapped(Way)
  | unknown(Cause)

// Lists them in a report's order, leaving out what's ruled out without playing the story.
pub fn all(explored: Story, prospects: [Prospect]) -> List<Suspect> {
  proved require prospect.are_true(explored, prospects)
  claim has_every_fault(explored, result)
  claim every suspect in result { is_in_story(explored, suspect) }

  bounds = offer.bounds_of(explored)
  var suspects = List<Suspect>()
  for scene in 0..explored.scenes.size {
    invariant every suspect: Suspect {
      if suspect.scene < scene and is_in_story(explored, suspect) and is_fault(explored, suspect) {
        suspects.has(suspect)
      }
    }

    suspects.append(in_scene(explored, prospects, bounds, scene))
  }

  suspects.sorted_by(suspect => (Int(suspect.list), explored.scenes[suspect.scene].name[..]))
}

fn in_scene(explored: Story, prospects: [Prospect], bounds: [Span], scene: Size) -> List<Suspect> {
  proved require prospect.are_true(explored, prospects), offer.are_bounds_of(explored, bounds)
  claim every suspect in result { is_in_story(explored, suspect) }
  claim every suspect: Suspect {
    if suspect.scene == scene and is_in_story(explored, suspect) and is_fault(explored, suspect) {
      result.has(suspect)
    }
  }

  here = explored.scenes[scene]
  var suspects = List<Suspect>()
  for number, choice in here.choices {
    invariant every suspect in suspects { is_in_story(explored, suspect) }
    invariant every earlier in 0..number {
      here.choices[earlier].when is :always
        or suspects.has(Suspect { list: :dead_choices, scene, choice: Size(earlier) })
    }

    if choice.when is not :always {
      suspects.push(Suspect { list: :dead_choices, scene, choice: number })
    }
  }

  prove check_meaning.leads_to(explored, [], story.start)
  if scene != story.start { suspects.push(Suspect { list: :dead_scenes, scene }) }
  if not here.choices.is_empty()
      and not here.always_has_choice()
      and not offer.leaves_nobody_out(here.choices, bounds) {
    suspects.push(Suspect { list: :stuck, scene })
  }

  if prospects[scene] is not :safe(_) { suspects.push(Suspect { list: :trapped, scene }) }
  suspects
}

// Adds the variables that have to be known in its scene. Being trapped depends on later scenes too,
// so that's left to the caller.
pub fn Suspect.add_variables_to(self, explored: Story, edit variables: BitSet) {
  choices = explored.scenes[@scene].choices
  match @list {
    :dead_scenes | :trapped => {}
    :dead_choices => choices[@choice].when.add_variables_to(edit variables)
    :stuck => for choice in choices { choice.when.add_variables_to(edit variables) }
  }
}

// The question that a writer could ask to settle it, if there's one. An example shows that a scene
// or a choice isn't dead, or that a reader can be stuck or trapped.
pub fn Suspect.question(self, explored: Story, prospects: [Prospect]) -> Question? {
  proved require prospect.are_true(explored, prospects)
  claim if result is some(question) {
    every choices: List<ChoiceNumber> {
      meaning.is_example(explored, question, choices) == is_witness(explored, self, choices)
    }
  }

  choices = explored.scenes[@scene].choices
  when: Condition = match @list {
    :dead_scenes => :always
    :dead_choices => choices[@choice].when
    :stuck => if choices.is_empty() { return none } else { none_on_offer(choices) }
    :trapped => if prospects[@scene] is :doomed { :always } else { return none }
  }

  question = Question { targets: BitSet.of([@scene]), when, barriers: BitSet.new() }
  prove every made: List<ChoiceNumber> {
    meaning.is_example(explored, question, made) == is_witness(explored, self, made)
  } by {
    check_meaning.plays_as_question(explored, question, made)
  }

  question
}

fn none_on_offer(choices: [Choice]) -> Condition {
  claim every reader: meaning.Position {
    meaning.is_true(result, reader.values)
      == every choice in choices { not meaning.is_true(choice.when, reader.values) }
  }

  var test = Condition.always
  for choice in choices { test = :both(test, :negation(choice.when)) }

  test
}
