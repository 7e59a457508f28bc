// What a check has to settle. A suspect is something that may belong in one of a report's lists.
import bitset { BitSet }
import json { Json }
import ./condition { Condition, Value }
import ./prospect { Prospect }
import ./story { Choice, ChoiceNumber, Question, Story }
import ./verdict { Cause }

pub type ListName = dead_scenes | dead_choices | stuck | trapped

pub ListName is Json

// `choice` is 0 unless the list is `dead_choices`.
pub data Suspect { list: ListName, scene: Size, choice: Size = 0 }

// The least and the greatest value that a reader can have in some scene.
pub data Range { variable: Size, least: Value, greatest: Value }

// The choices that leave a reader stuck or trapped, unless there are too many for a playthrough.
pub type Way = List<ChoiceNumber>?

pub type Ruling =
  | cleared  // It doesn't belong in its list.
  | dead_scene
  | dead_choice(List<Range>)  // one for each variable that its condition names
  | stuck(Way)
  | trapped(Way)
  | unknown(Cause)

// Lists them in a report's order, leaving out what's ruled out without playing the story.
pub fn all(explored: Story, prospects: [Prospect]) -> List<Suspect> {
  var suspects = List<Suspect>()
  for scene, here in explored.scenes {
    if scene != story.start { suspects.push(Suspect { list: :dead_scenes, scene }) }
    for choice in 0..here.choices.size {
      if here.choices[choice].when is not :always {
        suspects.push(Suspect { list: :dead_choices, scene, choice })
      }
    }

    if not here.choices.is_empty() and not here.always_has_choice() {
      suspects.push(Suspect { list: :stuck, scene })
    }

    if prospects[scene] is not :safe(_) { suspects.push(Suspect { list: :trapped, scene }) }
  }

  suspects.sorted_by(suspect => (Int(suspect.list), explored.scenes[suspect.scene].name[..]))
}

// Adds the variables that have to be known in its scene. Being trapped depends on later scenes too,
// so that's left to the caller.
pub fn Suspect.add_variables_to(self, explored: Story, edit variables: BitSet) {
  choices = explored.scenes[@scene].choices
  match @list {
    :dead_scenes | :trapped => {}
    :dead_choices => choices[@choice].when.add_variables_to(edit variables)
    :stuck => for choice in choices { choice.when.add_variables_to(edit variables) }
  }
}

// The question that a writer could ask to settle it, if there's one. An example shows that a scene
// or a choice isn't dead, or that a reader can be stuck or trapped.
pub fn Suspect.question(self, explored: Story, prospects: [Prospect]) -> Question? {
  choices = explored.scenes[@scene].choices
  when: Condition = match @list {
    :dead_scenes => :always
    :dead_choices => choices[@choice].when
    :stuck => none_on_offer(choices)
    :trapped => if prospects[@scene] is :doomed { :always } else { return none }
  }

  Question { targets: BitSet.of([@scene]), when, barriers: BitSet.new() }
}

fn none_on_offer(choices: [Choice]) -> Condition {
  var test = Condition.always
  for choice in choices { test = :both(test, :negation(choice.when)) }
  test
}
