// What a report's entries mean. The claims about checks are stated in these terms, so nothing here
// may call the code that those claims judge.
import ./condition { Condition, Value }
import ./draft { Draft }
import ./draft_meaning
import ./meaning { Position, is_true }
import ./protocol { Move }
import ./report { DeadChoice, Mishap, Report }
import ./story { Choice, ChoiceNumber, Question, Story }
import ./suspect { Range, Ruling, Suspect }
import ./translation

// ## Readers

pub spec fn choices_in(played: Story, scene: Size) -> [Choice] {
  here = played.scenes.get(scene) else return []
  here.choices
}

pub spec fn after_choice(reader: Position, choice: Choice) -> Position {
  Position { scene: choice.to, values: meaning.values_after(choice, reader.values) }
}

// Where a reader is after making these choices. It's none if one of them wasn't on offer.
pub spec fn reader_after(played: Story, choices: [ChoiceNumber]) -> Position? {
  last = choices.last() else return Position { scene: story.start, values: played.initial }
  before = try reader_after(played, choices[..choices.size - 1])
  choice = try choices_in(played, before.scene).get(last)
  if is_true(choice.when, before.values) { after_choice(before, choice) } else { none }
}

// It's false at an ending, and for a reader who is stuck.
pub spec fn can_go_on(played: Story, reader: Position) -> Bool {
  any choice in choices_in(played, reader.scene) { is_true(choice.when, reader.values) }
}

pub spec fn is_stuck(played: Story, reader: Position) -> Bool {
  not choices_in(played, reader.scene).is_empty() and not can_go_on(played, reader)
}

// Whether at most `count` choices can bring the reader to an ending, or leave them stuck.
pub spec fn can_stop_within(played: Story, reader: Position, count: Int) -> Bool {
  if not can_go_on(played, reader) { return true }
  count > 0 and any choice in choices_in(played, reader.scene) {
    is_true(choice.when, reader.values)
      and can_stop_within(played, after_choice(reader, choice), count - 1)
  }
}

pub spec fn is_trapped(played: Story, reader: Position) -> Bool {
  every count: Size { not can_stop_within(played, reader, count) }
}

// ## Suspects and rulings

pub spec fn leads_to(played: Story, choices: [ChoiceNumber], scene: Size) -> Bool {
  reader_after(played, choices) is some(reader) and reader.scene == scene
}

pub spec fn is_dead(played: Story, scene: Size) -> Bool {
  every choices: List<ChoiceNumber> { not leads_to(played, choices, scene) }
}

// Whether these choices show that the scene or the choice isn't dead, or that a reader can be stuck
// or trapped in the scene.
pub spec fn is_witness(played: Story, suspect: Suspect, choices: [ChoiceNumber]) -> Bool {
  reader = reader_after(played, choices) else return false
  reader.scene == suspect.scene and match suspect.list {
    :dead_scenes => true
    :dead_choices => choices_in(played, reader.scene).get(suspect.choice) is some(choice)
      and is_true(choice.when, reader.values)
    :stuck => is_stuck(played, reader)
    :trapped => is_trapped(played, reader)
  }
}

pub spec fn has_witness(played: Story, suspect: Suspect) -> Bool {
  any choices: List<ChoiceNumber> { is_witness(played, suspect, choices) }
}

// Whether it belongs in its list.
pub spec fn is_fault(played: Story, suspect: Suspect) -> Bool {
  match suspect.list {
    :dead_scenes => is_dead(played, suspect.scene)
    :dead_choices => not is_dead(played, suspect.scene) and not has_witness(played, suspect)
    :stuck | :trapped => has_witness(played, suspect)
  }
}

// What a variable holds after these choices, if they lead to this scene.
pub spec fn value_at(
  played: Story,
  choices: [ChoiceNumber],
  scene: Size,
  variable: Size,
) -> Value? {
  reader = try reader_after(played, choices)
  if reader.scene == scene { reader.values.get(variable) } else { none }
}

pub spec fn is_exact(played: Story, scene: Size, range: Range) -> Bool {
  (every choices: List<ChoiceNumber> {
    if value_at(played, choices, scene, range.variable) is some(value) {
      range.least <= value <= range.greatest
    }
  })
    and (any choices: List<ChoiceNumber> {
      value_at(played, choices, scene, range.variable) == range.least
    })
    and any choices: List<ChoiceNumber> {
      value_at(played, choices, scene, range.variable) == range.greatest
    }
}

// They're exact, and for just the variables that the choice's condition names.
pub spec fn are_ranges_for(played: Story, suspect: Suspect, ranges: [Range]) -> Bool {
  choice = choices_in(played, suspect.scene).get(suspect.choice) else return false
  (every range in ranges {
    meaning.reads(choice.when, range.variable) and is_exact(played, suspect.scene, range)
  })
    and every variable: Size {
      if meaning.reads(choice.when, variable) {
        any range in ranges { range.variable == variable }
      }
    }
}

pub spec fn is_shown_by(played: Story, suspect: Suspect, way: List<ChoiceNumber>?) -> Bool {
  is_fault(played, suspect)
    and if way is some(choices) { is_witness(played, suspect, choices) } else { true }
}

pub spec fn is_true_of(played: Story, suspect: Suspect, ruling: Ruling) -> Bool {
  match ruling {
    :cleared => not is_fault(played, suspect)
    :dead_scene => suspect.list is :dead_scenes and is_fault(played, suspect)
    :dead_choice(ranges) => suspect.list is :dead_choices
      and is_fault(played, suspect)
      and are_ranges_for(played, suspect, ranges)
    :stuck(way) => suspect.list is :stuck and is_shown_by(played, suspect, way)
    :trapped(way) => suspect.list is :trapped and is_shown_by(played, suspect, way)
    :unknown(_) => true
  }
}

// It's about one of the story's scenes, and one of that scene's choices if it names any.
pub spec fn is_in_story(played: Story, suspect: Suspect) -> Bool {
  suspect.scene < played.scenes.size
    and if suspect.list is :dead_choices {
      suspect.choice < choices_in(played, suspect.scene).size
    } else {
      suspect.choice == 0
    }
}

pub spec fn has_every_fault(played: Story, suspects: [Suspect]) -> Bool {
  every suspect: Suspect {
    if is_in_story(played, suspect) and is_fault(played, suspect) { suspects.has(suspect) }
  }
}

// ## Reports

pub spec fn is_named(played: Story, scene: Size, name: Text) -> Bool {
  played.scenes.get(scene) is some(here) and here.name == name
}

pub spec fn is_true_range(
  played: Story,
  scene: Size,
  test: Condition,
  name: Text,
  ends: (Value, Value),
) -> Bool {
  variable = played.variable_numbers.get(name) else return false
  meaning.reads(test, variable)
    and is_exact(played, scene, Range { variable, least: ends.0, greatest: ends.1 })
}

pub spec fn is_dead_choice_in(played: Story, scene: Size, entry: DeadChoice) -> Bool {
  choice = choices_in(played, scene).get(entry.choice) else return false
  is_named(played, scene, entry.scene)
    and is_fault(played, Suspect { list: :dead_choices, scene, choice: entry.choice })
    and entry.label == choice.label
    and (every name, ends in entry.ranges { is_true_range(played, scene, choice.when, name, ends) })
    and every variable: Size {
      if meaning.reads(choice.when, variable) {
        any name, _ in entry.ranges { played.variable_numbers.get(name) == variable }
      }
    }
}

// The moves are these choices, with the names that the story's writers gave them.
pub spec fn are_moves_for(played: Story, moves: [Move], choices: [ChoiceNumber]) -> Bool {
  every source: Draft {
    if translation.is_story_of(played, source) {
      draft_meaning.is_playthrough(source, moves, choices)
    }
  }
}

pub spec fn is_mishap_of(played: Story, suspect: Suspect, entry: Mishap) -> Bool {
  if not is_named(played, suspect.scene, entry.scene) or not is_fault(played, suspect) {
    return false
  }

  moves = entry.playthrough else return true
  any choices: List<ChoiceNumber> {
    is_witness(played, suspect, choices) and are_moves_for(played, moves, choices)
  }
}

pub spec fn says_only_truth(played: Story, lists: Report) -> Bool {
  (every name in lists.dead_scenes {
    any scene: Size { is_named(played, scene, name) and is_dead(played, scene) }
  })
    and (every entry in lists.dead_choices {
      any scene: Size { is_dead_choice_in(played, scene, entry) }
    })
    and (every entry in lists.stuck {
      any suspect: Suspect {
        suspect.list is :stuck and is_mishap_of(played, suspect, entry)
      }
    })
    and every entry in lists.trapped {
      any suspect: Suspect {
        suspect.list is :trapped and is_mishap_of(played, suspect, entry)
      }
    }
}

// It's in its list, or under `unknown`.
pub spec fn is_mentioned(played: Story, lists: Report, suspect: Suspect) -> Bool {
  here = played.scenes.get(suspect.scene) else return false
  (any entry in lists.unknown {
    entry.list == suspect.list
      and entry.scene == here.name
      and (suspect.list is not :dead_choices or entry.choice == suspect.choice)
  })
    or match suspect.list {
      :dead_scenes => lists.dead_scenes.has(here.name)
      :dead_choices => any entry in lists.dead_choices {
        entry.scene == here.name and entry.choice == suspect.choice
      }
      :stuck => any entry in lists.stuck { entry.scene == here.name }
      :trapped => any entry in lists.trapped { entry.scene == here.name }
    }
}

pub spec fn hides_nothing(played: Story, lists: Report) -> Bool {
  every suspect: Suspect {
    if is_in_story(played, suspect) and is_fault(played, suspect) {
      is_mentioned(played, lists, suspect)
    }
  }
}

pub spec fn is_report_on(source: Draft, lists: Report) -> Bool {
  any played: Story {
    translation.is_story_of(played, source)
      and says_only_truth(played, lists)
      and hides_nothing(played, lists)
  }
}

// ## Lemmas

// A question that has no barriers is about the same readers.
pub proof fn plays_as_question(played: Story, question: Question, choices: [ChoiceNumber]) {
  require every scene: Size { not question.barriers.has(scene) }
  claim meaning.position_after(played, question, choices) == reader_after(played, choices)

  if not choices.is_empty() {
    plays_as_question(played, question, choices[..choices.size - 1])
  }
}
