// Why a chart that passes the audit tells the truth about the story's readers.
part of chart

// ## What the audit establishes

spec fn is_followed(found: Chart, scene: Size, choice: Choice) -> Bool {
  here = found.focuses.get(scene) else return false
  next = found.focuses.get(choice.to) else return false
  next.is_ahead or (here.is_watched and next.is_watched)
}

spec fn keeps_choice(found: Chart, scene: Size, choice: Choice) -> Bool {
  here = found.focuses.get(scene) else return false
  next = found.focuses.get(choice.to) else return false
  follows = is_followed(found, scene, choice)
  (not has_all_readers(found, choice.to) or (follows and has_all_readers(found, scene)))
    and (not (follows or here.is_watched) or reads_only(choice.when, here.live))
    and (not follows or every variable in next.live {
      here.live.has(variable) or overwrites(choice.effects, variable)
    })
}

spec fn keeps_choices(found: Chart, scene: Size) -> Bool {
  every choice in choices_in(found.explored, scene) { keeps_choice(found, scene, choice) }
}

// The step takes this reader, who is in the state that it's made from, to this state.
spec fn step_leads(found: Chart, step: Step, reader: Position, scene: Size, at: Size) -> Bool {
  choice = choices_in(found.explored, step.from.scene).get(step.choice) else return false
  is_true(choice.when, reader.values) and stands_for(found, scene, at, after_choice(reader, choice))
}

spec fn step_holds(found: Chart, scene: Size, at: Size) -> Bool {
  step = step_at(found, scene, at) else return true
  if step.length == 0 {
    return stands_for(found, scene, at, Position {
      scene: story.start,
      values: found.explored.initial,
    })
  }

  earlier = step_at(found, step.from.scene, step.from.at) else return false
  step.from.at < state_count(found, step.from.scene)
    and earlier.length + 1 == step.length
    and every reader: Position {
      if stands_for(found, step.from.scene, step.from.at, reader) {
        step_leads(found, step, reader, scene, at)
      }
    }
}

spec fn leads_to_covered(found: Chart, reader: Position, choice: Choice) -> Bool {
  not has_all_readers(found, choice.to)
    or not is_true(choice.when, reader.values)
    or is_covered(found, after_choice(reader, choice))
}

spec fn is_closed(found: Chart, scene: Size, at: Size) -> Bool {
  every reader: Position {
    every choice in choices_in(found.explored, scene) {
      if stands_for(found, scene, at, reader) { leads_to_covered(found, reader, choice) }
    }
  }
}

// The prospect of the reader's scene, or one of its states, gives the reader this fate.
spec fn has_fate(found: Chart, reader: Position, fate: Fate) -> Bool {
  prospect = found.prospects.get(reader.scene) else return false
  match prospect {
    :safe(number) => fate == :escapes(number)
    :doomed => fate is :trapped
    :mixed => any at in 0..state_count(found, reader.scene) {
      stands_for(found, reader.scene, at, reader) and fate_at(found, reader.scene, at) == fate
    }
  }
}

spec fn bears_out(found: Chart, reader: Position, fate: Fate) -> Bool {
  choices = choices_in(found.explored, reader.scene)
  match fate {
    :unsettled => true
    :trapped => can_go_on(found.explored, reader) and every choice in choices {
      if is_true(choice.when, reader.values) {
        has_fate(found, after_choice(reader, choice), :trapped)
      }
    }
    :escapes(distance) => not can_go_on(found.explored, reader) or any choice in choices {
      is_true(choice.when, reader.values)
        and escapes_sooner(found, after_choice(reader, choice), distance)
    }
  }
}

spec fn escapes_sooner(found: Chart, reader: Position, distance: Size) -> Bool {
  any nearer: Size {
    nearer < distance and has_fate(found, reader, :escapes(nearer))
  }
}

spec fn fate_holds(found: Chart, scene: Size, at: Size) -> Bool {
  every reader: Position {
    if stands_for(found, scene, at, reader) { bears_out(found, reader, fate_at(found, scene, at)) }
  }
}

spec fn state_holds(found: Chart, scene: Size, at: Size) -> Bool {
  step_holds(found, scene, at)
    and fate_holds(found, scene, at)
    and (not has_all_readers(found, scene) or is_closed(found, scene, at))
}

spec fn has_passed(found: Chart) -> Bool {
  first = Position { scene: story.start, values: found.explored.initial }
  (not has_all_readers(found, story.start) or is_covered(found, first))
    and every scene in 0..found.explored.scenes.size {
      keeps_choices(found, scene)
        and every at in 0..state_count(found, scene) { state_holds(found, scene, at) }
    }
}

// ## One reader stands for all who are in a state

pub proof fn same_offer(found: Chart, scene: Size, at: Size, test: Condition, one: Position) {
  require stands_for(found, scene, at, one), reads_only(test, found.focuses[scene].live)
  claim every other: Position {
    if stands_for(found, scene, at, other) {
      is_true(test, other.values) == is_true(test, one.values)
    }
  } by {
    // Two readers in one state agree on its live variables, which are all that the test reads.
    if stands_for(found, scene, at, other) {
      audit.same_truth(test, found.focuses[scene].live, one.values, other.values)
    }
  }
}

proof fn same_state_after(
  found: Chart,
  scene: Size,
  at: Size,
  choice: Choice,
  one: Position,
  other: Position,
) {
  require stands_for(found, scene, at, one), stands_for(found, scene, at, other)
  require keeps_choice(found, scene, choice), is_followed(found, scene, choice)
  claim is_true(choice.when, one.values) == is_true(choice.when, other.values)
  claim every next: Size {
    if stands_for(found, choice.to, next, after_choice(one, choice)) {
      stands_for(found, choice.to, next, after_choice(other, choice))
    }
  }

  same_offer(found, scene, at, choice.when, one)
  after_one = meaning.values_after(choice, one.values)
  after_other = meaning.values_after(choice, other.values)
  prove every variable in found.focuses[choice.to].live {
    after_one.get(variable) == after_other.get(variable)
  } by {
    if variable < one.values.size {
      audit.overwriting_forgets(
        choice.effects,
        variable,
        one.values[variable],
        other.values[variable],
      )
    }
  }
}

// ## From one choice to any number

proof fn way_leads(found: Chart, scene: Size, at: Size) {
  require has_passed(found), at < state_count(found, scene)
  claim is_reached(found, scene, at)
  decreases step_at(found, scene, at)?.length else 0

  if step_at(found, scene, at) is some(step) and step.length > 0 {
    way_leads(found, step.from.scene, step.from.at)
  }
}

proof fn stays_covered(found: Chart, choices: [ChoiceNumber]) {
  require has_passed(found)
  claim if reader_after(found.explored, choices) is some(reader)
      and has_all_readers(found, reader.scene) {
    is_covered(found, reader)
  }

  if not choices.is_empty() { stays_covered(found, choices[..choices.size - 1]) }
}

proof fn fates_hold_for(found: Chart, count: Size) {
  require has_passed(found), prospect.are_true(found.explored, found.prospects)
  claim every reader: Position { is_true_for(found, reader, count) }

  if count > 0 { fates_hold_for(found, count - 1) }
  prove every reader: Position {
    every at in 0..state_count(found, reader.scene) {
      if stands_for(found, reader.scene, at, reader) {
        allows(found, reader, fate_at(found, reader.scene, at), count)
      }
    }
  }
}
