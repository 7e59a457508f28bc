// Why evidence that passes the audit rules out every playthrough.
part of audit

// ## What the audit establishes

spec fn is_ahead(evidence: Evidence, number: Size, scene: Size) -> Bool {
  scene < evidence.outlooks.size and evidence.outlooks[scene].ahead.has(number)
}

// If a reader in this scene might be an example for the question, now or later, the outlook says
// so.
spec fn keeps_question(evidence: Evidence, scene: Size, number: Size) -> Bool {
  question = evidence.questions.get(number) else return true
  here = evidence.outlooks.get(scene) else return false
  played = evidence.explored.scenes.get(scene) else return false
  if not evidence.unreachable.has(number) or question.barriers.has(scene) { return true }
  if question.targets.has(scene) {
    return here.asked_here.has(number) and here.ahead.has(number)
  }

  here.ahead.has(number)
    or every choice in played.choices { not is_ahead(evidence, number, choice.to) }
}

spec fn keeps_questions(evidence: Evidence, scene: Size) -> Bool {
  played = evidence.explored.scenes.get(scene) else return false
  (every choice in played.choices { choice.to < evidence.outlooks.size })
    and every number in 0..evidence.questions.size { keeps_question(evidence, scene, number) }
}

pub spec fn reads_only(test: Condition, live: [Size]) -> Bool {
  every variable: Size {
    if meaning.reads(test, variable) { live.has(variable) }
  }
}

pub spec fn overwrites(effects: [Effect], variable: Size) -> Bool {
  any effect in effects { effect.variable == variable and effect.change is :set(_) }
}

// If the choice matters, the scene's live variables decide whether it's on offer and where it
// leads.
spec fn keeps_variables_for(evidence: Evidence, scene: Size, choice: Choice) -> Bool {
  here = evidence.outlooks.get(scene) else return false
  next = evidence.outlooks.get(choice.to) else return false
  if not next.ahead.has_any(here.ahead) { return true }
  reads_only(choice.when, here.live) and every variable in next.live {
    here.live.has(variable) or overwrites(choice.effects, variable)
  }
}

spec fn keeps_variables(evidence: Evidence, scene: Size) -> Bool {
  here = evidence.outlooks.get(scene) else return false
  played = evidence.explored.scenes.get(scene) else return false
  (every number in here.asked_here {
    number < evidence.questions.size and reads_only(evidence.questions[number].when, here.live)
  }) and every choice in played.choices { keeps_variables_for(evidence, scene, choice) }
}

spec fn outlooks_are_sound(evidence: Evidence) -> Bool {
  evidence.outlooks.size == evidence.explored.scenes.size
    and every scene in 0..evidence.outlooks.size {
      keeps_questions(evidence, scene) and keeps_variables(evidence, scene)
    }
}

// Whether the entry at this position of `seen` stands for this reader, for this question.
spec fn stands_for(
  evidence: Evidence,
  position: Size,
  number: Size,
  scene: Size,
  values: [Value],
) -> Bool {
  position < evidence.seen.size
    and scene < evidence.outlooks.size
    and evidence.seen.key_at(position).scene == scene
    and evidence.seen.value_at(position).has(number)
    and search.is_packing(
      evidence.seen.key_at(position).values,
      evidence.outlooks[scene].live,
      values,
    )
}

// The search has seen this reader, or didn't need to.
spec fn is_covered(evidence: Evidence, number: Size, scene: Size, values: [Value]) -> Bool {
  not is_ahead(evidence, number, scene) or any position in 0..evidence.seen.size {
    stands_for(evidence, position, number, scene, values)
  }
}

spec fn leads_to_covered(
  evidence: Evidence,
  number: Size,
  choice: Choice,
  values: [Value],
) -> Bool {
  not meaning.is_true(choice.when, values)
    or is_covered(evidence, number, choice.to, meaning.values_after(choice, values))
}

// This reader isn't an example, and is still covered after any choice.
spec fn is_closed(evidence: Evidence, number: Size, scene: Size, values: [Value]) -> Bool {
  here = evidence.outlooks.get(scene) else return false
  played = evidence.explored.scenes.get(scene) else return false
  question = evidence.questions.get(number) else return true
  not (here.asked_here.has(number) and meaning.is_true(question.when, values))
    and every choice in played.choices { leads_to_covered(evidence, number, choice, values) }
}

spec fn entry_is_closed(evidence: Evidence, position: Size) -> Bool {
  if position >= evidence.seen.size { return false }
  scene = evidence.seen.key_at(position).scene
  every number: Size {
    every values: List<Value> {
      if evidence.unreachable.has(number)
          and is_ahead(evidence, number, scene)
          and values.size == evidence.explored.initial.size
          and stands_for(evidence, position, number, scene, values) {
        is_closed(evidence, number, scene, values)
      }
    }
  }
}

// ## Merging states is safe

pub spec fn agree(live: [Size], a: [Value], b: [Value]) -> Bool {
  a.size == b.size and every variable in live { a.get(variable) == b.get(variable) }
}

pub proof fn same_truth(test: Condition, live: [Size], a: [Value], b: [Value]) {
  require reads_only(test, live), agree(live, a, b)
  claim meaning.is_true(test, a) == meaning.is_true(test, b)

  match test {
    :always | :compare(_, _, _) => {}
    :negation(inner) => same_truth(inner, live, a, b)
    :both(first, second) | :either(first, second) => {
      same_truth(first, live, a, b)
      same_truth(second, live, a, b)
    }
  }
}

pub proof fn overwriting_forgets(effects: [Effect], variable: Size, a: Value, b: Value) {
  claim if overwrites(effects, variable) {
    meaning.changed(effects, variable, a) == meaning.changed(effects, variable, b)
  }

  if not effects.is_empty() {
    overwriting_forgets(effects[..effects.size - 1], variable, a, b)
  }
}

// Readers who agree on the live variables are offered the same choice, and agree again after it.
proof fn same_way_on(
  evidence: Evidence,
  number: Size,
  scene: Size,
  choice: Choice,
  a: [Value],
  b: [Value],
) {
  require is_ahead(evidence, number, scene), keeps_variables_for(evidence, scene, choice)
  require agree(evidence.outlooks[scene].live, a, b), leads_to_covered(evidence, number, choice, a)
  claim leads_to_covered(evidence, number, choice, b)

  if is_ahead(evidence, number, choice.to) {
    same_truth(choice.when, evidence.outlooks[scene].live, a, b)

    after_a = meaning.values_after(choice, a)
    after_b = meaning.values_after(choice, b)
    prove every variable in evidence.outlooks[choice.to].live {
      after_a.get(variable) == after_b.get(variable)
    } by {
      if variable < a.size {
        overwriting_forgets(choice.effects, variable, a[variable], b[variable])
      }
    }
  }
}

proof fn closed_alike(evidence: Evidence, number: Size, scene: Size, a: [Value], b: [Value]) {
  require is_ahead(evidence, number, scene), keeps_variables(evidence, scene)
  require agree(evidence.outlooks[scene].live, a, b), is_closed(evidence, number, scene, a)
  claim is_closed(evidence, number, scene, b)

  here = evidence.outlooks[scene]
  if here.asked_here.has(number) { same_truth(evidence.questions[number].when, here.live, a, b) }
  if number < evidence.questions.size {
    prove every choice in evidence.explored.scenes[scene].choices {
      leads_to_covered(evidence, number, choice, b)
    } by {
      same_way_on(evidence, number, scene, choice, a, b)
    }
  }
}

proof fn one_reader_stands_for_all(evidence: Evidence, position: Size, reader: [Value]) {
  require position < evidence.seen.size, reader.size == evidence.explored.initial.size
  require keeps_variables(evidence, evidence.seen.key_at(position).scene)
  require search.is_packing(
    evidence.seen.key_at(position).values,
    evidence.outlooks[evidence.seen.key_at(position).scene].live,
    reader,
  )
  require every number: Size {
    if evidence.unreachable.has(number) and evidence.seen.value_at(position).has(number) {
      is_closed(evidence, number, evidence.seen.key_at(position).scene, reader)
    }
  }

  claim entry_is_closed(evidence, position)

  state = evidence.seen.key_at(position)
  prove every number: Size {
    every values: List<Value> {
      if evidence.unreachable.has(number)
          and is_ahead(evidence, number, state.scene)
          and values.size == reader.size
          and stands_for(evidence, position, number, state.scene, values) {
        is_closed(evidence, number, state.scene, values)
      }
    }
  } by {
    closed_alike(evidence, number, state.scene, reader, values)
  }
}

// ## No playthrough escapes

spec fn is_complete(evidence: Evidence, number: Size) -> Bool {
  number < evidence.questions.size
    and evidence.unreachable.has(number)
    and story.start < evidence.outlooks.size
    and outlooks_are_sound(evidence)
    and is_covered(evidence, number, story.start, evidence.explored.initial)
    and every position in 0..evidence.seen.size { entry_is_closed(evidence, position) }
}

// A reader is covered at the start. One who is covered is closed, and so is covered after the next
// choice too.
proof fn stays_covered(evidence: Evidence, number: Size, choices: [ChoiceNumber]) {
  require is_complete(evidence, number)
  claim if meaning.position_after(evidence.explored, evidence.questions[number], choices)
      is some(reader) {
    reader.scene < evidence.outlooks.size
      and reader.values.size == evidence.explored.initial.size
      and not evidence.questions[number].barriers.has(reader.scene)
      and is_covered(evidence, number, reader.scene, reader.values)
  }

  if not choices.is_empty() {
    earlier = choices[..choices.size - 1]
    stays_covered(evidence, number, earlier)
  }
}

// At a target the question is still ahead, so a covered reader is closed, and isn't an example.
proof fn is_no_example(evidence: Evidence, number: Size, choices: [ChoiceNumber]) {
  require is_complete(evidence, number)
  claim not meaning.is_example(evidence.explored, evidence.questions[number], choices)

  stays_covered(evidence, number, choices)
}

proof fn has_no_example(evidence: Evidence, number: Size) {
  require is_complete(evidence, number)
  claim meaning.is_unreachable(evidence.explored, evidence.questions[number])

  prove every choices: List<ChoiceNumber> {
    not meaning.is_example(evidence.explored, evidence.questions[number], choices)
  } by {
    is_no_example(evidence, number, choices)
  }
}
