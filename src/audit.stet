// Confirms that a search was complete, before anything is called unreachable. It trusts neither the
// search nor the outlooks, so a bug in those can't give a wrong verdict.
//
// The states that were seen have to include the start and every state that a choice leads to from
// them, and none may be an example. That says something about real readers only if the outlooks
// left out no question and no variable that matters, so those are checked too.
part proofs/audit

import bitset { BitSet }
import ./condition { Condition, Operand, Value }
import ./meaning
import ./outlook { Outlook }
import ./search { State }
import ./story { Choice, ChoiceNumber, Effect, Question, Story }

pub data Evidence {
  explored: read Story,
  questions: [Question],
  outlooks: [Outlook],
  seen: read Map<State, BitSet>,
  unreachable: read BitSet,  // the questions that are said to have no example
}

pub fn Evidence.is_conclusive(self) -> Bool {
  // No list of choices is an example for any of those questions.
  claim if result {
    every number, question in @questions {
      if @unreachable.has(number) { meaning.is_unreachable(@explored, question) }
    }
  }

  if @explored.scenes.is_empty() or @outlooks.size != @explored.scenes.size { return false }
  for scene in 0..@outlooks.size {
    if not @check_questions_ahead(scene) or not @check_live_variables(scene) { return false }
  }

  if not @check_start() { return false }
  for position in 0..@seen.size {
    if not @check_state(position) { return false }
  }

  prove every number, question in @questions {
    if @unreachable.has(number) { meaning.is_unreachable(@explored, question) }
  } by {
    has_no_example(self, number)
  }

  true
}

// ## The outlooks

fn Evidence.check_questions_ahead(self, scene: Size) -> Bool {
  require scene < @outlooks.size, @outlooks.size == @explored.scenes.size
  claim if result { keeps_questions(self, scene) }

  choices = @explored.scenes[scene].choices
  var onward = BitSet.new()
  for at, choice in choices {
    invariant every earlier in choices[..at] {
      earlier.to < @outlooks.size and onward.has_all(@outlooks[earlier.to].ahead)
    }

    onward.add_all(@outlooks[choice.to].ahead)
  }

  here = @outlooks[scene]
  asked_here = BitSet.of(here.asked_here)
  for number, question in @questions {
    if not @unreachable.has(number) or question.barriers.has(scene) { continue }
    is_target = question.targets.has(scene)
    if is_target and not asked_here.has(number) { return false }
    if (is_target or onward.has(number)) and not here.ahead.has(number) { return false }
  }

  true
}

fn Evidence.check_live_variables(self, scene: Size) -> Bool {
  require scene < @outlooks.size, @outlooks.size == @explored.scenes.size
  claim if result { keeps_variables(self, scene) }

  here = @outlooks[scene]
  live = BitSet.of(here.live)
  for number in here.asked_here {
    if not has_variables_of(live, @questions[number].when) { return false }
  }

  choices = @explored.scenes[scene].choices
  for choice in choices {
    next = @outlooks[choice.to]
    if not next.ahead.has_any(here.ahead) { continue }
    if not has_variables_of(live, choice.when) { return false }
    if not next.live.all(variable => live.has(variable) or is_set_by(choice.effects, variable)) {
      return false
    }
  }

  true
}

pub fn has_variables_of(live: BitSet, test: Condition) -> Bool {
  claim if result {
    every variable: Size {
      if meaning.reads(test, variable) { live.has(variable) }
    }
  }

  match test {
    :always => true
    :compare(left, _, right) => has_variable_of(live, left) and has_variable_of(live, right)
    :negation(inner) => has_variables_of(live, inner)
    :both(first, second) | :either(first, second) =>
      has_variables_of(live, first) and has_variables_of(live, second)
  }
}

fn has_variable_of(live: BitSet, operand: Operand) -> Bool {
  if operand is :variable(variable) { live.has(variable) } else { true }
}

pub fn is_set_by(effects: [Effect], variable: Size) -> Bool {
  claim result == overwrites(effects, variable)

  effects.any(effect => effect.variable == variable and effect.change is :set(_))
}

// ## The states

fn Evidence.check_start(self) -> Bool {
  require story.start < @outlooks.size
  claim if result {
    every number: Size {
      if @unreachable.has(number) { is_covered(self, number, story.start, @explored.initial) }
    }
  }

  first = State {
    scene: story.start,
    values: search.packed(@outlooks[story.start].live, @explored.initial),
  }

  @was_seen(first, @unreachable)
}

fn Evidence.check_state(self, position: Size) -> Bool {
  proved require position < @seen.size, outlooks_are_sound(self)
  claim if result { entry_is_closed(self, position) }

  state = @seen.key_at(position)
  here = @outlooks[state.scene]
  var asked = copy @seen.value_at(position)
  asked.retain_all(@unreachable)
  if asked.is_empty() { return true }

  // One reader stands for all who are in this state.
  values = search.unpacked(here.live, state.values, @explored.initial.size)
  if search.packed(here.live, values) != state.values { return false }
  if not @check_reader(state.scene, values, asked) { return false }
  proof one_reader_stands_for_all(self, position, values)
  true
}

fn Evidence.check_reader(self, scene: Size, values: [Value], asked: BitSet) -> Bool {
  require scene < @outlooks.size, @outlooks.size == @explored.scenes.size
  claim if result {
    every number: Size {
      if asked.has(number) { is_closed(self, number, scene, values) }
    }
  }

  if @outlooks[scene].asked_here.any(
    number => asked.has(number) and @questions[number].when.holds(values)
  ) {
    return false
  }

  choices = @explored.scenes[scene].choices
  for at, choice in choices {
    invariant every number: Size {
      every earlier in choices[..at] {
        if asked.has(number) { leads_to_covered(self, number, earlier, values) }
      }
    }

    if not @check_choice(choice, values, asked) { return false }
  }

  true
}

fn Evidence.check_choice(self, choice: Choice, values: [Value], asked: BitSet) -> Bool {
  claim if result {
    every number: Size {
      if asked.has(number) { leads_to_covered(self, number, choice, values) }
    }
  }

  next = @outlooks[choice.to]
  if not asked.has_any(next.ahead) or not choice.when.holds(values) { return true }
  @was_seen(search.state_after(choice, values, next.live), asked)
}

// Whether the state was seen with each of these questions that's still ahead there.
fn Evidence.was_seen(self, state: State, asked: BitSet) -> Bool {
  var needed = copy asked
  needed.retain_all(@outlooks[state.scene].ahead)
  position = @seen.position(state) else return needed.is_empty()
  @seen.value_at(position).has_all(needed)
}
