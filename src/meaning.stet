// What it means to play a story. The claims about answers are stated in these terms, so nothing
// here may call the code that those claims judge.
import ./condition { Condition, Operand, Value }
import ./story { Change, Choice, ChoiceNumber, Effect, Question, Story }

pub spec fn number_of(operand: Operand, values: [Value]) -> Int {
  match operand {
    :number(number) => number
    :variable(variable) => values.get(variable) else 0
  }
}

pub spec fn is_true(test: Condition, values: [Value]) -> Bool {
  match test {
    :always => true
    :compare(left, comparison, right) => {
      difference = number_of(left, values) - number_of(right, values)
      match comparison {
        :equal => difference == 0
        :different => difference != 0
        :at_most => difference <= 0
        :at_least => difference >= 0
        :less => difference < 0
        :greater => difference > 0
      }
    }
    :negation(inner) => not is_true(inner, values)
    :both(first, second) => is_true(first, values) and is_true(second, values)
    :either(first, second) => is_true(first, values) or is_true(second, values)
  }
}

pub spec fn reads(test: Condition, variable: Size) -> Bool {
  match test {
    :always => false
    :compare(left, _, right) => left == :variable(variable) or right == :variable(variable)
    :negation(inner) => reads(inner, variable)
    :both(first, second) | :either(first, second) =>
      reads(first, variable) or reads(second, variable)
  }
}

// What a variable holds after these effects. A score stops at the ends of its range.
pub spec fn changed(effects: [Effect], variable: Int, before: Value) -> Value {
  last = effects.last() else return before
  value = changed(effects[..effects.size - 1], variable, before)
  if last.variable != variable { return value }
  match last.change {
    :set(new_value) => new_value
    :add(amount, low, high) => {
      sum = Int(value) + amount
      if sum < low { low } else if sum > high { high } else { Value(sum) }
    }
  }
}

pub spec fn values_after(choice: Choice, values: [Value]) -> [Value] {
  claim result.size == values.size
  claim every variable, value in result {
    value == changed(choice.effects, variable, values[variable])
  }

  range_list(0, values.size).map(variable => changed(choice.effects, variable, values[variable]))
}

pub spec data Position { scene: Size, values: List<Value> }

// Where a reader is after making these choices. It's none if one of them wasn't on offer, or if the
// reader has been at one of the question's barriers.
pub spec fn position_after(
  played: Story,
  question: Question,
  choices: [ChoiceNumber],
) -> Position? {
  last = choices.last() else {
    if question.barriers.has(story.start) { return none }
    return Position { scene: story.start, values: played.initial }
  }

  before = try position_after(played, question, choices[..choices.size - 1])
  scene = try played.scenes.get(before.scene)
  choice = try scene.choices.get(last)
  if not is_true(choice.when, before.values) or question.barriers.has(choice.to) { return none }
  Position { scene: choice.to, values: values_after(choice, before.values) }
}

// Whether these choices play through to the moment that the question asks about.
pub spec fn is_example(played: Story, question: Question, choices: [ChoiceNumber]) -> Bool {
  position_after(played, question, choices) is some(position)
    and question.targets.has(position.scene)
    and is_true(question.when, position.values)
}

pub spec fn is_unreachable(played: Story, question: Question) -> Bool {
  every choices: List<ChoiceNumber> { not is_example(played, question, choices) }
}

// If the first `count` choices can't be played, nor can the whole list.
pub proof fn dead_end_stays(
  played: Story,
  question: Question,
  choices: [ChoiceNumber],
  count: Int,
) {
  require 0 <= count <= choices.size

  claim if position_after(played, question, choices[..count]) is none {
    position_after(played, question, choices) is none
  }

  if count < choices.size {
    dead_end_stays(played, question, choices[..choices.size - 1], count)
  }
}
