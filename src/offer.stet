// Works out where some choice is on offer to every reader, because the conditions on one variable
// leave out none of the values that it can have.
import bitset { BitSet }
import ./check_meaning { reader_after }
import ./condition { Comparison, Condition, Operand, Value }
import ./meaning { Position, is_true }
import ./story { Choice, ChoiceNumber, Effect, Story }

// The values from `low` to `high`.
pub data Span { low: Int, high: Int }

fn Span.has(self, value: Int) -> Bool { @low <= value <= @high }

spec fn is_in(value: Int, spans: [Span]) -> Bool {
  any span in spans { span.low <= value <= span.high }
}

// ## The values that a variable can have

pub spec fn is_within(values: [Value], bounds: [Span]) -> Bool {
  values.size == bounds.size
    and every variable, value in values { bounds[variable].low <= value <= bounds[variable].high }
}

pub spec fn are_bounds_of(played: Story, bounds: [Span]) -> Bool {
  every choices: List<ChoiceNumber> {
    if reader_after(played, choices) is some(reader) { is_within(reader.values, bounds) }
  }
}

// For each variable, a span that no reader's value leaves. It's no wider than `min` to `max`.
pub fn bounds_of(explored: Story) -> List<Span> {
  claim are_bounds_of(explored, result)

  var bounds = explored.initial.map(value => Span { low: value, high: value })
  for scene in explored.scenes {
    for choice in scene.choices {
      for effect in choice.effects {
        edit span = bounds[effect.variable]
        made = results_of(effect)
        span = Span { low: min(span.low, made.low), high: max(span.high, made.high) }
      }
    }
  }

  prove every choices: List<ChoiceNumber> {
    if reader_after(explored, choices) is some(reader) { is_within(reader.values, bounds) }
  } by {
    stays_within(explored, bounds, choices)
  }

  bounds
}

fn results_of(effect: Effect) -> Span {
  match effect.change {
    :set(value) => Span { low: value, high: value }
    :add(_, low, high) => Span { low: min(low, high), high: max(low, high) }
  }
}

spec fn keep_within(effects: [Effect], bounds: [Span]) -> Bool {
  every effect in effects {
    bounds.get(effect.variable) is some(span)
      and span.low <= results_of(effect).low
      and results_of(effect).high <= span.high
  }
}

proof fn change_stays_within(effects: [Effect], bounds: [Span], variable: Size, before: Value) {
  require keep_within(effects, bounds), variable < bounds.size, bounds[variable].has(before)
  claim bounds[variable].has(meaning.changed(effects, variable, before))

  if not effects.is_empty() {
    change_stays_within(effects[..effects.size - 1], bounds, variable, before)
  }
}

proof fn stays_within(played: Story, bounds: [Span], choices: [ChoiceNumber]) {
  require is_within(played.initial, bounds)
  require every scene in played.scenes {
    every choice in scene.choices { keep_within(choice.effects, bounds) }
  }

  claim if reader_after(played, choices) is some(reader) { is_within(reader.values, bounds) }

  last = choices.last() else return
  earlier = choices[..choices.size - 1]
  stays_within(played, bounds, earlier)
  before = reader_after(played, earlier) else return
  choice = check_meaning.choices_in(played, before.scene).get(last) else return
  prove every variable, value in before.values {
    bounds[variable].has(meaning.changed(choice.effects, variable, value))
  } by {
    change_stays_within(choice.effects, bounds, variable, value)
  }
}

// ## The values that conditions leave out

// Whether the choices that test just one variable, the same one, cover its bounds between them.
pub fn leaves_nobody_out(choices: [Choice], bounds: [Span]) -> Bool {
  claim every reader: Position {
    if result and is_within(reader.values, bounds) {
      any choice in choices { is_true(choice.when, reader.values) }
    }
  }

  numbers = List.filled_by(choices.size, number => Size(number))
  for tested, group in numbers.group_by(number => only_variable(choices[number].when)) {
    variable = tested else continue
    if covers(choices, group, variable, bounds[variable]) { return true }
  }

  false
}

fn only_variable(test: Condition) -> Size? {
  var variables = BitSet.new()
  test.add_variables_to(edit variables)
  if variables.count() == 1 { variables.last() } else { none }
}

// Whether one of the choices that have these numbers is on offer for each of the variable's values.
fn covers(choices: [Choice], numbers: [Size], variable: Size, values: Span) -> Bool {
  claim every reader: Position {
    if result and reader.values.get(variable) is some(value) and values.has(value) {
      any choice in choices { is_true(choice.when, reader.values) }
    }
  }

  var offered = List<Span>()
  for number in numbers {
    invariant every reader: Position {
      if reader.values.get(variable) is some(value) and is_in(value, offered) {
        any choice in choices { is_true(choice.when, reader.values) }
      }
    }

    offered.append(spans_where(choices[number].when, variable, true))
  }

  joined(offered).any(span => span.has(values.low) and span.has(values.high))
}

// The variable's values for which the condition comes out as wanted, in order. Trying each value
// instead would take too long, as a score may have 65,536.
fn spans_where(test: Condition, variable: Size, wanted: Bool) -> List<Span> {
  claim every reader: Position {
    if reader.values.get(variable) is some(value) and is_in(value, result) {
      is_true(test, reader.values) == wanted
    }
  }

  match test {
    :always => if wanted { [Span { low: Value.min_value(), high: Value.max_value() }] } else { [] }
    :compare(left, comparison, right) => pieces_around(left, right).filter(piece => {
      number_for(left, variable, piece.low) is some(a)
        and number_for(right, variable, piece.low) is some(b)
        and comparison.holds(a, b) == wanted
    })
    :negation(inner) => spans_where(inner, variable, not wanted)
    :both(first, second) | :either(first, second) => {
      (a, b) = (spans_where(first, variable, wanted), spans_where(second, variable, wanted))
      if (test is :both(_, _)) == wanted { in_both(a, b) } else { joined(a + b) }
    }
  }
}

// Cuts up all the values, so that comparing these two comes out the same all through each piece.
fn pieces_around(left: Operand, right: Operand) -> List<Span> {
  (low, high) = (Int(Value.min_value()), Int(Value.max_value()))
  cut = match (left, right) {
    (:number(number), _) | (_, :number(number)) => number.clamp(low, high)
    else => 0
  }

  [Span { low, high: cut - 1 }, Span { low: cut, high: cut }, Span { low: cut + 1, high }].filter(
    piece => piece.low <= piece.high
  )
}

// What the operand is when the variable has this value. It's none for another variable.
fn number_for(operand: Operand, variable: Size, value: Int) -> Int? {
  match operand {
    :number(number) => number
    :variable(named) => if named == variable { value } else { none }
  }
}

// Each list is in order, with no overlaps, and so is the result.
fn in_both(first: [Span], second: [Span]) -> List<Span> {
  claim every value: Int {
    if is_in(value, result) { is_in(value, first) and is_in(value, second) }
  }

  var shared = List<Span>(), i = 0, j = 0
  while i < first.size and j < second.size {
    (a, b) = (first[i], second[j])
    overlap = Span { low: max(a.low, b.low), high: min(a.high, b.high) }
    if overlap.low <= overlap.high { shared.push(overlap) }
    if a.high < b.high { i += 1 } else { j += 1 }
  }

  shared
}

// The same values in order, with the spans that overlap or touch made into one.
fn joined(spans: [Span]) -> List<Span> {
  claim every value: Int {
    if is_in(value, result) { is_in(value, spans) }
  }

  var whole = List<Span>()
  for span in spans.sorted_by(span => span.low) {
    if edit whole.last() is some(last) and span.low <= last.high + 1 {
      last.high = max(last.high, span.high)
    } else {
      whole.push(span)
    }
  }

  whole
}
