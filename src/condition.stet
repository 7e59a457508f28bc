// Conditions on a story's variables, such as `told and ann >= bo`.
import bitset { BitSet }
import scan
import ./meaning

// What a flag or a score holds.
pub type Value = i16

pub type Operand = number(Int) | variable(Size)

// The parser tries these in order, so `<=` has to come before `<`.
pub table Comparison | symbol: Str {
  equal              | "=="
  different          | "!="
  at_most            | "<="
  at_least           | ">="
  less               | "<"
  greater            | ">"
}

pub type Condition =
  | always
  | compare(Operand, Comparison, Operand)
  | negation(Condition)
  | both(Condition, Condition)
  | either(Condition, Condition)

fn Operand.value(self, values: [Value]) -> Int {
  match self {
    :number(number) => number
    :variable(variable) => values[variable]
  }
}

pub fn Comparison.holds(self, left: Int, right: Int) -> Bool {
  match self {
    :equal => left == right
    :different => left != right
    :at_most => left <= right
    :at_least => left >= right
    :less => left < right
    :greater => left > right
  }
}

// `values` has a value for each of the story's variables.
pub fn Condition.holds(self, values: [Value]) -> Bool {
  claim result == meaning.is_true(self, values)

  match self {
    :always => true
    :compare(left, comparison, right) => comparison.holds(left.value(values), right.value(values))
    :negation(inner) => not inner.holds(values)
    :both(first, second) => first.holds(values) and second.holds(values)
    :either(first, second) => first.holds(values) or second.holds(values)
  }
}

// Adds the variables that the condition reads.
pub fn Condition.add_variables_to(self, edit variables: BitSet) {
  claim every variable: Size {
    variables.has(variable) == ((old variables).has(variable) or meaning.reads(self, variable))
  }

  match self {
    :always => {}
    :compare(left, _, right) => {
      if left is :variable(variable) { variables.add(variable) }
      if right is :variable(variable) { variables.add(variable) }
    }
    :negation(inner) => inner.add_variables_to(edit variables)
    :both(first, second) | :either(first, second) => {
      first.add_variables_to(edit variables)
      second.add_variables_to(edit variables)
    }
  }
}

// ## Parsing

const word_bytes = ascii_set_where(byte => byte is 'a'..='z' | 'A'..='Z' | '0'..='9' | '_')

// Whether a condition could refer to a variable by this name.
pub fn is_variable_name(name: Str) -> Bool {
  first = name.get(0) else return false
  not first.is_digit()
    and name.bytes.all(byte => word_bytes.has(byte))
    and name is not "and" | "or" | "not"
}

// `variables` gives each name's number. A blank condition always holds. The parser recurses as deep
// as the text nests, so callers limit its length.
pub fn parse(text: Str, variables: Map<Text, Size>) -> Condition fails scan.ParseError {
  if text.is_blank() { return :always }
  var input = scan.new(text)
  condition = parse_or(edit input, variables)
  input.expect_end()
  condition
}

fn parse_or(edit input: scan.Scanner, variables: Map<Text, Size>) -> Condition {
  // allow(may-not-terminate): each level consumes a `(` or a `not`, and the text's length is limited.
  var condition = parse_and(edit input, variables)
  while input.eat_keyword("or", word_bytes) {
    condition = :either(condition, parse_and(edit input, variables))
  }

  condition
}

fn parse_and(edit input: scan.Scanner, variables: Map<Text, Size>) -> Condition {
  var condition = parse_test(edit input, variables)
  while input.eat_keyword("and", word_bytes) {
    condition = :both(condition, parse_test(edit input, variables))
  }

  condition
}

fn parse_test(edit input: scan.Scanner, variables: Map<Text, Size>) -> Condition {
  if input.eat_keyword("not", word_bytes) { return :negation(parse_test(edit input, variables)) }
  if input.eat_token("(") {
    inner = parse_or(edit input, variables)
    input.expect_token(")")
    return inner
  }

  left = parse_operand(edit input, variables)
  for comparison in Comparison.all {
    if input.eat_token(comparison.symbol) {
      return :compare(left, comparison, parse_operand(edit input, variables))
    }
  }

  :compare(left, :different, :number(0))
}

fn parse_operand(edit input: scan.Scanner, variables: Map<Text, Size>) -> Operand {
  _ = input.skip_to_token()
  start = input.offset()
  _ = input.eat("-")
  input.skip_while(word_bytes)
  word = input.text_since(start)

  if word.to_int() is some(number) { return :number(number) }
  if not is_variable_name(word) {
    fail input.error_at(start, "expected a variable or a number")
  }

  :variable(variables.get(word) else fail input.error_at(start, "there is no variable '{word}'"))
}
