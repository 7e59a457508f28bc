const names: Map<Text, Size> = Map.of_pairs([("ann", 0), ("bo", 1), ("notes", 2)])

fn holds(text: Str, ann: Value = 0, bo: Value = 0, notes: Value = 0) -> Bool {
  parse(text, names).holds([ann, bo, notes])
}

test "each comparison means what it looks like" {
  ann = Value(each(-1..=1))
  expect holds("ann == bo", ann) == (ann == 0)
  expect holds("ann != bo", ann) == (ann != 0)
  expect holds("ann <= bo", ann) == (ann <= 0)
  expect holds("ann >= bo", ann) == (ann >= 0)
  expect holds("ann<bo", ann) == (ann < 0)
  expect holds("ann>bo", ann) == (ann > 0)
  expect holds("-1 < ann", ann) == (ann > -1)
  expect holds("ann", ann) == (ann != 0)
}

test "not binds more tightly than and, which binds more tightly than or" {
  (ann, bo, notes) = (each(false, true), each(false, true), each(false, true))
  values = [ann, bo, notes].map(flag => if flag { Value(1) } else { Value(0) })
  expect parse("ann or bo and notes", names).holds(values) == (ann or (bo and notes))
  expect parse("(ann or bo) and notes", names).holds(values) == ((ann or bo) and notes)
  expect parse("not ann and bo or notes", names).holds(values) == (((not ann) and bo) or notes)
  expect parse("not (ann and not bo == 1)", names).holds(values) == (not ann or bo)
}

expect holds(" ")

test "a malformed condition is refused" {
  text =
    each("ann and", "ann = 1", "(ann", "ann)", "ann bo", "1 < ann < 3", "-ann", "and", "3x", "é")
  expect parse(text, names) fails scan.ParseError { .. }
}

test "a keyword has to be a whole word" {
  expect parse(each("ann orbo", "ann andbo", "notann", "1or 1"), names) fails scan.ParseError { .. }
}

test "a number is read exactly, even if no variable could hold it" {
  number = each(0, 7, 100, 32_767, 32_768, 65_536, Int.max_value()) * each(1, -1)
  expect parse("ann<{number}", names) == :compare(:variable(0), :less, :number(number))
}

// The grammar again, as a machine that reads one token at a time.
type Expecting = test | right_side | comparison_or_joint | joint

table after_token(expecting: Expecting, token: Str) -> Expecting? {
  :test                          | "not" or "("  => :test
  :test                          | "ann" or "1"  => :comparison_or_joint
  :right_side                    | "ann" or "1"  => :joint
  :comparison_or_joint           | "<"           => :right_side
  :comparison_or_joint or :joint | "and" or "or" => :test
  :comparison_or_joint or :joint | ")"           => :joint
  _                              | _             => none
}

fn is_grammatical(tokens: [Text]) -> Bool {
  var expecting = Expecting.test, depth = 0
  for token in tokens {
    expecting = after_token(expecting, token) else return false
    if token == "(" { depth += 1 }
    if token == ")" { depth -= 1 }
    if depth < 0 { return false }
  }

  depth == 0 and expecting is :comparison_or_joint | :joint
}

test "of all the conditions of up to five tokens, just the grammatical ones are accepted" {
  alphabet: List<Text> = ["ann", "1", "<", "not", "and", "or", "(", ")"]
  size = each(1..=5)
  for code in 0..alphabet.size.pow(size) {
    tokens = List.filled_by(size, at => alphabet[code / alphabet.size.pow(at) % alphabet.size])
    if is_grammatical(tokens) {
      expect parse(tokens.join(" "), names) succeeds
    } else {
      expect parse(tokens.join(" "), names) fails scan.ParseError { .. }
    }
  }
}

expect parse("ann > 99999999999999999999", names) fails scan.ParseError { .. }

expect parse("ann and cy", names) fails scan.ParseError {
  message: "there is no variable 'cy'",
  column: 9,
  ..,
}

test "no text makes the parser panic" (text: Text) {
  _ = holds(text) catch _ { false }
}
