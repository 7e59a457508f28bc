const names: Map<Text, Size> = Map.of_pairs([("ann", 0), ("bo", 1), ("notes", 2)])

fn holds(text: Str, ann: Value = 0, bo: Value = 0, notes: Value = 0) -> Bool {
  parse(text, names).holds([ann, bo, notes])
}

test "each comparison means what it looks like" {
  ann = Value(each(-1..=1))
  expect holds("ann == bo", ann) == (ann == 0)
  expect holds("ann != bo", ann) == (ann != 0)
  expect holds("ann <= bo", ann) == (ann <= 0)
  expect holds("ann >= bo", ann) == (ann >= 0)
  expect holds("ann<bo", ann) == (ann < 0)
  expect holds("ann>bo", ann) == (ann > 0)
  expect holds("-1 < ann", ann) == (ann > -1)
  expect holds("ann", ann) == (ann != 0)
}

test "not binds more tightly than and, which binds more tightly than or" {
  (ann, bo, notes) = (each(false, true), each(false, true), each(false, true))
  values = [ann, bo, notes].map(flag => if flag { Value(1) } else { Value(0) })
  expect parse("ann or bo and notes", names).holds(values) == (ann or (bo and notes))
  expect parse("(ann or bo) and notes", names).holds(values) == ((ann or bo) and notes)
  expect parse("not ann and bo or notes", names).holds(values) == (((not ann) and bo) or notes)
  expect parse("not (ann and not bo == 1)", names).holds(values) == (not ann or bo)
}

expect holds(" ")

test "a malformed condition is refused" {
  text =
    each("ann and", "ann = 1", "(ann", "ann)", "ann bo", "1 < ann < 3", "-ann", "and", "3x", "é")
  expect parse(text, names) fails scan.ParseError { .. }
}

expect parse("ann > 99999999999999999999", names) fails scan.ParseError { .. }

expect parse("ann and cy", names) fails scan.ParseError {
  message: "there is no variable 'cy'",
  column: 9,
  ..,
}

test "no text makes the parser panic" (text: Text) {
  _ = holds(text) catch _ { false }
}
