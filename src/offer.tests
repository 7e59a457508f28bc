import ./compile
import ./draft
import ./helpers { school, story_from }

test "a variable is bounded by its initial value and what the choices can make it" {
  expect bounds_of(story_from(school)) == [Span { low: -3, high: 3 }, Span { low: 0, high: 1 }]
}

// `n` may have any value, and `f` is a flag.
fn covered(conditions: [Str]) -> Bool {
  effects: Map<Text, i16> = Map.of_pairs([("n", 1), ("f", 1)])
  explored = compile.story_of(draft.Draft {
    revision: 1,
    variables: [
      draft.Variable { name: "n", min: -32768, max: 32767 },
      draft.Variable { name: "f" },
    ],
    scenes: [
      draft.Scene {
        name: "start",
        choices: conditions.map(when => draft.Choice { when, add: effects, to: "start" }),
      },
    ],
  })

  leaves_nobody_out(explored.scenes[0].choices, bounds_of(explored))
}

test covered {
  ["f", "not f"]              => true
  ["f == 0", "n", "1 == f"]   => true
  ["f", "not n"]              => false
  ["f and n", "not f"]        => false
  ["n < 0", "0 < n"]          => false
  ["n < 0", "0 < n", "not n"] => true
  ["n == n"]                  => true
  ["n < n or 1 < 2"]          => true
  ["n >= -32768"]             => true
  ["n > -32768"]              => false
  ["n < 32767"]               => false
  ["n < 32768"]               => true
  ["n < 9223372036854775807 and n != -9223372036854775808"] => true
}
