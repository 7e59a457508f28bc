import ./helpers { corridor, question_from, school, story_from }

data Outcome { examples: Map<Size, List<ChoiceNumber>>, exhausted: List<Size>, states: Size }

fn explore(
  source: Str,
  asked: [Str],
  max_visits: Int = 1_000_000,
  max_length: Size = 1_000,
) -> Outcome {
  compiled = story_from(source)
  questions = asked.map(question => question_from(question, compiled))
  outlooks = outlook.for_each_scene(compiled, questions, () => true)
  var search = Search.new(compiled, questions, outlooks, max_length)
  var examples = Map<Size, List<ChoiceNumber>>()
  for _ in 0..max_visits {
    if search.is_over() { break }
    search.advance()
    while search.take_example() is some(example) {
      examples[example.question] = search.choices_to(example)
    }
  }

  Outcome { examples, exhausted: search.exhausted().list(), states: search.seen.size }
}

test "one search settles several questions" {
  outcome = explore(school, [
    `{"reach":{"scene":"love"}}`,
    `{"reach":{"scene":"duel"}}`,
    `{"reach":{"tag":"mentions twin"},"before":{"tag":"reveals twin"}}`,
    `{"reach":{"scene":"love"},"before":{"tag":"reveals twin"}}`,
  ])
  expect outcome.examples == Map.of_pairs([(0, [0, 0, 2, 0]), (2, [0, 3])])
  expect outcome.exhausted == [1, 3]
}

test "a state that was first reached past a barrier is explored again by a way around it" {
  source = `{"scenes":[{"name":"start","choices":[{"to":"secret"},{"to":"a"}]},`
    + `{"name":"secret","choices":[{"to":"meet"}]},{"name":"a","choices":[{"to":"b"}]},`
    + `{"name":"b","choices":[{"to":"meet"}]},{"name":"meet","choices":[{"to":"end"}]},{"name":"end"}]}`
  outcome = explore(source, [
    `{"reach":{"scene":"end"}}`,
    `{"reach":{"scene":"end"},"before":{"scene":"secret"}}`,
  ])
  expect outcome.examples == Map.of_pairs([(0, [0, 0, 0]), (1, [1, 0, 0, 0])])
  expect outcome.states == 6
}

test "flags that nothing will read again don't multiply the states" {
  outcome = explore(corridor(40), [`{"reach":{"scene":"end"},"when":"f39 > 1"}`])
  expect outcome.exhausted == [0]
  expect outcome.states == 42
}

test "an ending is found even though a trillion states come before it" {
  all_flags = List.filled_by(40, i => "f{i}").join(" or ")
  outcome =
    explore(corridor(40), [`{"reach":{"scene":"end"},"when":"` + all_flags + `"}`], max_visits: 200)
  expect outcome.examples.has(0)
}

test "the search ends as soon as every question has an example" {
  expect explore(school, [`{"reach":{"scene":"start"}}`]).states == 1
}

test "a question whose ways are too long isn't exhausted" {
  question = `{"reach":{"scene":"end"}}`
  expect explore(corridor(5), [question], max_length: 5).examples.has(0)
  outcome = explore(corridor(5), [question], max_length: 4)
  expect outcome.examples.is_empty() and outcome.exhausted.is_empty()
}
