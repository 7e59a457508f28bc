import random
import ./compile
import ./helpers { forgetful_road, question_from, story_from }
import ./model
import ./timing { OutOfTime }

// The scenes are numbered in this order. `key` is variable 0, `mood` is 1 and `hat` is 2.
const house = `{"variables":[{"name":"key"},{"name":"mood","max":9},{"name":"hat"}],"scenes":[`
  + `{"name":"start","choices":[{"set":{"key":1},"to":"door"},{"when":"hat","to":"garden"}]},`
  + `{"name":"door","choices":[{"when":"key","add":{"mood":1},"to":"room"}]},`
  + `{"name":"room","choices":[{"to":"room"}]},{"name":"garden"}]}`

fn outlooks(questions: [Str]) -> List<Outlook> {
  compiled = story_from(house)
  for_each_scene(compiled, questions.map(question => question_from(question, compiled)), () => true)
}

fn live(questions: [Str]) -> List<List<Size>> { outlooks(questions).map(outlook => outlook.live) }

test "a variable matters only from where it's set to where it's last read" {
  expect live([`{"reach":{"scene":"room"}}`]) == [[], [0], [], []]
}

test "a score that a question reads matters all the way back" {
  expect live([`{"reach":{"scene":"room"},"when":"mood > 0"}`]) == [[1], [0, 1], [1], []]
}

test "both sides of a comparison matter" {
  expect live([`{"reach":{"scene":"room"},"when":"mood >= hat"}`])
    == [[1, 2], [0, 1, 2], [1, 2], []]
}

test "a variable matters if it does for any of the questions" {
  expect live([`{"reach":{"scene":"room"}}`, `{"reach":{"scene":"garden"}}`]) == [[2], [0], [], []]
}

test "a question isn't ahead of a reader who has to pass its barrier" {
  found =
    outlooks([`{"reach":{"scene":"room"},"before":{"scene":"door"}}`, `{"reach":{"scene":"door"}}`])
  expect found.map(outlook => outlook.ahead.list()) == [[1], [1], [0], []]
}

test "a question is ahead in the same scenes, alone or in company" (seed: u64) {
  var rng = random.new(seed)
  plot = model.random_plot(edit rng)
  query = plot.random_query(edit rng)
  if plot.is_invalid(query) { return }
  compiled = compile.story_of(plot.written())
  question = compile.question_of(query.written(), compiled)
  expect for_each_scene(compiled, [question], () => true)
    == for_each_scene(compiled, [question, question], () => true, settled: BitSet.of([1]))
}

test "with no time, only one question's usual work is done" {
  road = story_from(forgetful_road())
  foyer = question_from(`{"reach":{"scene":"foyer"}}`, road)
  far = question_from(`{"reach":{"scene":"s250"}}`, road)
  expect for_each_scene(road, [foyer], () => false).count(here => here.ahead.has(0)) == 2
  expect for_each_scene(road, [foyer, foyer], () => false) fails OutOfTime {}
  expect for_each_scene(road, [far], () => false) fails OutOfTime {}
}
