import ./helpers { question_from, story_from }

// The scenes are numbered in this order. `key` is variable 0, `mood` is 1 and `hat` is 2.
const house = `{"variables":[{"name":"key"},{"name":"mood","max":9},{"name":"hat"}],"scenes":[`
  + `{"name":"start","choices":[{"set":{"key":1},"to":"door"},{"when":"hat","to":"garden"}]},`
  + `{"name":"door","choices":[{"when":"key","add":{"mood":1},"to":"room"}]},`
  + `{"name":"room","choices":[{"to":"room"}]},{"name":"garden"}]}`

fn outlooks(questions: [Str]) -> List<Outlook> {
  compiled = story_from(house)
  for_each_scene(compiled, questions.map(question => question_from(question, compiled)))
}

fn live(questions: [Str]) -> List<List<Size>> { outlooks(questions).map(outlook => outlook.live) }

test "a variable matters only from where it's set to where it's last read" {
  expect live([`{"reach":{"scene":"room"}}`]) == [[], [0], [], []]
}

test "a score that a question reads matters all the way back" {
  expect live([`{"reach":{"scene":"room"},"when":"mood > 0"}`]) == [[1], [0, 1], [1], []]
}

test "both sides of a comparison matter" {
  expect live([`{"reach":{"scene":"room"},"when":"mood >= hat"}`])
    == [[1, 2], [0, 1, 2], [1, 2], []]
}

test "a variable matters if it does for any of the questions" {
  expect live([`{"reach":{"scene":"room"}}`, `{"reach":{"scene":"garden"}}`]) == [[2], [0], [], []]
}

test "a question isn't ahead of a reader who has to pass its barrier" {
  found =
    outlooks([`{"reach":{"scene":"room"},"before":{"scene":"door"}}`, `{"reach":{"scene":"door"}}`])
  expect found.map(outlook => outlook.ahead.list()) == [[1], [1], [0], []]
}
