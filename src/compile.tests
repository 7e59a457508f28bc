import ./helpers { question_from, school, story_from }

fn with_choice(choice: Str) -> Story {
  story_from(
    `{"variables":[{"name":"told"},{"name":"ann","min":-2,"max":5,"initial":1}],`
      + `"scenes":[{"name":"end"},{"name":"start","choices":[`
      + choice
      + "]}]}"
  )
}

fn problem_with(choice: Str) -> Text {
  _ = with_choice(choice) catch Refusal(refusal) { return refusal.message }
  "none"
}

test "a story begins at the scene named start" {
  compiled = with_choice(`{"to":"end"}`)
  expect compiled.initial == [0, 1]
  expect compiled.scenes[story.start].name == "start"
  expect compiled.scenes[compiled.scenes[story.start].choices[0].to].name == "end"
  expect story_from(`{"scenes":[{"name":"end"}]}`) fails Refusal { code: :invalid_story, .. }
}

test "a score stops at the ends of its range" {
  up = with_choice(`{"to":"end","add":{"ann":3}}`).scenes[0].choices[0]
  expect up.value_after(1, 1) == 4 and up.value_after(1, 4) == 5
  expect up.value_after(0, 1) == 1

  down = with_choice(`{"to":"end","set":{"told":1},"add":{"ann":-32768}}`).scenes[0].choices[0]
  expect down.value_after(1, -2) == -2
  expect down.value_after(0, 0) == 1
}

test "a mistake in a choice is reported with its place" {
  (choice, problem) = each(
    (`{"to":"roof"}`, "there is no scene 'roof'"),
    (
      `{"to":"end","when":"told and bo"}`,
      "there is no variable 'bo', at column 10 of its condition",
    ),
    (`{"to":"end","add":{"bo":1}}`, "there is no variable 'bo'"),
    (`{"to":"end","set":{"told":2}}`, "'told' can't be 2"),
    (`{"to":"end","set":{"ann":2},"add":{"ann":1}}`, "'ann' is both set and added to"),
  )
  expect problem_with(choice) == "scene 'start', choice 0: {problem}"
}

test "a variable needs a usable name, and has to begin inside its range" {
  variable = each(
    `{"name":"not"}`,
    `{"name":"2nd"}`,
    `{"name":"a b"}`,
    `{"name":"a","initial":2}`,
    `{"name":"a","min":3,"max":-3}`,
  )
  expect story_from(`{"variables":[` + variable + "]}") fails Refusal { code: :invalid_story, .. }
}

test "two scenes or two variables can't share a name" {
  source = each(
    `{"scenes":[{"name":"start"},{"name":"end"},{"name":"end"}]}`,
    `{"variables":[{"name":"ann"},{"name":"ann","max":5}]}`,
  )
  expect story_from(source) fails Refusal { code: :invalid_story, .. }
}

test "the longest conditions fit on the stack" {
  when = each("(".repeat(498) + "told" + ")".repeat(498), "1 or ".repeat(199) + "1")
  expect problem_with(`{"to":"end","when":"` + when + `"}`) == "none"
}

test "a question with a misspelled name is refused" {
  question = each(
    `{"reach":{"scene":"luve"}}`,
    `{"reach":{"tag":"love"}}`,
    `{"reach":{"scene":"love"},"before":{"tag":"reveals"}}`,
    `{"reach":{"scene":"love"},"when":"anne > 1"}`,
  )
  expect question_from(question, story_from(school)) fails InvalidQuestion { .. }
}
