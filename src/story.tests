import ./helpers { question_from, school, story_from }

fn plays_to(question: Str, choices: [ChoiceNumber]) -> Bool {
  compiled = story_from(school)
  compiled.plays_to(question_from(question, compiled), choices)
}

test "an example has to take only choices that are on offer, and end at the scene" {
  love = `{"reach":{"scene":"love"}}`
  expect plays_to(love, [0, 0, 2, 0])
  expect not plays_to(love, [0, 2, 0])
  expect not plays_to(love, [0, 0, 2])
  expect not plays_to(love, [0, 0, 2, 9])
  expect plays_to(`{"reach":{"scene":"start"}}`, [])
}

test "a question's condition is tested after the last choice's effects" {
  expect plays_to(`{"reach":{"scene":"start"},"when":"ann == 3"}`, [0, 0, 0, 0])
  expect not plays_to(`{"reach":{"scene":"start"},"when":"ann == 0"}`, [0])
}

test "a mention isn't early if the secret was revealed before it, or in the same scene" {
  spoiler = `{"reach":{"tag":"mentions twin"},"before":{"tag":"reveals twin"}}`
  expect plays_to(spoiler, [0, 3])
  expect not plays_to(spoiler, [0, 0, 2, 0])
  expect not plays_to(`{"reach":{"scene":"roof"},"before":{"tag":"reveals twin"}}`, [0, 0, 2])
  expect not plays_to(`{"reach":{"scene":"hall"},"before":{"scene":"start"}}`, [0, 3])
}
