import ./helpers { key_story, scores, story_from }

fn kinds(source: Str) -> List<Text> {
  for_each_scene(story_from(source)).map(prospect => match prospect {
    :safe(_) => "safe"
    :doomed => "doomed"
    :mixed => "mixed"
  })
}

test "a loop whose way out has a condition may be a trap, and so may the scenes before it" {
  expect kinds(key_story) == ["mixed", "mixed", "mixed", "safe"]
}

test "a loop with a sure way out is safe, and so are the scenes before it" {
  expect kinds(key_story.replace(`"when":"key",`, "")) == ["safe", "safe", "safe", "safe"]
}

test "a story with no loop is safe, whatever its conditions" {
  no_way_back = key_story.replace(`[{"to":"hall"}]`, `[{"when":"key","to":"end"}]`)
  expect kinds(no_way_back) == ["safe", "safe", "safe", "safe"]
}

test "a loop with no way out is doomed, unless a reader may be stuck in it" {
  expect kinds(scores) == ["doomed"]
  expect kinds(scores.replace(`{"add"`, `{"when":"a < 9","add"`)) == ["mixed"]
}

expect kinds("\{}") == []
