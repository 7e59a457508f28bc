import ./helpers { key_story, story_from }

fn described(source: Str) -> List<Text> {
  explored = story_from(source)
  all(explored, prospect.for_each_scene(explored))
    .map(suspect => "{suspect.list.name} {explored.scenes[suspect.scene].name} {suspect.choice}")
}

test "suspects are in order of list, the bytes of the scene's name, and choice" {
  source = `{"scenes":[{"name":"start"},{"name":"é"},{"name":"a"},`
    + `{"name":"Z","choices":[{"when":"0","to":"a"},{"when":"1","to":"a"}]}]}`
  expect described(source) == [
    "dead_scenes Z 0",
    "dead_scenes a 0",
    "dead_scenes é 0",
    "dead_choices Z 0",
    "dead_choices Z 1",
    "stuck Z 0",
  ]
}

test "a choice with no condition isn't suspected, and nor is being stuck beside one" {
  expect described(key_story).filter(text => not text.starts_with("dead_scenes"))
    == ["dead_choices hall 1", "trapped garden 0", "trapped hall 0", "trapped start 0"]
}
