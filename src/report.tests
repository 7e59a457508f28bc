import ./helpers { key_story, story_from }

// The key story's scenes, by number.
const hall: Size = 1
const garden: Size = 2

fn written(rulings: [(Suspect, Ruling)], max_choices: Size = 100) -> Report {
  of(story_from(key_story), rulings.map(pair => pair.0), rulings.map(pair => pair.1), max_choices)
}

test "each ruling goes in its list, by name" {
  door = Suspect { list: :dead_choices, scene: hall, choice: 1 }
  lists = written([
    (Suspect { list: :dead_scenes, scene: 3 }, :dead_scene),
    (Suspect { list: :dead_scenes, scene: garden }, :cleared),
    (door, :dead_choice([Range { variable: 0, least: -1, greatest: 0 }])),
    (door, :unknown(:time_limit)),
    (Suspect { list: :stuck, scene: hall }, :stuck([1])),
    (Suspect { list: :trapped, scene: garden }, :unknown(:state_limit)),
    (Suspect { list: :trapped, scene: hall }, :trapped(none)),
  ])

  expect json.encode(lists)
    == `{"dead_scenes":["end"],`
      + `"dead_choices":[{"scene":"hall","choice":1,"label":"","ranges":{"key":[-1,0]}}],`
      + `"stuck":[{"scene":"hall","playthrough":[{"scene":"start","choice":1,"label":"","to":"hall"}]}],`
      + `"trapped":[{"scene":"hall"}],`
      + `"unknown":[{"list":"dead_choices","scene":"hall","choice":1,"reason":"time_limit"},`
      + `{"list":"trapped","scene":"garden","reason":"state_limit"}]}`
}

test "a playthrough that doesn't fit is left out, and a later one that does is kept" {
  lists = written(
    [
      (Suspect { list: :stuck, scene: hall }, :stuck([1, 0, 0])),
      (Suspect { list: :trapped, scene: garden }, :trapped([1, 0])),
      (Suspect { list: :trapped, scene: hall }, :trapped([1])),
      (Suspect { list: :trapped, scene: story.start }, :trapped([])),
    ],
    max_choices: 4,
  )

  expect (lists.stuck + lists.trapped).map(entry => entry.playthrough?.size) == [3, none, 1, 0]
}
