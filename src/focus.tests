import ./helpers { story_from }

// The scenes are numbered in this order. `key` is variable 0, `hat` is 1 and `rope` is 2.
const house = `{"variables":[{"name":"key"},{"name":"hat"},{"name":"rope"}],"scenes":[`
  + `{"name":"start","choices":[{"set":{"key":1},"to":"hall"},{"when":"hat","to":"well"}]},`
  + `{"name":"hall","choices":[{"when":"key","to":"well"}]},`
  + `{"name":"well","choices":[{"to":"well"},{"when":"rope","to":"yard"}]},`
  + `{"name":"yard","choices":[{"when":"hat","to":"end"}]},{"name":"end"}]}`

fn live(suspects: [Suspect]) -> List<List<Size>> {
  explored = story_from(house)
  for_each_scene(explored, prospect.for_each_scene(explored), suspects, () => true)
    .map(here => here.live)
}

test "a scene needs only the conditions on the way to it" {
  expect live([Suspect { list: :dead_scenes, scene: 1 }]) == [[], [], [], [], []]
  expect live([Suspect { list: :dead_scenes, scene: 2 }]) == [[1], [0], [], [], []]
}

test "a choice needs its own condition too, and being stuck needs all of the scene's" {
  expect live([Suspect { list: :dead_choices, scene: 2, choice: 1 }])
    == [[1, 2], [0, 2], [2], [], []]
  expect live([Suspect { list: :stuck, scene: 1 }]) == [[], [0], [], [], []]
}

test "being trapped needs the later conditions as far as a safe scene, and no other way in" {
  expect live([Suspect { list: :trapped, scene: 1 }]) == [[2], [0, 2], [2], [], []]
}

test "a variable matters if it does for any of the suspects" {
  expect live([Suspect { list: :stuck, scene: 1 }, Suspect { list: :stuck, scene: 3 }])
    == [[1, 2], [0, 1, 2], [1, 2], [1], []]
}
