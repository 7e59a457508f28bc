import ./helpers { story_from }

test "suspects that the same variables may decide are a family, in order of the commonest" {
  explored = story_from(
    `{"variables":[{"name":"key"},{"name":"hat"},{"name":"rope"}],"scenes":[`
      + `{"name":"start","choices":[{"to":"yard"},{"when":"key","to":"hall"}]},`
      + `{"name":"hall","choices":[{"to":"attic"}]},{"name":"attic","choices":[{"to":"attic"}]},`
      + `{"name":"yard","choices":[{"to":"yard"},{"when":"rope","to":"well"}]},`
      + `{"name":"well","choices":[{"when":"rope and hat","to":"cave"}]},{"name":"cave"}]}`
  )

  prospects = prospect.for_each_scene(explored)
  suspects = suspect.all(explored, prospects)
  families =
    all(explored, prospects, suspects, List.filled_by(suspects.size, number => number), () => true)
  names = suspects.map(one => "{one.list.name} {explored.scenes[one.scene].name}")
  described = families.map(family => family.members.map(number => names[number]).join(", "))
  expect described == [
    "dead_scenes yard",
    "dead_scenes attic, dead_scenes hall, dead_choices start, trapped attic, trapped hall",
    "dead_scenes well, dead_choices yard, trapped yard",
    "dead_scenes cave, dead_choices well, stuck well",
    "trapped start",
  ]
}

fn boundary_of(sets: [List<Size>]) -> Size {
  boundary(sets.map(variables => Family { members: [], variables: BitSet.of(variables) }))
}

test "families are parted in the middle, or where the story seems to be" {
  expect boundary_of([[0], [1]]) == 1
  expect boundary_of([[0], [1], [2], [3], [4], [5]]) == 3
  expect boundary_of([[0], [0, 1], [2], [2, 3], [2, 3, 4], [2, 3, 4, 5]]) == 2
}
