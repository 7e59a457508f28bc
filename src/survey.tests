import ./helpers { corridor, door_story, key_story, roomy, story_from }
import ./suspect

// Surveys the story for all its suspects.
fn surveyed<R: Owned>(
  source: Str,
  limits: Limits,
  has_time: Bool,
  look: fn(Survey, Cause?) -> R,
) -> R {
  explored = story_from(source)
  prospects = prospect.for_each_scene(explored)
  focuses = focus.for_each_scene(explored, prospects, suspect.all(explored, prospects), () => true)
  var survey = Survey.new(explored, prospects, focuses)
  cause = survey.explore(limits, () => has_time)
  look(survey, cause)
}

fn stop_for(source: Str, limits: Limits, has_time: Bool = true) -> Cause? {
  surveyed(source, limits, has_time, (_, cause) => cause)
}

test "each limit stops a survey, which may use exactly its limit of states" {
  expect stop_for(key_story, Limits { ..roomy, states: 6 }) is none
  expect stop_for(key_story, Limits { ..roomy, states: 5 }) == :state_limit
  expect stop_for(key_story, Limits { ..roomy, memory: 500 }) == :memory_limit
  expect stop_for(key_story, roomy, has_time: false) == :time_limit
}

test "flags that nothing reads don't multiply the states" {
  expect surveyed(corridor(40), roomy, true, (survey, _) => survey.state_count) == 41
}

test "a scene is complete unless a state that's still waiting may lead to it" {
  expect surveyed(
    door_story,
    Limits { ..roomy, states: 100 },
    true,
    (survey, _) => survey.complete_scenes(),
  ) == [false, false, true]
  expect surveyed(key_story, roomy, true, (survey, _) => survey.complete_scenes())
    == [true, true, true, true]
}

test "a state is charted by its shortest way, though a longer one found it first" {
  // The count is 1 in `middle` only on the fourth turn there, and by then the detour has led to it.
  source = `{"variables":[{"name":"n","max":9}],"scenes":[{"name":"start","choices":[`
    + `{"set":{"n":5},"to":"middle"},{"set":{"n":6},"to":"middle"},{"set":{"n":7},"to":"middle"},`
    + `{"set":{"n":1},"to":"middle"},{"to":"detour"}]},`
    + `{"name":"middle","choices":[{"when":"n == 1","to":"end"}]},`
    + `{"name":"detour","choices":[{"to":"further"}]},{"name":"further","choices":[{"to":"end"}]},`
    + `{"name":"end"}]}`
  expect surveyed(source, roomy, true, (survey, _) => survey.chart().way_to(4, 0)) == [3, 0]
}
