import ./helpers { key_story, roomy, story_from }
import ./limits { Limits }
import ./survey { Survey }
import ./suspect

// The key story's scenes, by number. In each, state 0 has the key and state 1 doesn't.
const hall: Size = 1
const garden: Size = 2

// Surveys the key story, and audits the chart. The two functions play a faulty analysis and a
// faulty survey.
fn passes(
  damage_focuses: fn(edit List<Focus>),
  damage_chart: fn(edit Chart),
  states: Int = 100,
) -> Bool {
  explored = story_from(key_story)
  prospects = prospect.for_each_scene(explored)
  var focuses =
    focus.for_each_scene(explored, prospects, suspect.all(explored, prospects), () => true)
  damage_focuses(edit focuses)

  var walk = Survey.new(explored, prospects, focuses)
  _ = walk.explore(Limits { ..roomy, states }, () => true)
  var found = walk.chart()
  damage_chart(edit found)
  found.is_sound()
}

test "a survey passes, wherever it's stopped" {
  expect passes(_ => {}, _ => {}, states: each(0..8))
}

test "a survey that forgot a variable that matters doesn't pass" {
  scene = each(hall, garden)
  expect not passes(focuses => focuses[scene].live.clear(), _ => {})
}

test "a scene that's said to be complete doesn't pass if a state or a way in was missed" {
  expect not passes(_ => {}, found => { _ = found.steps[garden].pop() })
  expect not passes(_ => {}, found => found.is_complete[story.start] = false)
  expect not passes(
    _ => {},
    found => found.is_complete = [true, true, true, true],
    states: each(0..6),
  )
}

test "a state doesn't pass unless its step leads to it" {
  expect not passes(_ => {}, found => found.steps[hall][0].choice = 1)
  expect not passes(_ => {}, found => found.steps[hall][0].length = 0)
  expect not passes(_ => {}, found => found.steps[3][0].from.at = 1)

  // These two would each lead only to the other.
  expect not passes(
    _ => {},
    found => {
      found.steps[hall][0] = Step { from: Spot { scene: 2, at: 0 }, choice: 0, length: 3 }
    },
  )
}

test "a wrong fate doesn't pass" {
  scene = each(hall, garden)
  expect not passes(_ => {}, found => found.fates[scene][0] = :trapped)
  expect not passes(_ => {}, found => found.fates[scene][1] = :escapes(9))

  // Going round the loop is no escape, and the door is a way out.
  expect not passes(
    _ => {},
    found => for both in [hall, garden] { found.fates[both][1] = :escapes(9) },
  )
  expect not passes(_ => {}, found => for edit fates in found.fates[..3] { fates.fill(:trapped) })
}
