import random
import ./compile
import ./focus
import ./helpers { door_story, roomy, story_from }
import ./limits { Limits }
import ./model
import ./prospect
import ./report { Report }
import ./story { Story }
import ./survey { Survey }

// Surveys the story for the suspects that `is_sought` picks, and rules on all of them.
fn report_from_survey(explored: Story, limits: Limits, is_sought: fn(Suspect) -> Bool) -> Report {
  prospects = prospect.for_each_scene(explored)
  suspects = suspect.all(explored, prospects)
  focuses = focus.for_each_scene(explored, prospects, suspects.filter(is_sought), () => true)
  var walk = Survey.new(explored, prospects, focuses)
  cause = walk.explore(limits, () => true) else :time_limit
  rulings =
    for_each(walk.chart(), suspects, limits.length).map(ruling => ruling else :unknown(cause))
  report.of(explored, suspects, rulings, limits.length)
}

test "a survey settles what it was for, and the model agrees with all that it rules" (seed: u64) {
  var rng = random.new(seed)
  for _ in 0..10 {
    plot = model.random_plot(edit rng)
    explored = compile.story_of(plot.written())
    var sought = List<Suspect>()
    share = 1 + rng.below(6)
    lists = report_from_survey(explored, roomy, suspect => {
      is_sought = rng.below(share) == 0
      if is_sought { sought.push(suspect) }
      is_sought
    })

    plot.expect_true(lists)
    for entry in lists.unknown {
      scene = explored.scene_numbers.get(entry.scene) else panic("it names a scene")
      expect not sought.has(Suspect { list: entry.list, scene, choice: entry.choice else 0 })
    }
  }
}

test "wherever a survey is stopped, the model agrees with all that it rules" (seed: u64) {
  var rng = random.new(seed)
  plot = model.random_plot(edit rng)
  explored = compile.story_of(plot.written())
  for states in 0..40 {
    plot.expect_true(report_from_survey(explored, Limits { ..roomy, states }, _ => true))
  }
}

test "a trap is found among more states than can be explored" {
  explored = story_from(
    door_story.replace(
      `"to":"end"}]},`,
      `"to":"end"},{"to":"pit"}]},{"name":"pit","choices":[{"to":"pit"},{"when":"a > 2","to":"start"}]},`,
    )
  )
  lists = report_from_survey(explored, Limits { ..roomy, states: 50 }, _ => true)
  expect lists.trapped.map(mishap => (mishap.scene, mishap.playthrough?.size)) == [("pit", 1)]
}
