import random
import tasks
import ./compile
import ./desk { Outcome }
import ./helpers { door_story, story_from }
import ./model
import ./report { Report }
import ./schedule { Supervisor }
import ./story { Story }
import ./verdict { Limits }

// Work takes no time in a test, so a microsecond passes whenever the time is read, which a try does
// once for each state.
shared type Hourglass { left: Duration }

Hourglass is Supervisor {
  fn post(self, _position: Size, _outcome: Outcome) -> Supervisor.post { panic("a check posted") }

  fn look_up(self, _position: Size) -> Supervisor.look_up { panic("a check has no position") }

  fn time_left(edit self) -> Supervisor.time_left {
    @left -= 1us
    :left(@left)
  }

  fn log_stop(self, _report: tasks.StopReport) -> Supervisor.log_stop { :logged }
}

const roomy = Limits { states: 1_000_000 }

// Returns the report, and the time that was left.
fn timed(take explored: Story, limits: Limits) -> (Report, Duration) {
  with Supervisor = Hourglass { left: limits.time } {
    var check = Inquiry.new(Frozen.of(explored), limits, :time_limit)
    settle(edit check)
    (check.report(), schedule.time_left())
  }
}

test "with room and time, a check settles everything, as the model does" (seed: u64) {
  var rng = random.new(seed)
  plot = model.random_plot(edit rng)
  var source = plot.written()
  rng.shuffle(edit source.scenes)
  rng.shuffle(edit source.variables)
  (lists, _) = timed(compile.story_of(source), roomy)
  expect lists.unknown == []
  plot.expect_true(lists)
}

test "whenever the time runs out, the model agrees with the report" (seed: u64) {
  var rng = random.new(seed)
  plot = model.random_plot(edit rng)
  for micros in 0..100 by 7 {
    (lists, _) = timed(compile.story_of(plot.written()), Limits { ..roomy, time: micros * 1us })
    expect lists.unknown.all(entry => entry.reason == "time_limit")
    plot.expect_true(lists)
  }
}

test "a scene that nothing leads to is dead, even with no time" {
  expect timed(story_from(door_story), Limits { ..roomy, time: 0s }).0.dead_scenes == ["lost"]
}

test "a reader who gets stuck too far in for a playthrough is still reported" {
  source = `{"variables":[{"name":"n","max":9}],`
    + `"scenes":[{"name":"start","choices":[{"when":"n < 9","add":{"n":1},"to":"start"}]}]}`
  expect timed(story_from(source), Limits { ..roomy, length: 9 }).0.stuck[0].playthrough?.size == 9
  expect timed(story_from(source), Limits { ..roomy, length: 8 }).0.stuck
    == [report.Mishap { scene: "start" }]
}
