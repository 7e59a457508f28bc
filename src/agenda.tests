import random
import sim
import tasks
import ./compile
import ./draft { Draft }
import ./helpers { door_story, roomy, scene_name, story_from }
import ./limits { Limits }
import ./model
import ./report { Report, Unknown }
import ./story { Story }
import ./timing { Timekeeper }

// Work takes no time in a test, so a microsecond passes whenever the time is read, which a try does
// once for each state.
shared type Hourglass { left: Duration }

Hourglass is Timekeeper {
  fn time_left(edit self) -> Timekeeper.time_left {
    @left -= 1us
    :left(@left)
  }

  fn log_stop(self, _report: tasks.StopReport) -> Timekeeper.log_stop { :logged }
}

// Returns the report, and the time that was left. `spent` is gone before the check begins.
fn timed(take explored: Story, limits: Limits, spent: Duration = 0s) -> (Report, Duration) {
  with Timekeeper = Hourglass { left: limits.time - spent } {
    var check = Inquiry.new(Frozen.of(explored), limits, :time_limit)
    settle(edit check)
    (check.report(), time_left())
  }
}

test "with room and time, a check settles everything, as the model does" (seed: u64) {
  var rng = random.new(seed)
  plot = model.random_plot(edit rng)
  var source = plot.written()
  rng.shuffle(edit source.scenes)
  rng.shuffle(edit source.variables)
  (lists, _) = timed(compile.story_of(source), roomy)
  expect lists.unknown == []
  plot.expect_true(lists)
}

test "whenever the time runs out, the model agrees with the report" (seed: u64) {
  var rng = random.new(seed)
  plot = model.random_plot(edit rng)
  for micros in 0..100 by 7 {
    limits = Limits { ..roomy, time: (micros + 1) * 1us }
    (lists, _) = timed(compile.story_of(plot.written()), limits, spent: 1us)
    expect lists.unknown.all(entry => entry.reason == "time_limit")
    plot.expect_true(lists)
  }
}

test "whatever the limits, choices that cover a variable's range clear their scene" (seed: u64) {
  var rng = random.new(seed)
  plot = model.random_forks(edit rng)
  for limits in [Limits { ..roomy, states: 1 }, Limits { ..roomy, time: 1us }, roomy] {
    plot.expect_true(timed(compile.story_of(plot.written()), limits).0)
  }
}

test "a scene that nothing leads to is dead, even with no time" {
  expect timed(story_from(door_story), roomy, spent: roomy.time).0.dead_scenes == ["lost"]
}

test "a reader who gets stuck too far in for a playthrough is still reported" {
  source = `{"variables":[{"name":"n","max":9}],`
    + `"scenes":[{"name":"start","choices":[{"when":"n < 9","add":{"n":1},"to":"start"}]}]}`
  expect timed(story_from(source), Limits { ..roomy, length: 9 }).0.stuck[0].playthrough?.size == 9
  expect timed(story_from(source), Limits { ..roomy, length: 8 }).0.stuck
    == [report.Mishap { scene: "start" }]
}

// ## Suspects that one survey leaves unsettled

// The question that a writer would ask about an unknown entry, or none if it's about being trapped.
fn question_about(entry: Unknown, source: Draft) -> draft.Question? {
  scene = source.scenes.first_where(scene => scene.name == entry.scene) else panic("it's a scene")
  when: Text = match entry.list {
    :dead_scenes => ""
    :dead_choices => scene.choices[entry.choice else panic("it's a choice")].when
    :stuck => scene.choices.map(choice => "not ({choice.when})").join(" and ")
    :trapped => return none
  }

  draft.Question { reach: :scene(entry.scene), when }
}

fn expect_true_reasons(lists: Report, source: Draft, explored: Story, limits: Limits) {
  for entry in lists.unknown {
    question = compile.question_of(question_about(entry, source) else continue, explored)
    alone = helpers.search_once(explored, [question], limits)[0].verdict
    expect alone is :unknown(cause) and cause.name == entry.reason
  }
}

test "a limit is given as the reason only if the question would hit it alone" (seed: u64) {
  var rng = random.new(seed)
  plot = model.random_plot(edit rng)
  source = plot.written()
  explored = compile.story_of(source)
  for size in 1..12 {
    for limits in [
      Limits { ..roomy, states: size },
      Limits { ..roomy, states: 2 * size, length: size / 2 },
    ] {
      (lists, _) = timed(explored, limits)
      plot.expect_true(lists, limits.length)
      expect_true_reasons(lists, source, explored, limits)
    }
  }
}

// Beside the three scores, the start has doors to endings. A hard one needs all three to settle.
fn doors(conditions: [Text]) -> Story {
  var source = helpers.draft_from(helpers.scores)
  source.scenes[0].choices.push(draft.Choice { to: "way out" })
  source.scenes.push(draft.Scene { name: "way out" })
  for number, when in conditions {
    source.scenes[0].choices.push(draft.Choice { when, to: "e{number}" })
    source.scenes.push(draft.Scene { name: "e{number}" })
  }

  compile.story_of(source)
}

const hard = "a < 0 or b < 0 or c < 0"

test "in any order, cheap suspects are settled, and all within the time" (seed: u64) {
  var rng = random.new(seed)
  limits = Limits { states: 300 + rng.below(30_000), time: 40ms }
  var conditions = List.filled(1 + rng.below(20), copy hard)
  for name in ["a", "b", "c"][..1 + rng.below(3)] { conditions.push("{name} == {rng.below(60)}") }
  rng.shuffle(edit conditions)

  (lists, left) = timed(doors(conditions), limits)
  expect lists.unknown.size == 2 * conditions.count(when => when == hard)
  for entry in lists.unknown {
    door = entry.choice.map(choice => choice - 4) else entry.scene[1..].to_int()
    expect conditions[door else panic("it's an ending")] == hard
    expect entry.reason == "state_limit" or (entry.reason == "time_limit" and left <= 0s)
  }

  expect left >= -20us
}

test "a check that's slow to set up keeps to the time, and still tries what's cheap" {
  (lists, left) =
    timed(story_from(helpers.forgetful_road()), Limits { ..roomy, time: each(2ms, 8ms) })
  expect left >= -20us and lists.unknown.any(entry => entry.scene == "s250")
  expect not lists.unknown.any(entry => entry.scene == "foyer")
}

// The cheap door's question has just enough of each.
test "a dead choice that's settled alone has its ranges, and a hard one names the limit" {
  (limits, reason) = each(
    (Limits { ..roomy, states: 3_001 }, "state_limit"),
    (Limits { ..roomy, memory: 3_001 * 268 }, "memory_limit"),
  )
  var explored = doors([hard, "a < 0"])
  for _ in 0..3 {
    explored.scenes[0].choices.append(copy explored.scenes[0].choices[..2])
  }

  (lists, _) = timed(explored, limits)
  expect lists.unknown.map(entry => entry.reason) == [reason, reason]
  expect lists.dead_scenes == ["e1"]
  expect lists.dead_choices.map(dead => (dead.choice, dead.ranges))
    == [(5, Map.of_pairs([("a", (0, 3_000))]))]
}

// Each place leads to the next `width`, and some have an item. The vault needs them all, and a key
// that nobody gets.
fn town(place_count: Size, width: Size, item_count: Size) -> Draft {
  names = List.filled_by(place_count, i => scene_name(i))
  items = List.filled_by(item_count, k => "i{k}")
  var scenes = List.filled_by(place_count, i => draft.Scene {
    name: names[i],
    choices: List.filled_by(width, k => draft.Choice { to: names[(i + k + 1) % place_count] }),
  })

  for k, item in items {
    scenes[k + 1].choices.push(draft.Choice { to: names[k + 1], set: Map.of_pairs([(item, 1)]) })
  }

  needed = items + ["key"]
  scenes[0].choices.push(draft.Choice { when: needed.join(" and "), to: "vault" })
  scenes[0].choices.push(draft.Choice { to: "end" })
  Draft {
    revision: 1,
    variables: needed.map(name => draft.Variable { name }),
    scenes: scenes + [draft.Scene { name: "vault" }, draft.Scene { name: "end" }],
  }
}

test "a locked vault is dead, though the ways through the town take far more room than its states" {
  explored = compile.story_of(town(60, 59, 5))
  limits = Limits { ..roomy, memory: 600_000 }
  question = helpers.question_from(`{"reach":{"scene":"vault"}}`, explored)
  expect helpers.search_once(explored, [question], limits)[0].verdict == :unreachable

  var ranges = Map.of_pairs(List.filled_by(5, k => ("i{k}", (i16(0), i16(1)))))
  ranges["key"] = (0, 0)
  expect timed(explored, limits).0 == Report {
    dead_scenes: ["vault"],
    dead_choices: [report.DeadChoice { scene: "start", choice: 59, label: "", ranges }],
  }
}

// The memory is from half of what the vault's question needs, to twice that. Besides the vault,
// there may be a trap in it, and a scene where nobody is stuck.
test "however many ways link the states, memory_limit is true of the question alone" (seed: u64) {
  sim.allow_panics(1_000)  // A survey that keeps every link may be stopped for its memory.
  var rng = random.new(seed)
  (place_count, item_count) = (40 + rng.below(25), 4 + rng.below(2))
  var source = town(place_count, 1 + rng.below(150), item_count)
  if rng.below(2) == 0 {
    source.scenes[place_count].choices.push(draft.Choice { to: "vault" })
  }

  if rng.below(2) == 0 {
    for edit choice in source.scenes[place_count - 1].choices { choice.when = "i0 >= key" }
  }

  explored = compile.story_of(source)
  needed = (place_count << item_count) * 280
  limits = Limits { ..roomy, memory: needed * (5 + rng.below(16)) / 10 }
  expect_true_reasons(timed(explored, limits).0, source, explored, limits)
}

// A line of scenes behind a door of the start. Each has a choice that's dead, and one that isn't.
// The dead one would set the flag, so it takes a try to show that nobody is stuck.
fn add_wing(edit source: Draft, name: Str, length: Size, door: Str, flag_count: Size) {
  for flag in 0..flag_count {
    source.variables.push(draft.Variable { name: "{name}{flag}" })
  }

  source.scenes[0].choices.push(draft.Choice { when: door, to: "{name} 0" })
  for at in 0..length {
    (flag, to) = ("{name}{at % flag_count}", "{name} {at + 1}")
    dead = draft.Choice { when: "{flag} > 1", set: Map.of_pairs([(flag, 1)]), to }
    choices = [dead, draft.Choice { when: "not {flag}", to }]
    source.scenes.push(draft.Scene { name: "{name} {at}", choices })
  }

  source.scenes.push(draft.Scene { name: "{name} {length}" })
}

// A try for each of the easy wing's 400 dead choices and stuck readers would take twice the time.
test "an easy part with many suspects is settled, beside a hard part with many more" {
  (easy, difficult) = each(("x", "y"), ("y", "x"))
  var source = helpers.draft_from(helpers.scores)
  source.scenes[0].choices.push(draft.Choice { to: "way out" })
  source.scenes.push(draft.Scene { name: "way out" })
  add_wing(edit source, easy, 200, "", flag_count: each(1, 200))
  add_wing(edit source, difficult, 400, hard, flag_count: each(1, 400))

  (lists, _) = timed(compile.story_of(source), Limits { ..roomy, time: 20ms })
  expect lists.dead_choices.size == 200
  expect not lists.unknown.any(entry => entry.scene.starts_with(easy))
}

test "a survey that settles all its suspects needs no more turns, though it never came to an end" {
  with Timekeeper = Hourglass { left: 1s } {
    var check =
      Inquiry.new(Frozen.of(doors(["a == 1 and b < 9 and c < 9", "b == 1"])), roomy, :time_limit)
    families = check.open.list().map(number => Family { members: [number] })
    expect GroupTurn { families, time: 100us, offset: 0 }.take_in(edit check).is_empty()
    expect check.report() == Report {}
  }
}

test "each of many flags opens an ending, and a reader with none is stuck" {
  count = each(12, 20, 60)
  var source = helpers.draft_from(helpers.corridor(count))
  source.scenes[count].choices =
    List.filled_by(count, flag => draft.Choice { when: "f{flag}", to: "e{flag}" })
  for flag in 0..count { source.scenes.push(draft.Scene { name: "e{flag}" }) }

  (lists, _) = timed(compile.story_of(source), Limits { states: 2_000, time: each(200ms, 2s) })
  expect Report { ..lists, stuck: [] } == Report {}
  expect lists.stuck.map(mishap => mishap.scene) == ["end"]
  expect lists.stuck[0].playthrough.map(moves => moves.count(move => move.choice == 0)) == count
}
