import json
import random
import sim
import ./desk { SessionId }
import ./helpers { corridor, roomy, scene_name, school, scores }
import ./model
import ./protocol
import ./refusal { Refusal }

with Desk = desk.new()

fn join() -> SessionId { shared_state.change(Desk, (trays, _) => trays.join()) }

// Runs one search, and returns each answer's id, verdict and reason, as the editor is sent them.
fn answers(
  session: SessionId,
  source: Str,
  questions: [Str],
  limits: Limits = roomy,
) -> List<Text> {
  for id, text in questions {
    question = json.decode_strict<draft.Question>(text)
    shared_state.change(
      Desk,
      (trays, tx) => trays.submit(edit tx, session, id, :question(question)),
    )
  }

  asked = shared_state.change(Desk, (trays, tx) => trays.begin_search(edit tx))
  origin = Origin { search: 1, revision: 1 }
  search_in_isolation(helpers.draft_from(source), asked, origin, limits)

  var summaries = List<Text>()
  while shared_state.change(Desk, (trays, _) => trays.take_mail(session)) is some(mail) {
    :answer(answer) = mail else panic("nobody asked for a check")
    sent = protocol.labeled(answer, 1)
    summaries.push("{answer.id} {sent.verdict.name} {sent.reason else ""}".trim_end())
  }

  summaries
}

const love = `{"reach":{"scene":"love"}}`
const duel = `{"reach":{"scene":"duel"}}`

test "a search that panics answers unknown, and the next one works" {
  sim.allow_panics(1)
  ann = join()
  unplayable = `{"scenes":[{"name":"love"}]}`  // The store would have refused it.
  expect answers(ann, unplayable, [love, duel])
    == ["0 unknown internal_error", "1 unknown internal_error"]
  expect answers(ann, school, [love, duel]) == ["0 reachable", "1 unreachable"]
}

test "a search that's stopped for its memory answers unknown, and the next one works" {
  sim.allow_panics(1)
  ann = join()
  expect answers(ann, corridor(1_000), [`{"reach":{"scene":"end"}}`], Limits {
    ..roomy,
    memory: 10_000,
  }) == ["0 unknown memory_limit"]

  expect answers(ann, school, [love]) == ["0 reachable"]
}

test "whatever stops a search, each question gets one answer, which is right or unknown" {
  ann = join()

  // The providers run on the search's own task, so no call can arrive after the search ends.
  found = simulate(except: [:late_request], () => answers(ann, school, [love, duel])).sorted()
  expect found.size == 2
  expect found[0] == "0 reachable" or found[0].starts_with("0 unknown")
  expect found[1] == "1 unreachable" or found[1].starts_with("1 unknown")
}

// ## Questions that are asked together

test "with time to spare, company costs no question its answer" (seed: u64) {
  var rng = random.new(seed)
  plot = model.random_plot(edit rng)
  written = plot.written()
  source = json.encode(draft.Edit { variables: written.variables, scenes: written.scenes })
  questions =
    List.filled_by(2 + rng.below(8), _ => json.encode(plot.random_query(edit rng).written()))

  ann = join()
  for size in 1..12 {
    for limits in [Limits { ..roomy, states: 2 * size }, Limits { ..roomy, length: size - 1 }] {
      together = answers(ann, source, questions.map(question => question[..]), limits).sorted()
      expect together.size == questions.size
      for id, question in questions {
        alone = answers(ann, source, [question], limits)[0].trim_prefix("0 ")

        // Sharing may be lucky, and settle what a question's own search can't.
        if alone.starts_with("unknown") and not together[id].contains("unknown") { continue }
        expect together[id] == "{id} {alone}"
      }
    }
  }
}

// The search's own estimate leaves out the outlooks, which here are large for the first question,
// and for the others only when they're together. So over this range the runtime stops the compiler,
// the shared search and the first question's, just the shared one, or nothing.
test "whatever is stopped for its memory, memory_limit is true of the question alone" {
  sim.allow_panics(1_000)
  limits = Limits { ..roomy, memory: 1 << each(13..24) }
  names = List.filled_by(500, i => scene_name(i))
  source = json.encode(draft.Edit {
    variables: List.filled_by(120, i => draft.Variable { name: "f{i}" }),
    scenes: List.filled_by(500, i => draft.Scene {
      name: names[i],
      tags: ["any"],
      choices: [draft.Choice { to: names[(i + 1) % 500] }],
    }),
  })

  any_flag = List.filled_by(120, i => "f{i}").join(" or ")
  heavy = `{"reach":{"scene":"start"},"when":"` + any_flag + `"}`
  light = `{"reach":{"tag":"any"}}`
  ann = join()
  together = answers(
    ann,
    source,
    List.filled_by(301, id => if id == 0 { heavy[..] } else { light[..] }),
    limits,
  )
  expect together.size == 301
  for answer in together.filter(answer => answer.ends_with("memory_limit")) {
    question = if answer.starts_with("0 ") { heavy[..] } else { light[..] }
    expect answers(ann, source, [question], limits) == ["0 unknown memory_limit"]
  }

  if limits.memory >= 1 << 18 {
    expect together.count(answer => answer.ends_with(" reachable")) == 300
  }
}

// ## Sharing out the time

// Work takes no time in a test, but a search reads the clock once for each visit.
shared type TickingClock { ticks: Int = 0 }

TickingClock is Clock {
  fn now(self) -> Moment { Moment.epoch() }

  fn monotonic_micros(self) -> Int { @ticks }

  fn monotonic(edit self) -> MonotonicTime {
    @ticks += 1
    MonotonicTime.distant_past() + @ticks * 1us
  }
}

fn score(when: Str) -> Text { `{"reach":{"scene":"start"},"when":"` + when + `"}` }

const hard = "a < 0 or b < 0 or c < 0"

// Returns the answers in the order of their questions, and how long they took.
fn timed(source: Str, conditions: [Text], limits: Limits) -> (List<Text>, Duration) {
  questions = conditions.map(when => score(when))
  with Clock = TickingClock {} {
    found = answers(join(), source, questions.map(question => question[..]), limits)
      .sorted_by(answer => answer.cut(' ').0.to_int() else panic("it begins with its id"))
      .map(answer => answer.cut(' ').1.map(rest => copy rest) else panic("it has a verdict"))
    (found, Clock.monotonic() - MonotonicTime.distant_past())
  }
}

// The shared search may end for its time or its states, and may leave any amount of room.
test "in any order, cheap questions are settled, and all within the time" (seed: u64) {
  var rng = random.new(seed)
  limits = Limits { states: 300 + rng.below(30_000), time: 20ms }
  var conditions = List.filled(1 + rng.below(30), copy hard)
  cheap_count = 1 + rng.below(3)

  // A cheap one needs at most a twentieth of an equal share.
  most = min(1_000 / (conditions.size + cheap_count), 299)
  for name in ["a", "b", "c"][..cheap_count] { conditions.push("{name} == {rng.below(most)}") }
  rng.shuffle(edit conditions)

  (found, took) = timed(scores, conditions, limits)
  expect found.size == conditions.size
  for id, answer in found {
    if conditions[id] != hard {
      expect answer == "reachable"
    } else if answer == "unknown time_limit" {
      expect took >= limits.time
    } else {
      expect answer == "unknown state_limit"
    }
  }

  expect took <= limits.time + 200us
}

test "questions that are slow to set up keep to the time, and don't cost a cheap one its try" {
  (slow, cheap) = (`{"reach":{"scene":"s250"},"when":"0"}`, `{"reach":{"scene":"foyer"}}`)
  (count, time) = (each(1, 20), each(1ms, 3ms))
  with Clock = TickingClock {} {
    questions = List.filled(count, slow[..]) + [cheap[..]]
    found = answers(join(), helpers.forgetful_road(), questions, Limits { ..roomy, time })
    expect found.count(answer => answer.ends_with(" unknown time_limit")) == count
    expect found.has("{count} reachable")
    expect Clock.monotonic() - MonotonicTime.distant_past() <= time + 200us
  }
}

test "a search that runs out of time answers unknown" {
  with Clock = TickingClock {} {
    expect answers(join(), school, [duel], Limits { ..roomy, time: 1us })
      == ["0 unknown time_limit"]
  }
}

test "with next to no time, an invalid question is still told what's wrong" {
  found = timed(scores, ["a == 1", "d"], Limits { ..roomy, time: 1us }).0
  expect found[0] == "unknown time_limit" and found[1].starts_with("invalid")
}

test "a question that's asked alone may use all of the time" {
  limits = Limits { ..roomy, time: 3ms }
  expect timed(scores, ["a == 2950"], limits).0 == ["reachable"]
  expect timed(scores, ["a == 3000"], limits).0 == ["unknown time_limit"]
}

test "a small batch whose shared search needs most of the time is still settled" {
  small = scores.replace("3000", "24")  // 15,625 states
  expect timed(small, [hard, hard], Limits { states: 15_625 * 2, time: 20ms }).0
    == ["unreachable", "unreachable"]
}

// By half time, the shared search holds about 11,000 states.
test "a try has all of the room, however little a paused search leaves" {
  limits = Limits { states: 250 * each(40..52), time: 20ms }
  expect timed(scores, [hard, "a == 1200"], limits).0[1] == "reachable"
}

test "whatever stops a try, each question gets one answer, which is right or unknown" {
  ann = join()
  questions = [score(hard), score("a == 4"), score("b == 3 and b == 4")]
  found = simulate(except: [:late_request], () => {
    answers(ann, scores.replace("3000", "5"), questions.map(text => text[..]), Limits {
      ..roomy,
      states: 9,
    })
  }).sorted()

  expect found.size == 3
  expect found[0].starts_with("0 unknown")
  expect found[1] == "1 reachable" or found[1].starts_with("1 unknown")
  expect found[2] == "2 unreachable" or found[2].starts_with("2 unknown")
  expect not found[1..].any(answer => answer.ends_with("state_limit"))
}

// ## Checks

// Runs the search for one check, and returns its one reply.
fn checked(session: SessionId, source: Str, limits: Limits = roomy) -> protocol.Reply {
  shared_state.change(Desk, (trays, tx) => trays.submit(edit tx, session, 1, :check))
  _ = shared_state.change(Desk, (trays, tx) => trays.begin_search(edit tx))
  expect shared_state.change(Desk, (trays, tx) => trays.begin_checks(edit tx))
  check_in_isolation(helpers.draft_from(source), Origin { search: 1, revision: 1 }, limits)

  mail = shared_state.change(Desk, (trays, _) => trays.take_mail(session))
  expect not shared_state.read(Desk, trays => trays.has_mail(session))
  some(:checked(reply)) = mail else panic("the check got no reply")
  protocol.labeled_report(reply, 1)
}

fn lists_in(reply: protocol.Reply) -> Report {
  :report(sent) = reply else panic("it isn't a report")
  sent.lists.value
}

test "a check whose search is lost reports all that it suspected as unknown" {
  sim.allow_panics(1)
  lists = lists_in(checked(join(), corridor(1_000), Limits { ..roomy, memory: 10_000 }))
  expect lists.unknown.size == 1_000
  expect lists.unknown.all(entry => entry.list is :dead_scenes and entry.reason == "internal_error")
}

test "a check that can't even list its suspects is refused, and the next one works" {
  sim.allow_panics(2)
  ann = join()
  unplayable = `{"scenes":[{"name":"love"}]}`  // The store would have refused it.
  expect checked(ann, unplayable) is :refused(Refusal { code: :busy, .. })
  expect lists_in(checked(ann, school)).dead_scenes == ["duel"]
}

test "whatever stops a check, it gets one reply, and a report hides nothing" {
  ann = join()
  reply =
    simulate(except: [:late_request], () => checked(ann, school, Limits { ..roomy, states: 8 }))
  if reply is :refused(Refusal { code: :busy, .. }) { return }
  lists = lists_in(reply)
  unknown = lists.unknown.filter(entry => entry.list is :dead_scenes).map(entry => entry.scene)
  expect lists.dead_scenes == if unknown.has("duel") { [] } else { ["duel"] }
}
