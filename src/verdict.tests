import json
import ./draft
import ./outlook
import ./helpers { corridor, question_from, roomy, scene_name, search_once, story_from }

fn verdicts(source: Str, asked: [Str], limits: Limits, has_time: Bool = true) -> List<Verdict> {
  explored = story_from(source)
  questions = asked.map(question => question_from(question, explored))
  findings = search_once(explored, questions, limits, has_time)
  findings.sorted_by(finding => finding.question).map(finding => finding.verdict)
}

// It's unreachable, but showing that takes a state for each combination of the first eight flags.
const hard =
  `{"reach":{"scene":"end"},"when":"f0 and f1 and f2 and f3 and f4 and f5 and f6 and f7 > 1"}`

test "each limit gives an unknown answer that names it" {
  expect verdicts(corridor(8), [hard], roomy) == [:unreachable]
  expect verdicts(corridor(8), [hard], Limits { ..roomy, states: 100 }) == [:unknown(:state_limit)]
  expect verdicts(corridor(8), [hard], Limits { ..roomy, memory: 10_000 })
    == [:unknown(:memory_limit)]
  expect verdicts(corridor(8), [hard], Limits { ..roomy, length: 7 }) == [:unknown(:length_limit)]
  expect verdicts(corridor(8), [hard], roomy, has_time: false) == [:unknown(:time_limit)]
}

test "a search may use exactly its limit of states" {
  expect verdicts(corridor(8), [hard], Limits { ..roomy, states: 511 }) == [:unreachable]
  expect verdicts(corridor(8), [hard], Limits { ..roomy, states: 510 }) == [:unknown(:state_limit)]
}

test "a limit doesn't spoil the questions that were settled before it" {
  asked = [hard, `{"reach":{"scene":"s1"}}`, `{"reach":{"scene":"s2"},"when":"f5"}`]
  expect verdicts(corridor(8), asked, Limits { ..roomy, states: 100 })
    == [:unknown(:state_limit), :reachable([0]), :unreachable]
}

// A route of 1,000 scenes that may be read twenty times over, where a recap can stand in for each
// chapter of 100. Every scene of every reading is within 600 choices of the start.
fn route_with_recaps() -> Text {
  names = List.filled_by(1_000, i => scene_name(i)) + ["credits"]
  var scenes = List.filled_by(1_000, i => draft.Scene {
    name: names[i],
    choices: [draft.Choice { to: names[i + 1] }],
  })

  again = draft.Choice { to: "start", add: Map.of_pairs([("readings", 1)]) }
  scenes.push(draft.Scene { name: "credits", choices: [again] })
  for i in 0..1_000 by 100 {
    scenes[i].choices.push(draft.Choice { to: "recap {i}" })
    scenes.push(draft.Scene { name: "recap {i}", choices: [draft.Choice { to: names[i + 100] }] })
  }

  json.encode(draft.Edit { variables: [draft.Variable { name: "readings", max: 20 }], scenes })
}

test "a long way round doesn't hide a short one" {
  found = verdicts(
    route_with_recaps(),
    [
      `{"reach":{"scene":"s999"},"when":"readings == 20"}`,
      `{"reach":{"scene":"s999"},"when":"readings > 20"}`,
    ],
    roomy,
  )
  expect found[0] is :reachable(_)
  expect found[1] == :unreachable
}

test "an example is reported without waiting for the search to end" {
  explored = story_from(corridor(8))
  questions =
    [hard, `{"reach":{"scene":"start"}}`].map(question => question_from(question, explored))
  order = search_once(explored, questions, roomy).map(finding => (finding.question, finding.states))
  expect order == [(1, 3), (0, 511)]
}

test "examples that turn up together are replayed only while there's time, and the rest later" {
  explored = story_from(corridor(8))
  questions = List.filled(5, question_from(`{"reach":{"scene":"start"}}`, explored))
  outlooks = outlook.for_each_scene(explored, questions, () => true)
  var walk = Search.new(explored, questions, outlooks, roomy.length), told = List<Size>()
  for (steps, cause, count) in [(2, some(Cause.time_limit), 2), (9, none, 5)] {
    var left = steps
    stopped_by = explore(
      edit walk,
      explored,
      questions,
      roomy,
      () => {
        left -= 1
        left >= 0
      },
      finding => { told.push(finding.question) },
    )
    expect stopped_by == cause and told == List.filled_by(count, question => question)
  }
}

expect verdicts("\{}", [], roomy) == []
