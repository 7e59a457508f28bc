// Compares verdicts on random stories with a plain model. The model has its own conditions and
// effects, merges nothing, and searches again for each question.
import random { Rng }
import ./compile
import ./draft { Draft }
import ./verdict { Finding, Limits }

const variable_count = 4
const lowest = -1
const highest = 2

// `variable` is at least `bound`, or if `is_below`, less than it.
data Test { variable: Int, bound: Int, is_below: Bool }
data Guard { tests: List<Test>, needs_all: Bool }
data Update { variable: Int, amount: Int, is_set: Bool }
data Link { guard: Guard, updates: List<Update>, to: Int }
data Query { target: Int, guard: Guard, barrier: Int? }
data Reader { scene: Int, values: List<Int> }

// Each scene's choices.
type Plot = List<List<Link>>

// ## The model

fn Guard.allows(self, values: [Int]) -> Bool {
  passed = @tests.count(test => (values[test.variable] < test.bound) == test.is_below)
  passed == @tests.size or (passed > 0 and not @needs_all)
}

fn Reader.follow(self, link: Link) -> Reader {
  var values = copy @values
  for update in link.updates {
    value = if update.is_set { update.amount } else { values[update.variable] + update.amount }
    values[update.variable] = min(max(value, lowest), highest)
  }

  Reader { scene: link.to, values }
}

fn new_reader() -> Reader { Reader { scene: 0, values: List.filled(variable_count, 0) } }

fn is_reachable(plot: Plot, query: Query) -> Bool {
  var seen = Set<Reader>(), to_do: List<Reader> = [new_reader()]
  while to_do.pop() is some(reader) {
    if query.barrier == reader.scene or not seen.add(reader) { continue }
    if reader.scene == query.target and query.guard.allows(reader.values) { return true }
    for link in plot[reader.scene] {
      if link.guard.allows(reader.values) { to_do.push(reader.follow(link)) }
    }
  }

  false
}

fn plays_through(plot: Plot, query: Query, choices: [u8]) -> Bool {
  var reader = new_reader()
  for choice in choices {
    link = plot[reader.scene][choice]
    if query.barrier == reader.scene or not link.guard.allows(reader.values) { return false }
    reader = reader.follow(link)
  }

  query.barrier != reader.scene
    and reader.scene == query.target
    and query.guard.allows(reader.values)
}

// ## Random stories

fn random_guard(edit rng: Rng) -> Guard {
  tests = List.filled_by(rng.below(3), _ => Test {
    variable: rng.below(variable_count),
    bound: rng.below(3),
    is_below: rng.below(2) == 0,
  })

  Guard { tests, needs_all: rng.below(2) == 0 }
}

fn random_link(edit rng: Rng, scene_count: Size) -> Link {
  var updates = List<Update>()
  for variable in 0..variable_count {
    if rng.below(3) == 0 {
      updates.push(Update { variable, amount: rng.below(4) - 1, is_set: rng.below(2) == 0 })
    }
  }

  Link { guard: random_guard(edit rng), updates, to: rng.below(scene_count) }
}

fn random_query(edit rng: Rng, scene_count: Size) -> Query {
  barrier: Int? = if rng.below(2) == 0 { rng.below(scene_count) } else { none }
  Query { target: rng.below(scene_count), guard: random_guard(edit rng), barrier }
}

// ## The same, as an editor would send it

fn scene_name(scene: Int) -> Text {
  if scene == 0 { "start" } else { "s{scene}" }
}

fn Guard.written(self) -> Text {
  tests =
    @tests.map(test => "{if test.is_below { "not " } else { "" }}v{test.variable} >= {test.bound}")
  tests.join(if @needs_all { " and " } else { " or " })
}

fn Link.written(self) -> draft.Choice {
  var choice = draft.Choice { when: @guard.written(), to: scene_name(@to) }
  for update in @updates {
    edit effects = if update.is_set { choice.set } else { choice.add }
    effects["v{update.variable}"] = i16(update.amount)
  }

  choice
}

fn Query.written(self) -> draft.Question {
  draft.Question {
    reach: :scene(scene_name(@target)),
    when: @guard.written(),
    before: @barrier.map(scene => draft.Place.scene(scene_name(scene))),
  }
}

fn findings_for(plot: Plot, queries: [Query], limits: Limits) -> List<Finding> {
  explored = compile.story_of(Draft {
    revision: 1,
    variables: List.filled_by(variable_count, i => draft.Variable {
      name: "v{i}",
      min: lowest,
      max: highest,
    }),
    scenes: List.filled_by(plot.size, i => draft.Scene {
      name: scene_name(i),
      choices: plot[i].map(link => link.written()),
    }),
  })

  questions = queries.map(query => compile.question_of(query.written(), explored))

  var findings = List<Finding>()
  verdict.decide_all(explored, questions, limits, () => true, finding => findings.push(finding))
  findings
}

test "each question gets one verdict, which the model agrees with" (seed: u64, is_limited: Bool) {
  var rng = random.new(seed)
  scene_count = 1 + rng.below(8)
  plot = List.filled_by(
    scene_count,
    _ => List.filled_by(rng.below(5), _ => random_link(edit rng, scene_count)),
  )
  queries = List.filled_by(1 + rng.below(each(4, 70)), _ => random_query(edit rng, scene_count))
  limits = if is_limited {
    Limits { states: rng.below(40), length: rng.below(8) }
  } else {
    Limits { states: 1_000_000 }
  }

  findings = findings_for(plot, queries, limits)
  expect findings.map(finding => finding.question).sorted() == List.filled_by(queries.size, i => i)
  for finding in findings {
    query = queries[finding.question]
    match finding.verdict {
      :reachable(choices) => expect plays_through(plot, query, choices)
      :unreachable => expect not is_reachable(plot, query)
      :unknown(_) => expect is_limited
    }
  }
}
