// Works out, for each scene, which questions and which variables still matter once a reader is
// there. It looks only at where the choices lead, as if every condition could hold.
import bitset { BitSet }
import graph { Graph }
import ./story { Choice, Question, Story }
import ./timing { need_time }

pub data Outlook {
  asked_here: List<Size>,  // the questions that a reader in this scene may be an example for
  ahead: BitSet,           // the same, in this scene or a later one
  live: List<Size>,        // the variables whose values here may decide one of those questions
}

// The questions in `settled` don't count. One question normally takes a few passes over the story.
// Anything more than that goes on only while `has_time` holds.
pub fn for_each_scene(
  explored: Story,
  questions: [Question],
  has_time: fn() -> Bool,
  settled: BitSet = BitSet.new(),
) -> List<Outlook> {
  var asked = List.filled(explored.scenes.size, List<Size>())
  for number, question in questions {
    if settled.has(number) { continue }
    if questions.size > 1 { need_time(has_time) }
    for scene in question.targets.iter() {
      if not question.barriers.has(scene) { asked[scene].push(number) }
    }
  }

  ahead = questions_ahead(explored, questions, asked, has_time)
  live = live_variables(explored, questions, asked, ahead, has_time)
  List.filled_by(explored.scenes.size, scene => Outlook {
    asked_here: replace(edit asked[scene], []),
    ahead: ahead[scene],
    live: live[scene].list(),
  })
}

fn questions_ahead(
  explored: Story,
  questions: [Question],
  asked: [List<Size>],
  has_time: fn() -> Bool,
) -> List<BitSet> {
  if questions is [only] { return lone_question_ahead(explored, only, asked) }

  var barred = List.filled(explored.scenes.size, BitSet.new())
  for number, question in questions {
    need_time(has_time)
    for scene in question.barriers.iter() { barred[scene].add(number) }
  }

  spread_backward(explored.links(), has_time, free_looks: 0, derive: (scene, ahead) => {
    var found = BitSet.of(asked[scene])
    for choice in explored.scenes[scene].choices { found.add_all(ahead[choice.to]) }
    found.remove_all(barred[scene])
    found
  })
}

// This takes one pass, wherever the barriers are, which leaves time for many more tries.
fn lone_question_ahead(explored: Story, question: Question, asked: [List<Size>]) -> List<BitSet> {
  explored.links()
    .filter_edges((from, _) => not question.barriers.has(from))
    .ancestors(asked.map(numbers => not numbers.is_empty()))
    .map(is_ahead => if is_ahead { BitSet.of([0]) } else { BitSet.new() })
}

// A variable is live if a question or a choice may read it before some choice sets it anew. A
// choice that leads away from every question doesn't count.
fn live_variables(
  explored: Story,
  questions: [Question],
  asked: [List<Size>],
  ahead: [BitSet],
  has_time: fn() -> Bool,
) -> List<BitSet> {
  links = explored.links().filter_edges((_, link) => not ahead[link.target].is_empty())
  free_looks = if questions.size == 1 { usual_looks } else { 0 }
  spread_backward(links, has_time, free_looks, (scene, live) => {
    var found = BitSet.new()
    if ahead[scene].is_empty() { return found }

    for number in asked[scene] { questions[number].when.add_variables_to(edit found) }
    for choice in explored.scenes[scene].choices {
      if ahead[choice.to].is_empty() { continue }
      found.add_all(carried_back(choice, live[choice.to]))
      choice.when.add_variables_to(edit found)
    }

    found
  })
}

// Of the variables that are live after a choice, returns those that it doesn't set anew.
pub fn carried_back(choice: Choice, live: BitSet) -> BitSet {
  var carried = copy live
  for effect in choice.effects {
    if effect.change is :set(_) { carried.remove(effect.variable) }
  }

  carried
}

pub const usual_looks = 6  // at each scene, however the choices wind

// Returns the smallest sets, one for each scene, such that each has all that `derive` finds for it.
// `derive` may look at the sets of the scenes that its scene links to.
//
// That takes a few looks at each scene, unless `derive` passes nothing along the shortcuts. Then it
// may take thousands, so beyond `free_looks` at a scene it goes on only while `has_time` holds.
pub fn spread_backward(
  links: Graph,
  has_time: fn() -> Bool,
  free_looks: Int,
  derive: fn(Size, [BitSet]) -> BitSet,
) -> List<BitSet> {
  count = links.node_count

  // Where scenes lead back to earlier ones, `inward` gathers what they all find at the first of
  // them, and `outward` hands it on to the rest. Either alone would need a sweep for each step.
  sources = links.reversed()
  inward = links.postorder(List.filled_by(count, scene => scene))
  outward = sources.postorder(inward.reversed().map(scene => Int(scene))).reversed()

  var sets = List.filled(count, BitSet.new()), looks = List.filled(count, 0)

  // allow(slow-guard): it goes over the order once, as each sweep does.
  sources.iterate_to_fixed_point(inward + outward, List.filled(count, true), scene => {
    looks[scene] += 1
    if looks[scene] > free_looks { need_time(has_time) }
    found = derive(scene, sets)
    has_grown = not sets[scene].has_all(found)
    sets[scene].add_all(found)
    has_grown
  })

  sets
}
