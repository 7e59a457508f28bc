// Works out, for each scene, which questions and which variables still matter once a reader is
// there. It looks only at where the choices lead, as if every condition could hold.
import bitset { BitSet }
import graph { Graph }
import ./story { Choice, Question, Story }

pub data Outlook {
  asked_here: List<Size>,  // the questions that a reader in this scene may be an example for
  ahead: BitSet,           // the same, in this scene or a later one
  live: List<Size>,        // the variables whose values here may decide one of those questions
}

// The questions in `settled` don't count.
pub fn for_each_scene(
  explored: Story,
  questions: [Question],
  settled: BitSet = BitSet.new(),
) -> List<Outlook> {
  for_each_scene_checking(explored, questions, settled, () => {})
}

// Many questions about many scenes take long, so this calls `check` often, and stops if that fails.
pub fn for_each_scene_checking<E>(
  explored: Story,
  questions: [Question],
  settled: BitSet,
  check: fn() fails E,
) -> List<Outlook> fails E {
  var asked = List.filled(explored.scenes.size, List<Size>())
  for number, question in questions {
    if settled.has(number) { continue }
    check()
    for scene in question.targets.iter() {
      if not question.barriers.has(scene) { asked[scene].push(number) }
    }
  }

  ahead = questions_ahead(explored, questions, asked)
  live = live_variables(explored, questions, asked, ahead, check)
  List.filled_by(explored.scenes.size, scene => Outlook {
    asked_here: asked[scene],
    ahead: ahead[scene],
    live: live[scene].list(),
  })
}

fn questions_ahead(explored: Story, questions: [Question], asked: [List<Size>]) -> List<BitSet> {
  var barred = List.filled(explored.scenes.size, BitSet.new())
  for number, question in questions {
    for scene in question.barriers.iter() { barred[scene].add(number) }
  }

  spread_backward(explored, (scene, ahead) => {
    var found = BitSet.of(asked[scene])
    for choice in explored.scenes[scene].choices { found.add_all(ahead[choice.to]) }
    found.remove_all(barred[scene])
    found
  })
}

// A variable is live if a question or a choice may read it before some choice sets it anew. A
// choice that leads away from every question doesn't count.
fn live_variables<E>(
  explored: Story,
  questions: [Question],
  asked: [List<Size>],
  ahead: [BitSet],
  check: fn() fails E,
) -> List<BitSet> fails E {
  spread_backward(explored, (scene, live) => {
    var found = BitSet.new()
    if ahead[scene].is_empty() { return found }

    check()
    for number in asked[scene] { questions[number].when.add_variables_to(edit found) }
    for choice in explored.scenes[scene].choices {
      if ahead[choice.to].is_empty() { continue }
      found.add_all(carried_back(choice, live[choice.to]))
      choice.when.add_variables_to(edit found)
    }

    found
  })
}

// Of the variables that are live after a choice, returns those that it doesn't set anew.
pub fn carried_back(choice: Choice, live: BitSet) -> BitSet {
  var carried = copy live
  for effect in choice.effects {
    if effect.change is :set(_) { carried.remove(effect.variable) }
  }

  carried
}

// Returns the smallest sets, one for each scene, such that each has all that `derive` finds for it.
// `derive` may look at the sets of the scenes that its scene leads to.
pub fn spread_backward<E>(
  explored: Story,
  derive: fn(Size, [BitSet]) -> BitSet fails E,
) -> List<BitSet> fails E {
  spread_against(explored.links(), derive)
}

// The same, where `links` says which scenes lead to which.
pub fn spread_against<E>(links: Graph, derive: fn(Size, [BitSet]) -> BitSet fails E) -> List<BitSet>
    fails E {
  count = links.node_count

  // Where scenes lead back to earlier ones, `inward` gathers what they all find at the first of
  // them, and `outward` hands it on to the rest. Either alone would need a sweep for each step.
  sources = links.reversed()
  inward = links.postorder(List.filled_by(count, scene => scene))
  outward = sources.postorder(inward.reversed().map(scene => Int(scene))).reversed()

  var sets = List.filled(count, BitSet.new())

  // allow(slow-guard): it goes over the order once, as each sweep does.
  sources.iterate_to_fixed_point(inward + outward, List.filled(count, true), scene => {
    found = derive(scene, sets)
    has_grown = not sets[scene].has_all(found)
    sets[scene].add_all(found)
    has_grown
  })

  sets
}
