// Works out, for each scene, which questions and which variables still matter once a reader is
// there. It looks only at where the choices lead, as if every condition could hold.
import bitset { BitSet }
import ./spread
import ./story { Question, Story }
import ./timing { need_time }

pub data Outlook {
  asked_here: List<Size>,  // the questions that a reader in this scene may be an example for
  ahead: BitSet,           // the same, in this scene or a later one
  live: List<Size>,        // the variables whose values here may decide one of those questions
}

// The questions in `settled` don't count. One question normally takes a few passes over the story.
// Anything more than that goes on only while `has_time` holds.
pub fn for_each_scene(
  explored: Story,
  questions: [Question],
  has_time: fn() -> Bool,
  settled: BitSet = BitSet.new(),
) -> List<Outlook> {
  var asked = List.filled(explored.scenes.size, List<Size>())
  for number, question in questions {
    if settled.has(number) { continue }
    if questions.size > 1 { need_time(has_time) }
    for scene in question.targets.iter() {
      if not question.barriers.has(scene) { asked[scene].push(number) }
    }
  }

  ahead = questions_ahead(explored, questions, asked, has_time)
  live = live_variables(explored, questions, asked, ahead, has_time)
  List.filled_by(explored.scenes.size, scene => Outlook {
    asked_here: replace(edit asked[scene], []),
    ahead: ahead[scene],
    live: live[scene].list(),
  })
}

fn questions_ahead(
  explored: Story,
  questions: [Question],
  asked: [List<Size>],
  has_time: fn() -> Bool,
) -> List<BitSet> {
  if questions is [only] { return lone_question_ahead(explored, only, asked) }

  var barred = List.filled(explored.scenes.size, BitSet.new())
  for number, question in questions {
    need_time(has_time)
    for scene in question.barriers.iter() { barred[scene].add(number) }
  }

  spread.backward(explored.links(), has_time, free_looks: 0, derive: (scene, ahead) => {
    var found = BitSet.of(asked[scene])
    for choice in explored.scenes[scene].choices { found.add_all(ahead[choice.to]) }
    found.remove_all(barred[scene])
    found
  })
}

// This takes one pass, wherever the barriers are, which leaves time for many more tries.
fn lone_question_ahead(explored: Story, question: Question, asked: [List<Size>]) -> List<BitSet> {
  explored.links()
    .filter_edges((from, _) => not question.barriers.has(from))
    .ancestors(asked.map(numbers => not numbers.is_empty()))
    .map(is_ahead => if is_ahead { BitSet.of([0]) } else { BitSet.new() })
}

// A variable is live if a question or a choice may read it before some choice sets it anew. A
// choice that leads away from every question doesn't count.
fn live_variables(
  explored: Story,
  questions: [Question],
  asked: [List<Size>],
  ahead: [BitSet],
  has_time: fn() -> Bool,
) -> List<BitSet> {
  links = explored.links().filter_edges((_, link) => not ahead[link.target].is_empty())
  free_looks = if questions.size == 1 { spread.usual_looks } else { 0 }
  spread.backward(links, has_time, free_looks, (scene, live) => {
    var found = BitSet.new()
    if ahead[scene].is_empty() { return found }

    for number in asked[scene] { questions[number].when.add_variables_to(edit found) }
    for choice in explored.scenes[scene].choices {
      if ahead[choice.to].is_empty() { continue }
      found.add_all(choice.carried_back(live[choice.to]))
      choice.when.add_variables_to(edit found)
    }

    found
  })
}
