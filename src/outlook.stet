// Works out, for each scene, which questions and which variables still matter once a reader is
// there. It looks only at where the choices lead, as if every condition could hold.
import bitset { BitSet }
import ./spread
import ./story { Question, Story }
import ./timing { need_time }

pub data Outlook {
  asked_here: List<Size>,  // the questions that a reader in this scene may be an example for
  ahead: BitSet,           // the same, in this scene or a later one
  live: List<Size>,        // the variables whose values here may decide one of those questions
}

// The questions in `settled` don't count.
pub fn for_each_scene(
  explored: Story,
  questions: [Question],
  has_time: fn() -> Bool,
  settled: BitSet = BitSet.new(),
) -> List<Outlook> {
  if questions.size == 1 and settled.is_empty() {
    for_one(explored, questions, has_time)
  } else {
    for_several(explored, questions, settled, has_time)
  }
}

// This sets up each of a batch's many tries, so it has to be quick. It normally takes a few passes
// over the story, and doesn't call `has_time` for those, since that would start the try's timer.
fn for_one(explored: Story, questions: [Question], has_time: fn() -> Bool) -> List<Outlook> {
  question = questions[0]
  var asked = List.filled(explored.scenes.size, List<Size>())
  note_targets(edit asked, 0, question)

  // This takes one pass, wherever the barriers are.
  ahead = explored.links()
    .filter_edges((from, _) => not question.barriers.has(from))
    .ancestors(asked.map(numbers => not numbers.is_empty()))
    .map(is_ahead => if is_ahead { BitSet.of([0]) } else { BitSet.new() })

  live = live_variables(explored, questions, asked, ahead, has_time, spread.usual_looks)
  gathered(asked, ahead, live)
}

// Thousands of questions may take longer than all of --max-time, so every step needs time.
fn for_several(
  explored: Story,
  questions: [Question],
  settled: BitSet,
  has_time: fn() -> Bool,
) -> List<Outlook> {
  var asked = List.filled(explored.scenes.size, List<Size>())
  for number, question in questions {
    if settled.has(number) { continue }
    need_time(has_time)
    note_targets(edit asked, number, question)
  }

  ahead = questions_ahead(explored, questions, asked, has_time)
  live = live_variables(explored, questions, asked, ahead, has_time, free_looks: 0)
  gathered(asked, ahead, live)
}

// Lists the question's number at each scene where a reader may be an example for it.
fn note_targets(edit asked: List<List<Size>>, number: Size, question: Question) {
  for scene in question.targets.iter() {
    if not question.barriers.has(scene) { asked[scene].push(number) }
  }
}

fn gathered(take asked: List<List<Size>>, ahead: [BitSet], live: [BitSet]) -> List<Outlook> {
  List.filled_by(asked.size, scene => Outlook {
    asked_here: replace(edit asked[scene], []),
    ahead: ahead[scene],
    live: live[scene].list(),
  })
}

fn questions_ahead(
  explored: Story,
  questions: [Question],
  asked: [List<Size>],
  has_time: fn() -> Bool,
) -> List<BitSet> {
  var barred = List.filled(explored.scenes.size, BitSet.new())
  for number, question in questions {
    need_time(has_time)
    for scene in question.barriers.iter() { barred[scene].add(number) }
  }

  spread.backward(explored.links(), has_time, free_looks: 0, derive: (scene, ahead) => {
    var found = BitSet.of(asked[scene])
    for choice in explored.scenes[scene].choices { found.add_all(ahead[choice.to]) }
    found.remove_all(barred[scene])
    found
  })
}

// A variable is live if a question or a choice may read it before some choice sets it anew. A
// choice that leads away from every question doesn't count.
fn live_variables(
  explored: Story,
  questions: [Question],
  asked: [List<Size>],
  ahead: [BitSet],
  has_time: fn() -> Bool,
  free_looks: Int,
) -> List<BitSet> {
  links = explored.links().filter_edges((_, link) => not ahead[link.target].is_empty())
  spread.backward(links, has_time, free_looks, (scene, live) => {
    var found = BitSet.new()
    if ahead[scene].is_empty() { return found }

    for number in asked[scene] { questions[number].when.add_variables_to(edit found) }
    for choice in explored.scenes[scene].choices {
      if ahead[choice.to].is_empty() { continue }
      found.add_all(choice.carried_back(live[choice.to]))
      choice.when.add_variables_to(edit found)
    }

    found
  })
}
