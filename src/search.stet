// Explores a story's states once for many questions.
//
// Each visit to a state carries the questions that the way there might still answer. A state is
// explored again only if a later way brings questions that the earlier ones didn't, which happens
// when they passed a question's barrier.
import bitset { BitSet }
import ./condition { Value }
import ./meaning
import ./outlook { Outlook }
import ./story { Choice, ChoiceNumber, Question, Story }

// A scene, and the values of just the variables that are live there. So readers who differ only in
// what no longer matters are in the same state.
pub data State { scene: Size, values: List<Value> }

// The choice that led to a visit, and the step that led to the visit before.
data Step { previous: Size, choice: ChoiceNumber }

data Visit {
  state: Size,      // its position in `seen`
  last_step: Size,  // means nothing if `length` is 0
  length: Size,     // the number of choices that led here
  questions: BitSet,
}

// `Search.choices_to` lists its choices.
pub type Example { pub readonly question: Size, last_step: Size, length: Size }

pub type Search {
  explored: read Story,
  questions: [Question],
  outlooks: [Outlook],
  max_length: Size,

  pub readonly seen: Map<State, BitSet> = Map(),  // every question that was brought to each state
  pub readonly open: BitSet,  // the questions that have no example yet
  pub readonly too_long: BitSet = BitSet.new(),  // those whose visits were dropped for their length
  pub readonly memory: Int = 0,  // an estimate, in bytes
  steps: List<Step> = [],

  // The next turn goes to the scene that has had the fewest. Going by length would use up the
  // limits on the first chapters of a large story, and never see an ending that almost any choices
  // lead to.
  waiting: List<Deque<Visit>>,  // for each scene
  turns_taken: List<Int>,       // for each scene
  turns: Heap<Turn> = Heap(),   // one for each scene that has a visit waiting
}

data Turn { taken: Int, scene: Size }

fn goes_before(a: Turn, b: Turn) -> Bool { (a.taken, a.scene) < (b.taken, b.scene) }

fn Search.line_up(edit self, scene: Size) {
  @turns.push(Turn { taken: @turns_taken[scene], scene }, goes_before)
}

pub fn Search.new(
  explored: Story,
  questions: [Question],
  outlooks: [Outlook],
  max_length: Size,
) -> Search {
  var search = Search {
    explored,
    questions,
    outlooks,
    max_length,
    open: BitSet.new().complement(questions.size),
    waiting: List.filled(explored.scenes.size, Deque()),
    turns_taken: List.filled(explored.scenes.size, 0),
  }

  here = outlooks[story.start]
  search.arrive(
    State { scene: story.start, values: packed(here.live, explored.initial) },
    here.ahead,
    none,
    0,
  )
  search
}

pub fn Search.is_over(self) -> Bool { @turns.is_empty() or @open.is_empty() }

// Explores one visit, and returns an example for each open question that it answers.
pub fn Search.advance(edit self) -> List<Example> {
  require not @is_over()

  Turn { scene, .. } = @turns.pop(goes_before) else panic("the search isn't over")
  var visit = @waiting[scene].pop_front() else panic("a scene gets a turn only if it has a visit")
  @turns_taken[scene] += 1
  if not @waiting[scene].is_empty() { @line_up(scene) }

  values = unpacked(@outlooks[scene].live, @seen.key_at(visit.state).values, @explored.initial.size)
  var examples = List<Example>()
  for number in @outlooks[scene].asked_here {
    if @open.has(number) and visit.questions.has(number) and @questions[number].when.holds(values) {
      @open.remove(number)
      examples.push(Example { question: number, last_step: visit.last_step, length: visit.length })
    }
  }

  visit.questions.retain_all(@open)
  for number, choice in @explored.scenes[scene].choices {
    ahead = @outlooks[choice.to].ahead
    if not visit.questions.has_any(ahead) or not choice.when.holds(values) { continue }

    var carried = copy visit.questions
    carried.retain_all(ahead)
    step = Step { previous: visit.last_step, choice: ChoiceNumber(number) }
    @arrive(state_after(choice, values, @outlooks[choice.to].live), carried, step, visit.length + 1)
  }

  examples
}

// Queues a visit for those of `questions` that haven't been brought to this state before.
fn Search.arrive(edit self, take state: State, take questions: BitSet, step: Step?, length: Size) {
  var fresh = questions
  known = @seen.position(state)
  if known is some(position) { fresh.remove_all(@seen.value_at(position)) }
  if fresh.is_empty() { return }
  if length > @max_length { return @too_long.add_all(fresh) }

  scene = state.scene
  @memory += overhead_per_visit + 2 * state.values.size + 16 * fresh.key().size
  if known is some(position) {
    @seen.value_at(position).add_all(fresh)
  } else {
    @seen.put(state, fresh)
  }

  last_step = @steps.size
  if step is some(taken) { @steps.push(taken) }
  if @waiting[scene].is_empty() { @line_up(scene) }
  @waiting[scene].push_back(Visit {
    state: known else @seen.size - 1,
    last_step,
    length,
    questions: fresh,
  })
}

// The bytes for a visit, its step and its entry in `seen`, apart from their values and sets.
const overhead_per_visit = 250

pub fn Search.choices_to(self, example: Example) -> List<ChoiceNumber> {
  var choices = List<ChoiceNumber>(), at = example.last_step
  for _ in 0..example.length {
    choices.push(@steps[at].choice)
    at = @steps[at].previous
  }

  choices.reverse()
  choices
}

// The open questions that have nothing left to explore. Even a search that was stopped may have
// some.
pub fn Search.exhausted(self) -> BitSet {
  var numbers = copy @open
  numbers.remove_all(@too_long)
  for visits in @waiting {
    for visit in visits { numbers.remove_all(visit.questions) }
  }

  numbers
}

// ## Packing states

pub spec fn is_packing(kept: [Value], live: [Size], values: [Value]) -> Bool {
  kept.size == live.size
    and every at, variable in live { variable < values.size and values[variable] == kept[at] }
}

pub fn packed(live: [Size], values: [Value]) -> List<Value> {
  claim is_packing(result, live, values)

  live.map(variable => values[variable])
}

// Gives 0 to each variable that isn't live, since nothing that matters will read it.
pub fn unpacked(live: [Size], kept: [Value], variable_count: Size) -> List<Value> {
  claim result.size == variable_count

  var values = List.filled(variable_count, Value(0))
  for at, variable in live { values[variable] = kept[at] }
  values
}

// `live` is for the scene that the choice leads to.
pub fn state_after(choice: Choice, values: [Value], live: [Size]) -> State {
  claim result.scene == choice.to
  claim is_packing(result.values, live, meaning.values_after(choice, values))

  State {
    scene: choice.to,
    values: live.map(variable => choice.value_after(variable, values[variable])),
  }
}
