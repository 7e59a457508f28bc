// Explores a story's states once for many questions.
//
// Each visit to a state carries the questions that the way there might still answer. A state is
// explored again only if a later way brings questions that the earlier ones didn't, which happens
// when they passed a question's barrier. As questions are settled, fewer variables matter, and
// `merge_states` merges the states that differed only in those.
import bitset { BitSet }
import ./condition { Value }
import ./meaning
import ./outlook { Outlook }
import ./story { Choice, ChoiceNumber, Question, Story }

// A scene, and the values of just the variables that are live there. So readers who differ only in
// what no longer matters are in the same state.
pub data State { scene: Size, values: List<Value> }

// The choice that led to a visit, and the step that led to the visit before.
data Step { previous: Size, choice: ChoiceNumber }

data Visit {
  state: Size,      // its position in `seen`
  last_step: Size,  // means nothing if `length` is 0
  length: Size,     // the number of choices that led here
  questions: BitSet,
}

// `Search.choices_to` lists its choices.
pub type Example { pub readonly question: Size, last_step: Size, length: Size }

pub type Search {
  explored: read Story,
  questions: [Question],
  max_length: Size,

  pub readonly outlooks: List<Outlook>,
  outlooks_cover: Size,  // how many questions were open when the outlooks were worked out

  pub readonly seen: Map<State, BitSet> = Map(),  // every question that was brought to each state
  pub readonly open: BitSet,  // the questions that aren't settled yet
  pub readonly too_long: BitSet = BitSet.new(),  // those whose visits were dropped for their length
  pub readonly memory: Int = 0,  // an estimate, in bytes
  steps: List<Step> = [],
  examples: Deque<Example> = Deque(),  // found, but not taken yet. Their questions aren't open.

  // The next turn goes to the scene that has had the fewest. Going by length would use up the
  // limits on the first chapters of a large story, and never see an ending that almost any choices
  // lead to. So that's only done after `start_over`.
  pub readonly goes_by_length: Bool = false,
  waiting: List<Deque<Visit>>,      // for each scene
  turns_taken: List<Int>,           // for each scene
  turns: Heap<SceneTurn> = Heap(),  // one for each scene that has a visit waiting
}

data SceneTurn { rank: Int, scene: Size }

fn goes_before(a: SceneTurn, b: SceneTurn) -> Bool { (a.rank, a.scene) < (b.rank, b.scene) }

fn Search.line_up(edit self, scene: Size) {
  rank = if @goes_by_length { @waiting[scene][0].length } else { @turns_taken[scene] }
  @turns.push(SceneTurn { rank, scene }, goes_before)
}

pub fn Search.new(
  explored: Story,
  questions: [Question],
  take outlooks: List<Outlook>,
  max_length: Size,
) -> Search {
  var search = Search {
    explored,
    questions,
    max_length,
    outlooks,
    outlooks_cover: questions.size,
    open: BitSet.new().complement(questions.size),
    waiting: List.filled(explored.scenes.size, Deque()),
    turns_taken: List.filled(explored.scenes.size, 0),
  }

  search.begin()
  search
}

fn Search.begin(edit self) {
  here = @outlooks[story.start]
  first = State { scene: story.start, values: packed(here.live, @explored.initial) }
  _ = @arrive(first, here.ahead, 0, 0)
}

// A search may have dropped a visit for its length only because it took a long way there. This
// explores again for the questions that are still open, and takes the shortest ways first.
pub fn Search.start_over(edit self) {
  require @turns.is_empty(), not @has_example()

  @goes_by_length = true
  @seen.clear()
  @steps.clear()
  @too_long.clear()
  @memory = 0
  @begin()
}

pub fn Search.is_over(self) -> Bool { @turns.is_empty() or @open.is_empty() }

pub fn Search.has_example(self) -> Bool { not @examples.is_empty() }

pub fn Search.take_example(edit self) -> Example? { @examples.pop_front() }

// Explores one visit, and keeps an example for each open question that it answers.
pub fn Search.advance(edit self) {
  require not @is_over()

  SceneTurn { scene, .. } = @turns.pop(goes_before) else panic("the search isn't over")
  var visit = @waiting[scene].pop_front() else panic("a scene gets a turn only if it has a visit")
  @turns_taken[scene] += 1
  if not @waiting[scene].is_empty() { @line_up(scene) }

  values = unpacked(@outlooks[scene].live, @seen.key_at(visit.state).values, @explored.initial.size)
  for number in @outlooks[scene].asked_here {
    if @open.has(number) and visit.questions.has(number) and @questions[number].when.holds(values) {
      @open.remove(number)
      @examples.push_back(Example {
        question: number,
        last_step: visit.last_step,
        length: visit.length,
      })
    }
  }

  visit.questions.retain_all(@open)
  for number, choice in @explored.scenes[scene].choices {
    ahead = @outlooks[choice.to].ahead
    if not visit.questions.has_any(ahead) or not choice.when.holds(values) { continue }

    var carried = copy visit.questions
    carried.retain_all(ahead)
    next = state_after(choice, values, @outlooks[choice.to].live)
    if @arrive(next, carried, @steps.size, visit.length + 1) {
      @steps.push(Step { previous: visit.last_step, choice: ChoiceNumber(number) })
    }
  }
}

// Queues a visit for those of `questions` that haven't been brought to this state before, and
// returns whether there were any.
fn Search.arrive(
  edit self,
  take state: State,
  take questions: BitSet,
  last_step: Size,
  length: Size,
) -> Bool {
  var fresh = questions
  known = @seen.position(state)
  if known is some(position) { fresh.remove_all(@seen.value_at(position)) }
  if fresh.is_empty() { return false }
  if length > @max_length {
    @too_long.add_all(fresh)
    return false
  }

  scene = state.scene
  @memory += bytes_for(state, fresh)
  if known is some(position) {
    @seen.value_at(position).add_all(fresh)
  } else {
    @seen.put(state, fresh)
  }

  @waiting[scene].push_back(Visit {
    state: known else @seen.size - 1,
    last_step,
    length,
    questions: fresh,
  })

  if @waiting[scene].size == 1 { @line_up(scene) }
  true
}

// About what a visit, its step and its entry in `seen` take.
fn bytes_for(state: State, questions: BitSet) -> Int {
  250 + 2 * state.values.size + 16 * questions.key().size
}

pub fn Search.choices_to(self, example: Example) -> List<ChoiceNumber> {
  var choices = List<ChoiceNumber>(), at = example.last_step
  for _ in 0..example.length {
    choices.push(@steps[at].choice)
    at = @steps[at].previous
  }

  choices.reverse()
  choices
}

// The open questions that have nothing left to explore. Even a search that was stopped may have
// some.
pub fn Search.exhausted(self) -> BitSet {
  var numbers = copy @open
  numbers.remove_all(@too_long)
  for visits in @waiting {
    for visit in visits { numbers.remove_all(visit.questions) }
  }

  numbers
}

pub fn Search.close(edit self, questions: BitSet) { @open.remove_all(questions) }

// ## Merging states

pub fn Search.can_merge(self) -> Bool { @open.count() < @outlooks_cover }

// Forgets what only the settled questions needed. Nothing that was explored is explored again. If
// there's no time to work out what that is, this fails and changes nothing.
pub fn Search.merge_states(edit self, has_time: fn() -> Bool) {
  settled = @open.complement(@questions.size)
  narrower = outlook.for_each_scene(@explored, @questions, has_time, settled)
  was_live = replace(edit @outlooks, narrower).map(here => here.live)
  @outlooks_cover = @open.count()

  var entries = replace(edit @seen, Map()).into_list()
  waiting = replace(edit @waiting, List.filled(@explored.scenes.size, Deque()))
  @turns = Heap()
  @memory = 16 * @steps.size

  // A merged state begins with the questions that its states were explored for.
  is_needed = entries.map(((_, questions)) => questions.has_any(@open))
  for visits in waiting {
    for visit in visits { entries[visit.state].1.remove_all(visit.questions) }
  }

  // Each old state is freed as it's passed, so that they aren't all held twice.
  var moved_to = List<Size?>()
  for at, (state, questions) in take entries {
    if is_needed[at] {
      moved_to.push(@keep(@narrowed(state, was_live[state.scene]), questions))
    } else {
      moved_to.push(none)
    }
  }

  // The waiting visits arrive again, which drops those that no longer bring anything new.
  for visits in take waiting {
    for visit in visits {
      position = moved_to[visit.state] else continue
      var carried = copy visit.questions
      carried.retain_all(@open)
      _ = @arrive(@seen.key_at(position), carried, visit.last_step, visit.length)
    }
  }
}

// Records that a state was explored for these questions, and returns its position in `seen`.
fn Search.keep(edit self, state: State, questions: BitSet) -> Size {
  position = @seen.position_or_insert(state, BitSet.new())
  if @seen.value_at(position).is_empty() and not questions.is_empty() {
    @memory += bytes_for(state, questions)
  }

  @seen.value_at(position).add_all(questions)
  position
}

fn Search.narrowed(self, state: State, was_live: [Size]) -> State {
  values = unpacked(was_live, state.values, @explored.initial.size)
  State { scene: state.scene, values: packed(@outlooks[state.scene].live, values) }
}

// ## Packing states

pub spec fn is_packing(kept: [Value], live: [Size], values: [Value]) -> Bool {
  kept.size == live.size
    and every at, variable in live { variable < values.size and values[variable] == kept[at] }
}

pub fn packed(live: [Size], values: [Value]) -> List<Value> {
  claim is_packing(result, live, values)

  live.map(variable => values[variable])
}

// Gives 0 to each variable that isn't live, since nothing that matters will read it.
pub fn unpacked(live: [Size], kept: [Value], variable_count: Size) -> List<Value> {
  claim result.size == variable_count

  var values = List.filled(variable_count, Value(0))
  for at, variable in live { values[variable] = kept[at] }
  values
}

// `live` is for the scene that the choice leads to.
pub fn state_after(choice: Choice, values: [Value], live: [Size]) -> State {
  claim result.scene == choice.to
  claim is_packing(result.values, live, meaning.values_after(choice, values))

  State {
    scene: choice.to,
    values: live.map(variable => choice.value_after(variable, values[variable])),
  }
}
