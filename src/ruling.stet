// Rules on suspects from an example or a chart. One of a chart's states is enough to show that
// something can happen, but only a complete scene shows that it can't.
import bitset { BitSet }
import ./audit { reads_only }
import ./chart { Chart, has_all_readers, is_faithful, stands_for, state_count, way }
import ./check_meaning {
  choices_in, has_witness, is_dead, is_exact, is_true_of, is_witness, reader_after,
}
import ./condition { Condition }
import ./meaning { Position, is_true }
import ./prospect
import ./story { ChoiceNumber, Story }
import ./suspect { Range, Ruling, Suspect, Way }

// What an example for one suspect's question says about that suspect, or about its scene.
pub fn from_example(asked: Suspect, choices: [ChoiceNumber], suspect: Suspect) -> Ruling? {
  claim every played: Story {
    if is_witness(played, asked, choices) and result is some(made) {
      is_true_of(played, suspect, made)
    }
  }

  if suspect != asked and suspect != Suspect { list: :dead_scenes, scene: asked.scene } {
    return none
  }

  match suspect.list {
    :dead_scenes | :dead_choices => :cleared
    :stuck => :stuck(copy choices)
    :trapped => :trapped(copy choices)
  }
}

// ## Charts

// Returns none for each suspect that the chart doesn't settle. A way may have `max_length` choices.
pub fn for_each(found: Chart, suspects: [Suspect], max_length: Size) -> List<Ruling?> {
  proved require prospect.are_true(found.explored, found.prospects)
  claim result.size == suspects.size
  claim every at, ruling in result {
    if ruling is some(made) { is_true_of(found.explored, suspects[at], made) }
  }

  if not found.is_sound() { panic("a survey's chart is wrong") }
  tallies = List.filled_by(found.explored.scenes.size, scene => tally_of(found, scene))
  suspects.map(suspect => on_suspect(found, suspect, tallies[suspect.scene], max_length))
}

fn on_suspect(found: Chart, suspect: Suspect, tally: Tally, max_length: Size) -> Ruling? {
  proved require is_faithful(found), prospect.are_true(found.explored, found.prospects)
  proved require is_tally_of(tally, found, suspect.scene)
  claim if result is some(made) { is_true_of(found.explored, suspect, made) }

  scene = suspect.scene
  if found.steps[scene].is_empty() {
    if not found.is_complete[scene] { return none }
    return if suspect.list is :dead_scenes { :dead_scene } else { :cleared }
  }

  match suspect.list {
    :dead_scenes => :cleared
    :dead_choices => on_choice(found, suspect, tally)
    :stuck => on_stuck(found, suspect, tally, max_length)
    :trapped => on_trapped(found, suspect, max_length)
  }
}

fn on_choice(found: Chart, suspect: Suspect, tally: Tally) -> Ruling? {
  proved require is_faithful(found), is_tally_of(tally, found, suspect.scene)
  proved require suspect.list is :dead_choices, not is_dead(found.explored, suspect.scene)
  claim if result is some(made) { is_true_of(found.explored, suspect, made) }

  if not tally.decided.has(suspect.choice) { return none }
  if not tally.unoffered.has(suspect.choice) { return :cleared }
  if not found.is_complete[suspect.scene] { return none }

  var named = BitSet.new()
  found.explored.scenes[suspect.scene].choices[suspect.choice].when.add_variables_to(edit named)
  ranges = tally.ranges.filter(range => named.has(range.variable))
  prove not has_witness(found.explored, suspect)
  prove check_meaning.are_ranges_for(found.explored, suspect, ranges)
  :dead_choice(ranges)
}

fn on_stuck(found: Chart, suspect: Suspect, tally: Tally, max_length: Size) -> Ruling? {
  proved require is_faithful(found),
    is_tally_of(tally, found, suspect.scene),
    suspect.list is :stuck
  claim if result is some(made) { is_true_of(found.explored, suspect, made) }

  scene = suspect.scene
  choices = found.explored.scenes[scene].choices
  if choices.is_empty() { return none }
  for number in 0..choices.size {
    if not tally.decided.has(number) { return none }
  }

  prove every choice in choices { reads_only(choice.when, found.focuses[scene].live) }
  is_stuck = List.filled_by(found.steps[scene].size, at => is_stuck_in(found, scene, at))
  if nearest(found, scene, is_stuck) is some(at) {
    prove is_witness(found.explored, suspect, way(found, scene, at))
    return :stuck(way_to(found, scene, at, max_length))
  }

  if found.is_complete[scene] { :cleared } else { none }
}

fn is_stuck_in(found: Chart, scene: Size, at: Size) -> Bool {
  proved require scene < found.focuses.size
  proved require every choice in choices_in(found.explored, scene) {
    reads_only(choice.when, found.focuses[scene].live)
  }

  claim every reader: Position {
    if stands_for(found, scene, at, reader) {
      result == not check_meaning.can_go_on(found.explored, reader)
    }
  }

  values = found.reader(scene, at)
  choices = found.explored.scenes[scene].choices
  for choice in choices {
    proof chart.same_offer(found, scene, at, choice.when, Position { scene, values })
    if choice.when.holds(values) { return false }
  }

  true
}

fn on_trapped(found: Chart, suspect: Suspect, max_length: Size) -> Ruling? {
  proved require is_faithful(found), prospect.are_true(found.explored, found.prospects)
  proved require suspect.list is :trapped, suspect.scene < found.explored.scenes.size
  claim if result is some(made) { is_true_of(found.explored, suspect, made) }

  scene = suspect.scene
  fates = List.filled_by(found.steps[scene].size, at => found.fates[scene][at])
  is_doomed = found.prospects[scene] is :doomed
  if nearest(found, scene, fates.map(fate => is_doomed or fate is :trapped)) is some(at) {
    prove is_witness(found.explored, suspect, way(found, scene, at))
    return :trapped(way_to(found, scene, at, max_length))
  }

  if not found.is_complete[scene] or not fates.all(fate => fate is :escapes(_)) { return none }

  :cleared
}

// Of the scene's states that are flagged, returns the one that has the shortest way.
fn nearest(found: Chart, scene: Size, is_wanted: [Bool]) -> Size? {
  claim if result is some(at) {
    at < is_wanted.size and is_wanted[at]
  } else {
    not is_wanted.has(true)
  }

  steps = found.steps[scene]
  var best: Size? = none
  for at, wanted in is_wanted {
    if best is some(other) and steps[other].length <= steps[at].length { continue }
    if wanted { best = at }
  }

  best
}

fn way_to(found: Chart, scene: Size, at: Size, max_length: Size) -> Way {
  claim if result is some(choices) { choices == way(found, scene, at) }

  if found.steps[scene][at].length <= max_length { found.way_to(scene, at) } else { none }
}

// ## What the states of one scene have between them

data Tally {
  decided: List<Size>,    // the choices whose conditions read only live variables
  unoffered: List<Size>,  // those of them that none of the states has on offer
  ranges: List<Range>,    // of the live variables, if the scene is complete and has such a choice
}

// No reader in one of the scene's first `count` states is offered this choice.
spec fn is_unoffered(found: Chart, scene: Size, number: Size, count: Int) -> Bool {
  choice = choices_in(found.explored, scene).get(number) else return false
  every reader: Position {
    every at in 0..count {
      if stands_for(found, scene, Size(at), reader) { not is_true(choice.when, reader.values) }
    }
  }
}

spec fn is_offered(found: Chart, scene: Size, number: Size) -> Bool {
  has_witness(found.explored, Suspect { list: :dead_choices, scene, choice: number })
}

spec fn is_tally_of(tally: Tally, found: Chart, scene: Size) -> Bool {
  here = found.focuses.get(scene) else return false
  scene < found.explored.scenes.size
    and (every number in tally.decided {
      here.decides(choices_in(found.explored, scene), number)
        and if tally.unoffered.has(number) {
          is_unoffered(found, scene, number, state_count(found, scene))
        } else {
          is_offered(found, scene, number)
        }
    })
    and (every range in tally.ranges { is_exact(found.explored, scene, range) })
    and (tally.unoffered.is_empty()
      or not has_all_readers(found, scene)
      or every variable in here.live {
        any range in tally.ranges { range.variable == variable }
      })
}

fn tally_of(found: Chart, scene: Size) -> Tally {
  proved require is_faithful(found)
  claim is_tally_of(result, found, scene)

  here = found.focuses[scene]
  played = found.explored.scenes[scene]
  if found.steps[scene].is_empty() { return Tally { decided: [], unoffered: [], ranges: [] } }

  decided = here.decided_choices(played)
  var unoffered = copy decided
  for at in 0..found.steps[scene].size {
    invariant every number in unoffered {
      decided.has(number) and is_unoffered(found, scene, number, at)
    }

    invariant every number in decided { unoffered.has(number) or is_offered(found, scene, number) }

    if unoffered.is_empty() { break }
    values = found.reader(scene, at)
    prove every number in decided {
      if is_true(played.choices[number].when, values) {
        is_offered(found, scene, number)
      } else {
        not is_unoffered(found, scene, number, at) or is_unoffered(found, scene, number, at + 1)
      }
    } by {
      chart.same_offer(found, scene, at, played.choices[number].when, Position { scene, values })
    }

    unoffered.retain(number => not played.choices[number].when.holds(values))
  }

  if unoffered.is_empty() or not found.is_complete[scene] {
    return Tally { decided, unoffered, ranges: [] }
  }

  ranges = List.filled_by(here.live.size, slot => range_of(found, scene, slot))
  Tally { decided, unoffered, ranges }
}

// `slot` is a position among the scene's live variables.
fn range_of(found: Chart, scene: Size, slot: Size) -> Range {
  proved require is_faithful(found), has_all_readers(found, scene), state_count(found, scene) > 0
  claim is_exact(found.explored, scene, result)
  claim scene < found.focuses.size and found.focuses[scene].live.get(slot) == result.variable

  variable = found.focuses[scene].live[slot]
  values = List.filled_by(found.steps[scene].size, at => found.states[scene].key_at(at)[slot])
  least = values.min() else panic("the scene has a state")
  greatest = values.max() else panic("the scene has a state")

  // The scene is complete, so no reader has a value that isn't one of these.
  prove every choices: List<ChoiceNumber> {
    if check_meaning.value_at(found.explored, choices, scene, variable) is some(value) {
      values.has(value)
    }
  }

  Range { variable, least, greatest }
}
