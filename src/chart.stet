// What a survey found, and the audit that it has to pass before anything is ruled from it. That
// trusts neither the survey nor the focuses, so a bug in those can't put a falsehood in a report.
part proofs/chart

import bitset { BitSet }
import ./audit { has_variables_of, is_set_by, overwrites, reads_only }
import ./check_meaning { after_choice, can_go_on, can_stop_within, choices_in, reader_after }
import ./condition { Condition, Value }
import ./focus { Focus }
import ./meaning { Position, is_true }
import ./prospect { Prospect }
import ./search
import ./story { Choice, ChoiceNumber, Story }

// A state, by its position among those of its scene.
pub data Spot { scene: u32, at: u32 }

// The last of the `length` choices that lead to a state, and where that's made. For the first state
// there's none, and `length` is 0.
pub data Step { from: Spot, choice: ChoiceNumber, length: u32 }

// What can become of the readers in a state.
pub type Fate =
  | escapes(Size)  // They can get out within this many choices.
  | trapped
  | unsettled

// Each list has an item for each scene. A state counts only if it has a step.
pub data Chart {
  explored: read Story,
  prospects: [Prospect],
  focuses: [Focus],
  states: [Set<List<Value>>],  // the values of the scene's live variables
  steps: List<List<Step>>,
  fates: List<List<Fate>>,
  is_complete: List<Bool>,  // Every reader who can be there is in one of those states.
}

// ## What a chart says

pub spec fn state_count(found: Chart, scene: Size) -> Size {
  if scene >= found.explored.scenes.size { return 0 }
  steps = found.steps.get(scene) else return 0
  steps.size
}

pub spec fn step_at(found: Chart, scene: Size, at: Size) -> Step? {
  steps = try found.steps.get(scene)
  steps.get(at)
}

pub spec fn fate_at(found: Chart, scene: Size, at: Size) -> Fate {
  fates = found.fates.get(scene) else return :unsettled
  fates.get(at) else :unsettled
}

pub spec fn has_all_readers(found: Chart, scene: Size) -> Bool {
  found.is_complete.get(scene) == true
}

// Whether the reader is in this state.
pub spec fn stands_for(found: Chart, scene: Size, at: Size, reader: Position) -> Bool {
  reader.scene == scene
    and at < state_count(found, scene)
    and scene < found.focuses.size
    and scene < found.states.size
    and at < found.states[scene].size
    and reader.values.size == found.explored.initial.size
    and search.is_packing(found.states[scene].key_at(at), found.focuses[scene].live, reader.values)
}

pub spec fn is_covered(found: Chart, reader: Position) -> Bool {
  any at in 0..state_count(found, reader.scene) { stands_for(found, reader.scene, at, reader) }
}

// The last `length` of the choices that the steps give for a state.
pub spec fn last_choices(found: Chart, scene: Size, at: Size, length: Int) -> [ChoiceNumber] {
  claim result.size <= max(length, 0)

  if length <= 0 { return [] }
  step = step_at(found, scene, at) else return []
  last_choices(found, step.from.scene, step.from.at, length - 1) + [step.choice]
}

pub spec fn way(found: Chart, scene: Size, at: Size) -> [ChoiceNumber] {
  claim result.size <= u32.max_value()

  step = step_at(found, scene, at) else return []
  last_choices(found, scene, at, step.length)
}

pub spec fn is_reached(found: Chart, scene: Size, at: Size) -> Bool {
  reader_after(found.explored, way(found, scene, at)) is some(reader)
    and stands_for(found, scene, at, reader)
}

// Whether the fate is right about what `count` choices can do for the reader.
pub spec fn allows(found: Chart, reader: Position, fate: Fate, count: Size) -> Bool {
  match fate {
    :escapes(distance) => count < distance or can_stop_within(found.explored, reader, count)
    :trapped => not can_stop_within(found.explored, reader, count)
    :unsettled => true
  }
}

pub spec fn is_true_for(found: Chart, reader: Position, count: Size) -> Bool {
  every at in 0..state_count(found, reader.scene) {
    if stands_for(found, reader.scene, at, reader) {
      allows(found, reader, fate_at(found, reader.scene, at), count)
    }
  }
}

// Each state's way leads to it, no reader is missing from a complete scene, and each fate is right.
pub spec fn is_faithful(found: Chart) -> Bool {
  (every scene in 0..found.explored.scenes.size {
    every at in 0..state_count(found, scene) { is_reached(found, scene, at) }
  })
    and (every choices: List<ChoiceNumber> {
      if reader_after(found.explored, choices) is some(reader)
          and has_all_readers(found, reader.scene) {
        is_covered(found, reader)
      }
    })
    and every count: Size {
      every reader: Position { is_true_for(found, reader, count) }
    }
}

// ## The audit

pub fn Chart.is_sound(self) -> Bool {
  proved require prospect.are_true(@explored, @prospects)
  claim if result { is_faithful(self) }

  for scene in 0..@explored.scenes.size {
    if not @check_focus(scene) { return false }
  }

  if @is_complete[story.start] and @find_first() is none { return false }
  for scene in 0..@explored.scenes.size {
    for at in 0..@steps[scene].size {
      invariant every earlier in 0..at { state_holds(self, scene, earlier) }

      if not @check_step(scene, at) or not @check_fate(scene, at) { return false }
      if @is_complete[scene] and not @check_closed(scene, at) { return false }
    }
  }

  prove every scene in 0..@explored.scenes.size {
    every at in 0..state_count(self, scene) { is_reached(self, scene, at) }
  } by {
    way_leads(self, scene, at)
  }

  prove every choices: List<ChoiceNumber> {
    if reader_after(@explored, choices) is some(reader) and has_all_readers(self, reader.scene) {
      is_covered(self, reader)
    }
  } by {
    stays_covered(self, choices)
  }

  prove every count: Size {
    every reader: Position { is_true_for(self, reader, count) }
  } by {
    fates_hold_for(self, count)
  }

  true
}

// The values of one reader, who stands for all who are in this state.
pub fn Chart.reader(self, scene: Size, at: Size) -> List<Value> {
  require scene < @explored.scenes.size, scene < @steps.size, at < @steps[scene].size
  claim stands_for(self, scene, at, Position { scene, values: result })

  (live, kept) = (@focuses[scene].live[..], @states[scene].key_at(at)[..])
  values = search.unpacked(live, kept, @explored.initial.size)
  if search.packed(live, values) != kept { panic("a state doesn't fit its scene") }
  values
}

// The state that a reader begins in.
fn Chart.find_first(self) -> Size? {
  claim if result is some(at) {
    stands_for(self, story.start, at, Position { scene: story.start, values: @explored.initial })
  }

  @find(story.start, search.packed(@focuses[story.start].live, @explored.initial))
}

// The state that a choice leads to, if it's followed. `values` are those of a reader in state `at`.
fn Chart.find_next(self, scene: Size, at: Size, values: [Value], choice: Choice) -> Size? {
  proved require stands_for(self, scene, at, Position { scene, values }),
    keeps_choice(self, scene, choice)
  claim if result is some(next) {
    every reader: Position {
      if stands_for(self, scene, at, reader) {
        is_true(choice.when, reader.values) == is_true(choice.when, values)
          and stands_for(self, choice.to, next, after_choice(reader, choice))
      }
    }
  }

  if not @focuses[scene].follows(@focuses[choice.to]) { return none }
  next = try @find(choice.to, search.state_after(choice, values, @focuses[choice.to].live).values)
  prove every reader: Position {
    if stands_for(self, scene, at, reader) {
      is_true(choice.when, reader.values) == is_true(choice.when, values)
        and stands_for(self, choice.to, next, after_choice(reader, choice))
    }
  } by {
    if stands_for(self, scene, at, reader) {
      same_state_after(self, scene, at, choice, Position { scene, values }, reader)
    }
  }

  next
}

fn Chart.find(self, scene: Size, kept: [Value]) -> Size? {
  require scene < @explored.scenes.size

  at = try @states[scene].position(kept)
  if at < @steps[scene].size { at } else { none }
}

// The live variables decide each choice that's followed or watched, and every way into a complete
// scene is followed from another.
fn Chart.check_focus(self, scene: Size) -> Bool {
  claim if result { keeps_choices(self, scene) }

  live = BitSet.of(@focuses[scene].live)
  for choice in @explored.scenes[scene].choices {
    follows = @focuses[scene].follows(@focuses[choice.to])
    if @is_complete[choice.to] and not (follows and @is_complete[scene]) { return false }
    if not follows and not @focuses[scene].is_watched { continue }
    if not has_variables_of(live, choice.when) { return false }
    if follows
        and not @focuses[choice.to].live.all(
          variable => live.has(variable) or is_set_by(choice.effects, variable)
        ) {
      return false
    }
  }

  true
}

// The state is the first, or a choice leads to it from one that has a shorter way.
fn Chart.check_step(self, scene: Size, at: Size) -> Bool {
  proved require every other in 0..@explored.scenes.size { keeps_choices(self, other) }
  claim if result { step_holds(self, scene, at) }

  step = @steps[scene][at]
  if step.length == 0 { return scene == story.start and @find_first() == at }

  from = step.from
  choice = @explored.scenes[from.scene].choices[step.choice]
  values = @reader(from.scene, from.at)
  @steps[from.scene][from.at].length == step.length - 1
    and choice.to == scene
    and choice.when.holds(values)
    and @find_next(from.scene, from.at, values, choice) == at
}

// Each choice that's on offer, and leads to a complete scene, leads to one of its states.
fn Chart.check_closed(self, scene: Size, at: Size) -> Bool {
  proved require keeps_choices(self, scene)
  claim if result { is_closed(self, scene, at) }

  values = @reader(scene, at)
  choices = @explored.scenes[scene].choices
  for number, choice in choices {
    invariant every reader: Position {
      every earlier in choices[..number] {
        if stands_for(self, scene, at, reader) { leads_to_covered(self, reader, earlier) }
      }
    }

    if not @is_complete[choice.to] { continue }
    proof same_offer(self, scene, at, choice.when, Position { scene, values })
    if choice.when.holds(values) and @find_next(scene, at, values, choice) is none { return false }
  }

  true
}

// A reader escapes if no choice is on offer, or by one that leads nearer to that. A trapped one has
// some choice, and each leaves them trapped.
fn Chart.check_fate(self, scene: Size, at: Size) -> Bool {
  proved require keeps_choices(self, scene)
  claim if result { fate_holds(self, scene, at) }

  fate = @fates[scene][at]
  if fate is :unsettled { return true }
  if not @focuses[scene].is_watched { return false }

  values = @reader(scene, at)
  choices = @explored.scenes[scene].choices
  var is_any_offered = false
  for number, choice in choices {
    invariant every reader: Position {
      if stands_for(self, scene, at, reader) {
        is_any_offered == any earlier in choices[..number] { is_true(earlier.when, reader.values) }
      }
    }

    invariant every reader: Position {
      every earlier in choices[..number] {
        if fate is :trapped
            and stands_for(self, scene, at, reader)
            and is_true(earlier.when, reader.values) {
          has_fate(self, after_choice(reader, earlier), :trapped)
        }
      }
    }

    proof same_offer(self, scene, at, choice.when, Position { scene, values })
    if not choice.when.holds(values) { continue }
    is_any_offered = true
    next = @fate_after(scene, at, values, choice)
    if fate is :escapes(distance) {
      if next is :escapes(nearer) and nearer < distance { return true }
    } else if next is not :trapped {
      return false
    }
  }

  is_any_offered == (fate is :trapped)
}

fn Chart.fate_after(self, scene: Size, at: Size, values: [Value], choice: Choice) -> Fate {
  proved require stands_for(self, scene, at, Position { scene, values }),
    keeps_choice(self, scene, choice)
  claim every reader: Position {
    if result is not :unsettled and stands_for(self, scene, at, reader) {
      has_fate(self, after_choice(reader, choice), result)
    }
  }

  match @prospects[choice.to] {
    :safe(number) => :escapes(number)
    :doomed => :trapped
    :mixed => {
      next = @find_next(scene, at, values, choice) else return :unsettled
      @fates[choice.to][next]
    }
  }
}

// The choices that lead to a state.
pub fn Chart.way_to(self, scene: Size, at: Size) -> List<ChoiceNumber> {
  claim result == way(self, scene, at)

  length = Int(@steps[scene][at].length)
  var choices = List.filled(length, ChoiceNumber(0)), spot = Spot { scene: u32(scene), at: u32(at) }
  for left in reverse 0..length {
    invariant way(self, scene, at)
      == last_choices(self, spot.scene, spot.at, left) + choices[left..]

    step = @steps[spot.scene][spot.at]
    choices[left] = step.choice
    spot = step.from
  }

  choices
}
