// What a survey found, and the audit that it has to pass before anything is ruled from it. That
// trusts neither the survey nor the focuses, so a bug in those can't put a falsehood in a report.
import bitset { BitSet }
import ./audit { has_variables_of, is_set_by }
import ./condition { Value }
import ./focus { Focus }
import ./prospect { Prospect }
import ./search
import ./story { Choice, ChoiceNumber, Story }

// A state, by its position among those of its scene.
pub data Spot { scene: u32, at: u32 }

// The last of the `length` choices that lead to a state, and where that's made. For the first state
// there's none, and `length` is 0.
pub data Step { from: Spot, choice: ChoiceNumber, length: Size }

// What can become of the readers in a state.
pub type Fate =
  | escapes(Size)  // They can get out within this many choices.
  | trapped
  | unsettled

// Each list has an item for each scene. A state counts only if it has a step.
pub data Chart {
  explored: read Story,
  prospects: [Prospect],
  focuses: [Focus],
  states: [Set<List<Value>>],  // the values of the scene's live variables
  steps: List<List<Step>>,
  fates: List<List<Fate>>,
  is_complete: List<Bool>,  // Every reader who can be there is in one of those states.
}

// Whether a reader can be in each state and has its fate, and no reader is missing from a complete
// scene.
pub fn Chart.is_sound(self) -> Bool {
  for scene in 0..@explored.scenes.size {
    if not @check_focus(scene) { return false }
  }

  if @is_complete[story.start] and @find(story.start, @first_values()) is none { return false }
  for scene in 0..@explored.scenes.size {
    for at in 0..@steps[scene].size {
      if not @check_step(scene, at) or not @check_fate(scene, at) { return false }
      if @is_complete[scene] and not @check_closed(scene, at) { return false }
    }
  }

  true
}

// The values of one reader, who stands for all who are in this state.
pub fn Chart.reader(self, scene: Size, at: Size) -> List<Value> {
  (live, kept) = (@focuses[scene].live[..], @states[scene].key_at(at)[..])
  values = search.unpacked(live, kept, @explored.initial.size)
  if search.packed(live, values) != kept { panic("a state doesn't fit its scene") }
  values
}

fn Chart.first_values(self) -> List<Value> {
  search.packed(@focuses[story.start].live, @explored.initial)
}

fn Chart.follows(self, scene: Size, choice: Choice) -> Bool {
  @focuses[scene].follows(@focuses[choice.to])
}

fn Chart.values_after(self, choice: Choice, values: [Value]) -> List<Value> {
  search.state_after(choice, values, @focuses[choice.to].live).values
}

fn Chart.find(self, scene: Size, kept: [Value]) -> Size? {
  at = try @states[scene].position(kept)
  if at < @steps[scene].size { at } else { none }
}

// The live variables decide each choice that's followed or watched, and every way into a complete
// scene is followed from another.
fn Chart.check_focus(self, scene: Size) -> Bool {
  live = BitSet.of(@focuses[scene].live)
  for choice in @explored.scenes[scene].choices {
    is_followed = @follows(scene, choice)
    if @is_complete[choice.to] and not (is_followed and @is_complete[scene]) { return false }
    if not is_followed and not @focuses[scene].is_watched { continue }
    if not has_variables_of(live, choice.when) { return false }
    if is_followed
        and not @focuses[choice.to].live.all(
          variable => live.has(variable) or is_set_by(choice.effects, variable)
        ) {
      return false
    }
  }

  true
}

// The state is the first, or a choice leads to it from one that has a shorter way.
fn Chart.check_step(self, scene: Size, at: Size) -> Bool {
  step = @steps[scene][at]
  kept = @states[scene].key_at(at)
  if step.length == 0 { return scene == story.start and kept == @first_values() }

  from = step.from
  choice = @explored.scenes[from.scene].choices[step.choice]
  values = @reader(from.scene, from.at)
  @steps[from.scene][from.at].length + 1 == step.length
    and choice.to == scene
    and @follows(from.scene, choice)
    and choice.when.holds(values)
    and @values_after(choice, values) == kept
}

// Each choice that's on offer, and leads to a complete scene, leads to one of its states.
fn Chart.check_closed(self, scene: Size, at: Size) -> Bool {
  values = @reader(scene, at)
  for choice in @explored.scenes[scene].choices {
    if not @is_complete[choice.to] or not choice.when.holds(values) { continue }
    if @find(choice.to, @values_after(choice, values)) is none { return false }
  }

  true
}

// A reader escapes if no choice is on offer, or by one that leads nearer to that. A trapped one has
// some choice, and each leaves them trapped.
fn Chart.check_fate(self, scene: Size, at: Size) -> Bool {
  fate = @fates[scene][at]
  if fate is :unsettled { return true }
  if not @focuses[scene].is_watched { return false }

  values = @reader(scene, at)
  var is_any_offered = false
  for choice in @explored.scenes[scene].choices {
    if not choice.when.holds(values) { continue }
    is_any_offered = true
    next = @fate_after(scene, choice, values)
    if fate is :escapes(distance) {
      if next is :escapes(nearer) and nearer < distance { return true }
    } else if next is not :trapped {
      return false
    }
  }

  is_any_offered == (fate is :trapped)
}

fn Chart.fate_after(self, scene: Size, choice: Choice, values: [Value]) -> Fate {
  match @prospects[choice.to] {
    :safe(number) => :escapes(number)
    :doomed => :trapped
    :mixed => {
      if not @follows(scene, choice) { return :unsettled }
      at = @find(choice.to, @values_after(choice, values)) else return :unsettled
      @fates[choice.to][at]
    }
  }
}

// The choices that lead to a state.
pub fn Chart.way_to(self, scene: Size, at: Size) -> List<ChoiceNumber> {
  var choices = List<ChoiceNumber>(), step = @steps[scene][at]
  while step.length > 0 {
    choices.push(step.choice)
    step = @steps[step.from.scene][step.from.at]
  }

  choices.reverse()
  choices
}
