// Rules on suspects from a verdict or a chart. One of a chart's states is enough to show that
// something can happen, but only a complete scene shows that it can't.
import bitset { BitSet }
import ./chart { Chart }
import ./prospect
import ./suspect { Range, Ruling, Suspect, Way }
import ./verdict { Verdict }

// What the verdict on one suspect's question says about that suspect, or another.
pub fn from_verdict(asked: Suspect, answer: Verdict, suspect: Suspect) -> Ruling? {
  if suspect.scene != asked.scene { return none }
  match answer {
    :reachable(choices) => {
      if suspect != asked and suspect.list is not :dead_scenes { return none }
      match suspect.list {
        :dead_scenes | :dead_choices => :cleared
        :stuck => :stuck(choices)
        :trapped => :trapped(choices)
      }
    }
    :unreachable => match asked.list {
      :dead_scenes | :trapped => in_dead_scene(suspect)
      :dead_choices => none  // It would need its ranges.
      :stuck => if suspect == asked { :cleared } else { none }
    }
    :unknown(_) => none
  }
}

fn in_dead_scene(suspect: Suspect) -> Ruling {
  if suspect.list is :dead_scenes { :dead_scene } else { :cleared }
}

// ## Charts

// What the states of one scene have between them.
data Tally {
  decided: List<Size>,    // the choices whose conditions read only live variables
  unoffered: List<Size>,  // those of them that none of the states has on offer
  ranges: List<Range>,    // of the live variables
}

// Returns none for each suspect that the chart doesn't settle. A way may have `max_length` choices.
pub fn for_each(found: Chart, suspects: [Suspect], max_length: Size) -> List<Ruling?> {
  proved require prospect.are_true(found.explored, found.prospects)

  if not found.is_sound() { panic("a survey's chart is wrong") }
  tallies = List.filled_by(found.steps.size, scene => tally_of(found, scene))
  suspects.map(suspect => {
    scene = suspect.scene
    tally = tallies[scene] else return on_empty_scene(found, suspect)
    match suspect.list {
      :dead_scenes => :cleared
      :dead_choices => on_choice(found, suspect, tally)
      :stuck => on_stuck(found, scene, tally, max_length)
      :trapped => on_trapped(found, scene, max_length)
    }
  })
}

// Returns none if the scene has no states.
fn tally_of(found: Chart, scene: Size) -> Tally? {
  if found.steps[scene].is_empty() { return none }
  choices = found.explored.scenes[scene].choices
  decided = found.focuses[scene].decided_choices(found.explored.scenes[scene])
  live = found.focuses[scene].live
  first = found.reader(scene, 0)
  var unoffered = copy decided
  var ranges =
    live.map(variable => Range { variable, least: first[variable], greatest: first[variable] })

  for at in 0..found.steps[scene].size {
    values = found.reader(scene, at)
    unoffered.retain(number => not choices[number].when.holds(values))
    for edit range in ranges {
      range.least = min(range.least, values[range.variable])
      range.greatest = max(range.greatest, values[range.variable])
    }
  }

  Tally { decided, unoffered, ranges }
}

fn on_empty_scene(found: Chart, suspect: Suspect) -> Ruling? {
  if found.is_complete[suspect.scene] { in_dead_scene(suspect) } else { none }
}

fn on_choice(found: Chart, suspect: Suspect, tally: Tally) -> Ruling? {
  if not tally.decided.has(suspect.choice) { return none }
  if not tally.unoffered.has(suspect.choice) { return :cleared }
  if not found.is_complete[suspect.scene] { return none }

  var named = BitSet.new()
  found.explored.scenes[suspect.scene].choices[suspect.choice].when.add_variables_to(edit named)
  :dead_choice(tally.ranges.filter(range => named.has(range.variable)))
}

fn on_stuck(found: Chart, scene: Size, tally: Tally, max_length: Size) -> Ruling? {
  choices = found.explored.scenes[scene].choices
  if choices.is_empty() { return none }
  for number in 0..choices.size {
    if not tally.decided.has(number) { return none }
  }

  stuck_at = nearest(found, scene, at => {
    values = found.reader(scene, at)
    not choices.any(choice => choice.when.holds(values))
  })

  if stuck_at is some(at) { return :stuck(way_to(found, scene, at, max_length)) }
  if found.is_complete[scene] { :cleared } else { none }
}

fn on_trapped(found: Chart, scene: Size, max_length: Size) -> Ruling? {
  fates = found.fates[scene]
  trapped_at =
    nearest(found, scene, at => found.prospects[scene] is :doomed or fates[at] is :trapped)
  if trapped_at is some(at) { return :trapped(way_to(found, scene, at, max_length)) }
  if found.is_complete[scene] and fates.all(fate => fate is :escapes(_)) { :cleared } else { none }
}

// Of the scene's states that pass the test, returns the one that has the shortest way.
fn nearest(found: Chart, scene: Size, passes: fn(Size) -> Bool) -> Size? {
  steps = found.steps[scene]
  var best: Size? = none
  for at in 0..steps.size {
    if best is some(other) and steps[other].length <= steps[at].length { continue }
    if passes(at) { best = at }
  }

  best
}

fn way_to(found: Chart, scene: Size, at: Size, max_length: Size) -> Way {
  if found.steps[scene][at].length <= max_length { found.way_to(scene, at) } else { none }
}
