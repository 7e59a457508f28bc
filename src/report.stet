// The five lists that a check is sent, where everything has its name again.
import json { Json }
import ./check_meaning { is_fault, is_mentioned, is_true_of, says_only_truth }
import ./condition { Value }
import ./protocol { Move }
import ./story { Story }
import ./suspect { ListName, Range, Ruling, Suspect, Way }

pub data DeadChoice { scene: Text, choice: Size, label: Text, ranges: Map<Text, (Value, Value)> }

// A scene where a reader can be stuck, or trapped.
pub data Mishap { scene: Text, playthrough: List<Move>? = none }

pub data Unknown { list: ListName, scene: Text, choice: Size? = none, reason: Text }

pub data Report {
  dead_scenes: List<Text> = [],
  dead_choices: List<DeadChoice> = [],
  stuck: List<Mishap> = [],
  trapped: List<Mishap> = [],
  unknown: List<Unknown> = [],
}

pub Report is Json

// The suspects are in the report's order, and each has a ruling. The playthroughs total at most
// `max_choices`.
pub fn of(explored: Story, suspects: [Suspect], rulings: [Ruling], max_choices: Size) -> Report {
  proved require check_meaning.has_every_fault(explored, suspects), rulings.size == suspects.size
  proved require every number, ruling in rulings { is_true_of(explored, suspects[number], ruling) }
  claim says_only_truth(explored, result)
  claim check_meaning.hides_nothing(explored, result)

  var lists = Report {}, room = max_choices
  for number, suspect in suspects {
    invariant every earlier in suspects[..number] {
      if is_fault(explored, earlier) { is_mentioned(explored, lists, earlier) }
    }

    lists.add(explored, suspect, rulings[number], edit room)
  }

  lists
}

// `room` is how many more choices the playthroughs may have.
fn Report.add(edit self, explored: Story, suspect: Suspect, ruling: Ruling, edit room: Size) {
  proved require is_true_of(explored, suspect, ruling), says_only_truth(explored, self)
  claim says_only_truth(explored, self)
  claim if is_fault(explored, suspect) { is_mentioned(explored, self, suspect) }
  claim every other: Suspect {
    if is_mentioned(explored, old self, other) { is_mentioned(explored, self, other) }
  }

  scene = explored.scenes[suspect.scene].name
  match ruling {
    :cleared => {}
    :dead_scene => @dead_scenes.push(scene)
    :dead_choice(ranges) => @dead_choices.push(dead_choice(explored, suspect, ranges))
    :stuck(way) => @stuck.push(mishap(explored, suspect, way, edit room))
    :trapped(way) => @trapped.push(mishap(explored, suspect, way, edit room))
    :unknown(cause) => {
      choice: Size? = if suspect.list is :dead_choices { suspect.choice } else { none }
      @unknown.push(Unknown { list: suspect.list, scene, choice, reason: cause.name })
    }
  }
}

fn dead_choice(explored: Story, suspect: Suspect, ranges: [Range]) -> DeadChoice {
  proved require suspect.list is :dead_choices, is_fault(explored, suspect)
  proved require check_meaning.are_ranges_for(explored, suspect, ranges)
  claim check_meaning.is_dead_choice_in(explored, suspect.scene, result)
  claim result.choice == suspect.choice

  scene = explored.scenes[suspect.scene]
  choice = scene.choices[suspect.choice]
  var named = Map<Text, (Value, Value)>()
  for at, range in ranges {
    invariant every earlier in ranges[..at] {
      any name, _ in named { explored.variable_numbers.get(name) == earlier.variable }
    }

    named[name_of(explored, range.variable)] = (range.least, range.greatest)
  }

  DeadChoice { scene: scene.name, choice: suspect.choice, label: choice.label, ranges: named }
}

fn name_of(explored: Story, variable: Size) -> Text {
  claim explored.variable_numbers.get(result) == variable

  if explored.variable_numbers.value_at(variable) != variable {
    panic("variables are numbered in order")
  }

  explored.variable_numbers.key_at(variable)
}

fn mishap(explored: Story, suspect: Suspect, way: Way, edit room: Size) -> Mishap {
  proved require check_meaning.is_shown_by(explored, suspect, way)
  claim check_meaning.is_mishap_of(explored, suspect, result)

  scene = explored.scenes[suspect.scene].name
  choices = way else return Mishap { scene }
  if choices.size > room { return Mishap { scene } }
  room -= choices.size
  Mishap { scene, playthrough: protocol.moves(explored, choices) }
}
