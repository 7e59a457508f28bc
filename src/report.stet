// The five lists that a check is sent, where everything has its name again.
import json { Json }
import ./condition { Value }
import ./protocol { Move }
import ./story { Story }
import ./suspect { ListName, Range, Ruling, Suspect, Way }

pub data DeadChoice { scene: Text, choice: Size, label: Text, ranges: Map<Text, (Value, Value)> }

// A scene where a reader can be stuck, or trapped.
pub data Mishap { scene: Text, playthrough: List<Move>? = none }

pub data Unknown { list: ListName, scene: Text, choice: Size? = none, reason: Text }

pub data Report {
  dead_scenes: List<Text> = [],
  dead_choices: List<DeadChoice> = [],
  stuck: List<Mishap> = [],
  trapped: List<Mishap> = [],
  unknown: List<Unknown> = [],
}

pub Report is Json

// The suspects are in the report's order, and each has a ruling. The playthroughs total at most
// `max_choices`.
pub fn of(explored: Story, suspects: [Suspect], rulings: [Ruling], max_choices: Size) -> Report {
  var lists = Report {}, room = max_choices
  for number, suspect in suspects {
    scene = explored.scenes[suspect.scene].name
    match rulings[number] {
      :cleared => {}
      :dead_scene => lists.dead_scenes.push(scene)
      :dead_choice(ranges) => lists.dead_choices.push(dead_choice(explored, suspect, ranges))
      :stuck(way) => lists.stuck.push(mishap(explored, scene, way, edit room))
      :trapped(way) => lists.trapped.push(mishap(explored, scene, way, edit room))
      :unknown(cause) => {
        choice: Size? = if suspect.list is :dead_choices { suspect.choice } else { none }
        lists.unknown.push(Unknown { list: suspect.list, scene, choice, reason: cause.name })
      }
    }
  }

  lists
}

fn dead_choice(explored: Story, suspect: Suspect, ranges: [Range]) -> DeadChoice {
  scene = explored.scenes[suspect.scene]
  DeadChoice {
    scene: scene.name,
    choice: suspect.choice,
    label: scene.choices[suspect.choice].label,
    ranges: Map.of(ranges, range => {
      (copy explored.variable_numbers.key_at(range.variable), (range.least, range.greatest))
    }),
  }
}

fn mishap(explored: Story, scene: Str, way: Way, edit room: Size) -> Mishap {
  choices = way else return Mishap { scene }
  if choices.size > room { return Mishap { scene } }
  room -= choices.size
  Mishap { scene, playthrough: protocol.moves(explored, choices) }
}
