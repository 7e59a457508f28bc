// Works out, for each scene, which choices a survey has to follow and which variables it has to
// keep, to settle some suspects.
import bitset { BitSet }
import ./audit
import ./prospect { Prospect }
import ./spread
import ./story { Choice, Scene, Story }
import ./suspect { Suspect }

pub data Focus {
  is_ahead: Bool,    // One of the suspects is in this scene or a later one.
  is_watched: Bool,  // Whether a reader is trapped may depend on what's on offer here.
  live: List<Size>,  // the variables whose values here may decide one of the suspects
}

// Whether a choice that leads from this scene to the next one matters.
pub fn Focus.follows(self, next: Focus) -> Bool {
  next.is_ahead or (@is_watched and next.is_watched)
}

pub spec fn Focus.decides(self, choices: [Choice], number: Size) -> Bool {
  choices.get(number) is some(choice) and audit.reads_only(choice.when, @live)
}

// The numbers of the scene's choices whose conditions read only live variables.
pub fn Focus.decided_choices(self, scene: Scene) -> List<Size> {
  claim every number in result { @decides(scene.choices, number) }

  live = BitSet.of(@live)
  var decided = List<Size>()
  for number, choice in scene.choices {
    if audit.has_variables_of(live, choice.when) { decided.push(number) }
  }

  decided
}

pub fn for_each_scene(
  explored: Story,
  prospects: [Prospect],
  suspects: [Suspect],
  has_time: fn() -> Bool,
) -> List<Focus> {
  count = explored.scenes.size
  links = explored.links()
  var is_suspected = List.filled(count, false), may_trap = List<Int>()
  var needed = List.filled(count, BitSet.new())
  for suspect in suspects {
    is_suspected[suspect.scene] = true
    suspect.add_variables_to(explored, edit needed[suspect.scene])
    if suspect.list is :trapped and prospects[suspect.scene] is :mixed {
      may_trap.push(suspect.scene)
    }
  }

  is_ahead = links.ancestors(is_suspected)

  // allow(slow-guard): it goes over the starting scenes once, as the search does.
  is_watched = links.reached_along(may_trap, (_, to) => prospects[to] is :mixed)
  var focuses = List.filled_by(count, scene => Focus {
    is_ahead: is_ahead[scene],
    is_watched: is_watched[scene],
    live: [],
  })

  live = spread.backward(links, has_time, spread.usual_looks, (scene, later) => {
    var found = copy needed[scene]
    for choice in explored.scenes[scene].choices {
      is_followed = focuses[scene].follows(focuses[choice.to])
      if is_followed { found.add_all(choice.carried_back(later[choice.to])) }

      if is_followed or is_watched[scene] { choice.when.add_variables_to(edit found) }
    }

    found
  })

  for scene in 0..count { focuses[scene].live = live[scene].list() }
  focuses
}
