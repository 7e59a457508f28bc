// Works out where no reader can be trapped, and where every reader is, from just where the choices
// lead and which of them have no condition.
part proofs/prospect

import graph { Graph }
import ./check_meaning { can_stop_within }
import ./meaning { Position }
import ./story { Story }

pub type Prospect =
  | safe(Size)  // A reader can always get out, by way of safe scenes that have lower numbers.
  | doomed      // Some choice is always on offer, and all of them lead to doomed scenes.
  | mixed       // It may depend on the reader's values.

pub spec fn is_true_for(
  played: Story,
  prospects: [Prospect],
  reader: Position,
  count: Size,
) -> Bool {
  prospect = prospects.get(reader.scene) else return true
  match prospect {
    :safe(number) => count < number or can_stop_within(played, reader, count)
    :doomed => not can_stop_within(played, reader, count)
    :mixed => true
  }
}

// A reader in a safe scene can get out within its number of choices, and one in a doomed scene
// never.
pub spec fn are_true(played: Story, prospects: [Prospect]) -> Bool {
  every count: Size {
    every reader: Position { is_true_for(played, prospects, reader, count) }
  }
}

pub fn for_each_scene(explored: Story) -> List<Prospect> {
  claim are_true(explored, result)

  prospects = propose(explored)
  for scene in 0..prospects.size {
    if not check(explored, prospects, scene) { panic("a scene's prospect is wrong") }
  }

  prove every count: Size {
    every reader: Position { is_true_for(explored, prospects, reader, count) }
  } by {
    hold_for(explored, prospects, count)
  }

  prospects
}

fn check(explored: Story, prospects: [Prospect], scene: Size) -> Bool {
  claim if result { fits(explored, prospects, scene) }

  here = explored.scenes[scene]
  match prospects[scene] {
    :safe(number) => here.choices.all(choice => is_safer(prospects[choice.to], number))
      or here.choices.any(
        choice => choice.when is :always and is_safer(prospects[choice.to], number)
      )
    :doomed =>
      here.always_has_choice() and here.choices.all(choice => prospects[choice.to] is :doomed)
    :mixed => true
  }
}

fn is_safer(next: Prospect, number: Size) -> Bool { next is :safe(other) and other < number }

fn propose(explored: Story) -> List<Prospect> {
  links = explored.links()
  may_stop = links.ancestors(explored.scenes.map(scene => not scene.always_has_choice()))
  var prospects = may_stop.map(may => if may { Prospect.mixed } else { Prospect.doomed })

  // A scene is safe once one of its sure choices leads to a safe scene, or once all its choices do.
  sources = links.reversed()
  var unsafe_counts = explored.scenes.map(scene => Int(scene.choices.size))
  var ready = List.filled_by(explored.scenes.size, scene => scene)
  ready.retain(scene => unsafe_counts[scene] == 0)
  sure_sources = sure_links(explored).reversed()
  var safe_count: Size = 0
  while ready.pop() is some(scene) {
    if prospects[scene] is :safe(_) { continue }
    prospects[scene] = :safe(safe_count)
    safe_count += 1
    for source in sure_sources.successors(scene) { ready.push(source) }
    for source in sources.successors(scene) {
      unsafe_counts[source] -= 1
      if unsafe_counts[source] == 0 { ready.push(source) }
    }
  }

  prospects
}

fn sure_links(explored: Story) -> Graph {
  Graph.of(explored.scenes, (edges, scene) => {
    for choice in scene.choices {
      if choice.when is :always { edges.add(choice.to) }
    }
  })
}
