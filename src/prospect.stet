// Works out where no reader can be trapped, and where every reader is, from just where the choices
// lead and which of them have no condition.
import graph { Graph }
import ./story { Story }

pub type Prospect =
  | safe(Size)  // A reader can always get out, by way of safe scenes that have lower numbers.
  | doomed      // Some choice is always on offer, and all of them lead to doomed scenes.
  | mixed       // It may depend on the reader's values.

pub fn for_each_scene(explored: Story) -> List<Prospect> {
  links = explored.links()
  may_stop = links.ancestors(explored.scenes.map(scene => not scene.always_has_choice()))
  var prospects = may_stop.map(may => if may { Prospect.mixed } else { Prospect.doomed })

  // A scene is safe once one of its sure choices leads to a safe scene, or once all its choices do.
  sources = links.reversed()
  var unsafe_counts = explored.scenes.map(scene => Int(scene.choices.size))
  var ready = List.filled_by(explored.scenes.size, scene => scene)
  ready.retain(scene => unsafe_counts[scene] == 0)
  sure_sources = sure_links(explored).reversed()
  var safe_count: Size = 0
  while ready.pop() is some(scene) {
    if prospects[scene] is :safe(_) { continue }
    prospects[scene] = :safe(safe_count)
    safe_count += 1
    for source in sure_sources.successors(scene) { ready.push(source) }
    for source in sources.successors(scene) {
      unsafe_counts[source] -= 1
      if unsafe_counts[source] == 0 { ready.push(source) }
    }
  }

  prospects
}

fn sure_links(explored: Story) -> Graph {
  Graph.of(explored.scenes, (edges, scene) => {
    for choice in scene.choices {
      if choice.when is :always { edges.add(choice.to) }
    }
  })
}
