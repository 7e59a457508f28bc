import random { Rng }
import ./compile
import ./draft
import ./helpers { scene_name }
import ./story { Story }

// A chain of scenes, each of which may also lead a little way back or ahead.
fn winding_story(count: Size, edit rng: Rng) -> Story {
  names = List.filled_by(count, i => scene_name(i))
  reach = 1 + rng.below(6)
  var scenes = List.filled_by(count, i => {
    var steps = List.filled_by(rng.below(4), _ => rng.below(reach + 3) - reach)
    steps.insert(rng.below(steps.size + 1), 1)
    choices = steps.map(step => draft.Choice { to: names[(i + step).clamp(0, count - 1)] })
    draft.Scene { name: names[i], choices }
  })

  rng.shuffle(edit scenes)
  compile.story_of(draft.Draft { revision: 1, variables: [], scenes })
}

test "however the choices wind, each scene is looked at only a few times" (seed: u64) {
  var rng = random.new(seed), looks = 0
  winding = winding_story(300, edit rng)
  _ = backward(winding.links(), () => true, usual_looks, (scene, sets) => {
    looks += 1
    var found = BitSet.of([scene])
    for choice in winding.scenes[scene].choices { found.add_all(sets[choice.to]) }
    found
  })

  expect looks <= 6 * 300
}
