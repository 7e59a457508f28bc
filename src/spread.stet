// Carries sets backward along a story's choices, such as the variables that may still be read.
import bitset { BitSet }
import graph { Graph }
import ./timing { need_time }

pub const usual_looks = 6  // at each scene, however the choices wind

// Returns the smallest sets, one for each scene, such that each has all that `derive` finds for it.
// `derive` may look at the sets of the scenes that its scene links to.
//
// That takes a few looks at each scene, unless `derive` passes nothing along the shortcuts. Then it
// may take thousands, so beyond `free_looks` at a scene it goes on only while `has_time` holds.
pub fn backward(
  links: Graph,
  has_time: fn() -> Bool,
  free_looks: Int,
  derive: fn(Size, [BitSet]) -> BitSet,
) -> List<BitSet> {
  count = links.node_count

  // Where scenes lead back to earlier ones, `inward` gathers what they all find at the first of
  // them, and `outward` hands it on to the rest. Either alone would need a sweep for each step.
  sources = links.reversed()
  inward = links.postorder(List.filled_by(count, scene => scene))
  outward = sources.postorder(inward.reversed().map(scene => Int(scene))).reversed()

  var sets = List.filled(count, BitSet.new()), looks = List.filled(count, 0)

  // allow(slow-guard): it goes over the order once, as each sweep does.
  sources.iterate_to_fixed_point(inward + outward, List.filled(count, true), scene => {
    looks[scene] += 1
    if looks[scene] > free_looks { need_time(has_time) }
    found = derive(scene, sets)
    has_grown = not sets[scene].has_all(found)
    sets[scene].add_all(found)
    has_grown
  })

  sets
}
