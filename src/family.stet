// Sorts suspects into families, by the variables that may decide them. The members of one family
// tend to be all easy or all hard, so one survey for them tells about as much as a try for each.
import bitset { BitSet }
import ./prospect { Prospect }
import ./spread
import ./story { Story }
import ./suspect { Suspect }
import ./timing { need_time }

// `members` are suspects' numbers.
pub data Family { members: List<Size>, variables: BitSet = BitSet.new() }

// Sorts the suspects that have these numbers. Families that share variables are neighbors, and
// those that do without the commonest come first, since a large hard part makes its own common.
pub fn all(
  explored: Story,
  prospects: [Prospect],
  suspects: [Suspect],
  numbers: [Size],
  has_time: fn() -> Bool,
) -> List<Family> {
  before = read_before(explored, has_time)
  after = read_while_in_doubt(explored, prospects, has_time)
  groups = numbers.group_by(number => {
    suspect = suspects[number]
    var variables = copy before[suspect.scene]
    suspect.add_variables_to(explored, edit variables)
    if suspect.list is :trapped { variables.add_all(after[suspect.scene]) }
    copy variables.key()
  })

  families = groups.map((words, members) => Family { members, variables: BitSet.of_words(words) })
  weights = weigh_variables(families, explored.initial.size, has_time)
  var keyed = families.map(family => {
    need_time(has_time)
    (as_number(family.variables, weights), family)
  })

  keyed.sort_with((a, b) => a.0 < b.0)
  keyed.map(((_, family)) => family)
}

// For each variable, its position in the order from the rarest to the commonest.
fn weigh_variables(families: [Family], variable_count: Size, has_time: fn() -> Bool) -> List<Size> {
  var counts = List.filled(variable_count, 0), weights = List.filled(variable_count, Size(0))
  for family in families {
    need_time(has_time)
    for variable in family.variables.iter() { counts[variable] += 1 }
  }

  rarest_first =
    List.filled_by(variable_count, variable => variable).sorted_by(variable => counts[variable])
  for weight, variable in rarest_first { weights[variable] = weight }
  weights
}

// A long number that has a bit for each of the variables, in a form that compares as it does.
fn as_number(variables: BitSet, weights: [Size]) -> (Int, List<u64>) {
  var bits = BitSet.new()
  for variable in variables.iter() { bits.add(weights[variable]) }
  (bits.key().size, bits.key().reversed())
}

// Where to part two or more families: near the middle, unless two neighbors elsewhere differ so
// much more that they probably belong to different parts of the story.
pub fn boundary(families: [Family]) -> Size {
  gaps = List.filled_by(families.size - 1, at => Size(at + 1))
  gaps.max_by(at => {
    (left, right) = (families[at - 1].variables, families[at].variables)
    differences = left.count() + right.count() - 2 * left.count_shared(right)
    differences * min(at, families.size - at)
  }) else panic("there are two families")
}

// For each scene, the variables in the conditions of the choices that may lead there.
fn read_before(explored: Story, has_time: fn() -> Bool) -> List<BitSet> {
  var on_entry = List.filled(explored.scenes.size, BitSet.new())
  for scene in explored.scenes {
    for choice in scene.choices { choice.when.add_variables_to(edit on_entry[choice.to]) }
  }

  sources = explored.links().reversed()
  spread.backward(sources, has_time, spread.usual_looks, (scene, before) => {
    var found = copy on_entry[scene]
    for source in sources.successors(scene) { found.add_all(before[source]) }
    found
  })
}

// For each scene, the variables in the conditions from there to the safe and the doomed scenes.
fn read_while_in_doubt(
  explored: Story,
  prospects: [Prospect],
  has_time: fn() -> Bool,
) -> List<BitSet> {
  spread.backward(explored.links(), has_time, spread.usual_looks, (scene, after) => {
    var found = BitSet.new()
    if prospects[scene] is not :mixed { return found }
    for choice in explored.scenes[scene].choices {
      choice.when.add_variables_to(edit found)
      found.add_all(after[choice.to])
    }

    found
  })
}
