// Explores a story's states for a check. Unlike a search, it keeps the choices that link them,
// since whether a reader is trapped depends on all that can still happen.
import graph { Graph }
import ./chart { Chart, Fate, Spot, Step }
import ./condition { Value }
import ./focus { Focus }
import ./limits { Cause, Limits }
import ./prospect { Prospect }
import ./search { State }
import ./story { ChoiceNumber, Story }

data Link { choice: ChoiceNumber, to: Spot }

// A reader has a way out if no choice is on offer, or if one leads to a safe scene.
data Exits { links: List<Link>, has_way_out: Bool }

// Which of the choices that lead to a state are kept. All of them give the shortest playthroughs,
// but may take far more memory than the states. With just the first, a survey needs no more than a
// search does, and can't tell whether readers are trapped in a watched scene.
pub type LinksKept = every_way_in | first_way_in

pub type Survey {
  explored: read Story,
  prospects: [Prospect],
  focuses: [Focus],
  links_kept: LinksKept,
  decided: List<List<Size>>,  // for each scene, the only choices that can matter

  // For each scene, the values of its live variables. These are explored in the order that they
  // were found, and those that have been explored have their exits.
  states: List<Set<List<Value>>>,
  exits: List<List<Exits>>,

  state_count: Int = 0,
  memory: Int = 0,  // an estimate, in bytes

  // As in a search, the next turn goes to the scene that has had the fewest.
  turns: Heap<(Size, Size)> = Heap(),  // each waiting scene's count of turns, and its number
}

pub fn Survey.new(
  explored: Story,
  prospects: [Prospect],
  focuses: [Focus],
  links_kept: LinksKept = :every_way_in,
) -> Survey {
  require links_kept is :every_way_in or not focuses.any(here => here.is_watched)

  var survey = Survey {
    explored,
    prospects,
    focuses,
    links_kept,
    decided: List.filled_by(
      focuses.size,
      scene => focuses[scene].decided_choices(explored.scenes[scene]),
    ),
    states: List.filled(explored.scenes.size, Set()),
    exits: List.filled(explored.scenes.size, []),
  }

  values = search.packed(focuses[story.start].live, explored.initial)
  _ = survey.arrive(State { scene: story.start, values })
  survey
}

// Returns the limit that it hit, or none if there's nothing left to explore. It can't be resumed.
pub fn Survey.explore(edit self, limits: Limits, has_time: fn() -> Bool) -> Cause? {
  while @turns.pop((a, b) => a < b) is some((_, scene)) {
    if @state_count > limits.states { return :state_limit }
    if @memory > limits.memory { return :memory_limit }
    if not has_time() { return :time_limit }

    exits = @follow_choices(scene)
    @memory += 20 * exits.links.size
    @exits[scene].push(exits)
    if @waiting_in(scene) > 0 { @line_up(scene) }
  }

  none
}

fn Survey.waiting_in(self, scene: Size) -> Int { @states[scene].size - @exits[scene].size }

fn Survey.line_up(edit self, scene: Size) {
  @turns.push((@exits[scene].size, scene), (a, b) => a < b)
}

// Explores the next state of this scene.
fn Survey.follow_choices(edit self, scene: Size) -> Exits {
  kept = @states[scene].key_at(@exits[scene].size)
  values = search.unpacked(@focuses[scene].live, kept, @explored.initial.size)
  choices = @explored.scenes[scene].choices
  offered = @decided[scene].filter(number => choices[number].when.holds(values))
  var links = List<Link>(), has_way_out = offered.is_empty()
  for number in offered {
    choice = choices[number]
    if @prospects[choice.to] is :safe(_) { has_way_out = true }
    if not @focuses[scene].follows(@focuses[choice.to]) { continue }

    known_count = @state_count
    to = @arrive(search.state_after(choice, values, @focuses[choice.to].live))
    if @links_kept is :first_way_in and @state_count == known_count { continue }
    if links.last()?.to != to { links.push(Link { choice: ChoiceNumber(number), to }) }
  }

  Exits { links, has_way_out }
}

fn Survey.arrive(edit self, take state: State) -> Spot {
  State { scene, values } = take state
  if @states[scene].position(values) is some(at) { return Spot { scene: u32(scene), at: u32(at) } }

  @state_count += 1
  @memory += 200 + 2 * values.size
  @states[scene].put(values)
  if @waiting_in(scene) == 1 { @line_up(scene) }
  Spot { scene: u32(scene), at: u32(@states[scene].size - 1) }
}

// ## Charting what was explored

pub fn Survey.chart(self) -> Chart {
  Chart {
    explored: @explored,
    prospects: @prospects,
    focuses: @focuses,
    states: @states,
    steps: @shortest_steps(),
    fates: @fates(),
    is_complete: @complete_scenes(),
  }
}

fn Survey.is_explored(self, spot: Spot) -> Bool { spot.at < @exits[spot.scene].size }

// The turns may have taken a long way to a state, and a report has little room for playthroughs.
fn Survey.shortest_steps(self) -> List<List<Step>> {
  first = Spot { scene: u32(story.start), at: 0 }
  no_step = Step { from: first, choice: 0, length: 0 }
  var steps = @exits.map(explored => List.filled(explored.size, no_step)), line = Deque<Spot>()
  if @is_explored(first) { line.push_back(first) }
  while line.pop_front() is some(from) {
    length = steps[from.scene][from.at].length + 1
    for link in @exits[from.scene][from.at].links {
      to = link.to
      if to == first or not @is_explored(to) or steps[to.scene][to.at].length > 0 { continue }
      steps[to.scene][to.at] = Step { from, choice: link.choice, length }
      line.push_back(to)
    }
  }

  steps
}

// Only the states of watched scenes are settled. Those are trapped if they lead neither to a way
// out, nor to a state that wasn't explored and so might have one.
fn Survey.fates(self) -> List<List<Fate>> {
  var spots = List<Spot>(), first_nodes = List<Size>()
  for scene, here in @focuses {
    first_nodes.push(spots.size)
    if not here.is_watched { continue }
    for at in 0..@states[scene].size { spots.push(Spot { scene: u32(scene), at: u32(at) }) }
  }

  sources = Graph
    .of(spots, (edges, spot) => {
      exits = @exits[spot.scene].get(spot.at) else return
      for link in exits.links {
        if @focuses[link.to.scene].is_watched { edges.add(first_nodes[link.to.scene] + link.to.at) }
      }
    })
    .reversed()

  distances = distances_from(
    sources,
    node => @exits[spots[node].scene].get(spots[node].at)?.has_way_out == true,
  )
  is_in_doubt = sources.descendants(spots.map(spot => not @is_explored(spot)))
  var fates = @exits.map(explored => List.filled(explored.size, Fate.unsettled))
  for node, spot in spots {
    if distances[node] is some(distance) {
      // From a safe scene, it takes fewer choices than there are scenes.
      fates[spot.scene][spot.at] = :escapes(distance + @explored.scenes.size)
    } else if not is_in_doubt[node] {
      fates[spot.scene][spot.at] = :trapped
    }
  }

  fates
}

// For each node, the fewest edges on a path to it from one that passes the test, if there's a path.
fn distances_from(links: Graph, passes: fn(Size) -> Bool) -> List<Size?> {
  var distances = List<Size?>.filled(links.node_count, none), line = Deque<(Size, Size)>()
  for node in 0..links.node_count {
    if passes(node) {
      distances[node] = 0
      line.push_back((node, 0))
    }
  }

  while line.pop_front() is some((node, distance)) {
    for next in links.successors(node) {
      if distances[next] is not none { continue }
      distances[next] = distance + 1
      line.push_back((next, distance + 1))
    }
  }

  distances
}

// For each scene, whether every reader who can be there is in a state that was explored.
fn Survey.complete_scenes(self) -> List<Bool> {
  has_gap =
    List.filled_by(@states.size, scene => @waiting_in(scene) > 0 or not @focuses[scene].is_ahead)
  @explored.links().descendants(has_gap).map(is_after_gap => not is_after_gap)
}
