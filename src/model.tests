// Compares verdicts on random stories with a plain model. The model has its own conditions and
// effects, merges nothing, and searches again for each question.
import graph
import random { Rng }
import ./compile { InvalidQuestion }
import ./draft { Draft }
import ./helpers { roomy, scene_name }
import ./limits { Cause, Limits }
import ./outlook
import ./protocol { Move }
import ./report { DeadChoice, Mishap, Report }
import ./search { Search }
import ./story { Story }
import ./suspect { ListName }
import ./verdict { Finding }

// Variables, scenes and tags are numbers here. Readers begin at scene 0.
data Score { lowest: Int, highest: Int, initial: Int }
type Term = constant(Int) | score(Int)

type Guard =
  | is_on(Term)
  | test(Term, Text, Term)
  | opposite(Guard)
  | all_of(List<Guard>)
  | one_of(List<Guard>)

data Update { score: Int, amount: Int, is_set: Bool }
data Link { label: Text, guard: Guard?, updates: List<Update>, to: Int }
data Room { tags: List<Int>, links: List<Link> }
pub type Plot { scores: List<Score>, rooms: List<Room> }

type Spot = room(Int) | tag(Int)
pub type Query { target: Spot, guard: Guard?, barrier: Spot? }
data Reader { room: Int, values: List<Int> }

// ## The model

fn Reader.value_of(self, term: Term) -> Int {
  match term {
    :constant(number) => number
    :score(score) => @values[score]
  }
}

fn Reader.passes(self, guard: Guard) -> Bool {
  match guard {
    :is_on(term) => @value_of(term) != 0
    :test(left, symbol, right) => {
      (a, b) = (@value_of(left), @value_of(right))
      if a == b {
        symbol is "==" | "<=" | ">="
      } else {
        symbol == "!=" or symbol.starts_with(if a < b { "<" } else { ">" })
      }
    }
    :opposite(inner) => not @passes(inner)
    :all_of(parts) => parts.all(part => @passes(part))
    :one_of(parts) => parts.any(part => @passes(part))
  }
}

fn Reader.is_allowed(self, guard: Guard?) -> Bool { @passes(guard else return true) }

fn Plot.new_reader(self) -> Reader {
  Reader { room: 0, values: @scores.map(score => score.initial) }
}

fn Plot.follow(self, reader: Reader, link: Link) -> Reader {
  var values = copy reader.values
  for update in link.updates {
    score = @scores[update.score]
    value = if update.is_set { update.amount } else { values[update.score] + update.amount }
    values[update.score] = min(max(value, score.lowest), score.highest)
  }

  Reader { room: link.to, values }
}

fn Plot.is_at(self, reader: Reader, spot: Spot?) -> Bool {
  match spot else return false {
    :room(room) => reader.room == room
    :tag(tag) => @rooms[reader.room].tags.has(tag)
  }
}

fn Plot.is_example(self, reader: Reader, query: Query) -> Bool {
  @is_at(reader, query.target)
    and not @is_at(reader, query.barrier)
    and reader.is_allowed(query.guard)
}

pub fn Plot.is_invalid(self, query: Query) -> Bool {
  [some(query.target), query.barrier].any(
    spot => spot is some(:tag(tag)) and not @rooms.any(room => room.tags.has(tag))
  )
}

pub fn Plot.is_reachable(self, query: Query) -> Bool {
  var seen = Set<Reader>(), to_do: List<Reader> = [@new_reader()]
  while to_do.pop() is some(reader) {
    if @is_at(reader, query.barrier) or not seen.add(reader) { continue }
    if @is_example(reader, query) { return true }
    for link in @rooms[reader.room].links {
      if reader.is_allowed(link.guard) { to_do.push(@follow(reader, link)) }
    }
  }

  false
}

// The readers who haven't been at the barrier, by the fewest choices that lead to them.
fn Plot.readers_by_distance(self, query: Query) -> List<List<Reader>> {
  var seen = Set<Reader>(), levels = List<List<Reader>>(), arriving: List<Reader> = [@new_reader()]
  loop {
    level = arriving.filter(reader => not @is_at(reader, query.barrier) and seen.add(reader))
    if level.is_empty() { return levels }
    arriving = level.flat_map(reader => {
      offered = @rooms[reader.room].links.filter(link => reader.is_allowed(link.guard))
      offered.map(link => @follow(reader, link))
    })

    levels.push(level)
  }
}

pub fn Plot.plays_through(self, query: Query, choices: [u8]) -> Bool {
  var reader = @new_reader()
  for choice in choices {
    link = @rooms[reader.room].links[choice]
    if @is_at(reader, query.barrier) or not reader.is_allowed(link.guard) { return false }
    reader = @follow(reader, link)
  }

  @is_example(reader, query)
}

// ## The model of a check

fn Plot.next_readers(self, reader: Reader) -> List<Reader> {
  offered = @rooms[reader.room].links.filter(link => reader.is_allowed(link.guard))
  offered.map(link => @follow(reader, link))
}

// Whether the reader can come to one who passes the test, or is one.
fn Plot.can_become(self, first: Reader, passes: fn(Reader) -> Bool) -> Bool {
  var seen = Set<Reader>(), to_do: List<Reader> = [first]
  while to_do.pop() is some(reader) {
    if not seen.add(reader) { continue }
    if passes(reader) { return true }
    to_do.append(@next_readers(reader))
  }

  false
}

fn Plot.is_at_ending(self, reader: Reader) -> Bool { @rooms[reader.room].links.is_empty() }

fn Plot.is_stuck(self, reader: Reader) -> Bool {
  not @is_at_ending(reader) and @next_readers(reader).is_empty()
}

fn Plot.is_trapped(self, reader: Reader) -> Bool {
  not @can_become(reader, later => @is_at_ending(later) or @is_stuck(later))
}

fn Guard.scores_named(self) -> List<Int> {
  match self {
    :is_on(term) => if term is :score(score) { [score] } else { [] }
    :test(left, _, right) => Guard.is_on(left).scores_named() + Guard.is_on(right).scores_named()
    :opposite(inner) => inner.scores_named()
    :all_of(parts) | :one_of(parts) => parts.flat_map(part => part.scores_named())
  }
}

// The report that has everything, apart from playthroughs.
fn Plot.full_report(self) -> Report {
  var everyone = List<Reader>(), lists = Report {}
  _ = @can_become(@new_reader(), reader => {
    everyone.push(reader)
    false
  })

  for room in List.filled_by(@rooms.size, room => room).sorted_by(room => scene_name(room)) {
    scene = scene_name(room)
    readers = everyone.filter(reader => reader.room == room)
    if readers.is_empty() {
      lists.dead_scenes.push(scene)
      continue
    }

    for choice, link in @rooms[room].links {
      if readers.any(reader => reader.is_allowed(link.guard)) { continue }
      ranges = Map.of(link.guard?.scores_named() else [], score => {
        values = readers.map(reader => i16(reader.values[score])).sorted()
        (score_names[score], (values[0], values[values.size - 1]))
      })

      lists.dead_choices.push(DeadChoice { scene, choice, label: link.label, ranges })
    }

    if readers.any(reader => @is_stuck(reader)) { lists.stuck.push(Mishap { scene }) }
    if readers.any(reader => @is_trapped(reader)) { lists.trapped.push(Mishap { scene }) }
  }

  lists
}

// The report has just the true entries, in order, apart from those that it says are unknown.
pub fn Plot.expect_true(self, lists: Report, max_choices: Size = 10_000) {
  var wanted = @full_report()
  for entry in lists.unknown {
    room = List.filled_by(@rooms.size, room => scene_name(room)).find(entry.scene)
    expect @may_be_unknown(entry.list, room else panic("it names a scene"), entry.choice)
    match entry.list {
      :dead_scenes => wanted.dead_scenes.retain(scene => scene != entry.scene)
      :dead_choices =>
        wanted.dead_choices.retain(dead => dead.scene != entry.scene or dead.choice != entry.choice)
      :stuck => wanted.stuck.retain(mishap => mishap.scene != entry.scene)
      :trapped => wanted.trapped.retain(mishap => mishap.scene != entry.scene)
    }

    // Nothing else can be wrong with a scene that's known to be dead.
    expect not lists.dead_scenes.has(entry.scene)
  }

  expect lists.dead_scenes == wanted.dead_scenes and lists.dead_choices == wanted.dead_choices
  expect lists.stuck.map(mishap => Mishap { scene: mishap.scene }) == wanted.stuck
  expect lists.trapped.map(mishap => Mishap { scene: mishap.scene }) == wanted.trapped

  // These stories are small, so all their playthroughs fit in the usual room.
  mishaps = lists.stuck + lists.trapped
  expect max_choices < 10_000 or mishaps.all(mishap => mishap.playthrough is not none)
  expect mishaps.sum(mishap => mishap.playthrough?.size else 0) <= max_choices
  for mishap in lists.stuck { @expect_to_end(mishap, reader => @is_stuck(reader)) }
  for mishap in lists.trapped { @expect_to_end(mishap, reader => @is_trapped(reader)) }

  order = lists.unknown.map(entry => (Int(entry.list), entry.scene, entry.choice else 0))
  expect order.is_sorted() and Set.of(order).size == order.size
}

fn Plot.expect_to_end(self, mishap: Mishap, passes: fn(Reader) -> Bool) {
  moves = mishap.playthrough else return
  expect moves == @moves(moves.map(move => move.choice))
  var reader = @new_reader()
  for move in moves {
    link = @rooms[reader.room].links[move.choice]
    expect reader.is_allowed(link.guard)
    reader = @follow(reader, link)
  }

  expect scene_name(reader.room) == mishap.scene and passes(reader)
}

// Some things have to be settled whatever the limits.
fn Plot.may_be_unknown(self, list: ListName, room: Int, choice: Size?) -> Bool {
  if (choice is not none) != (list is :dead_choices) { return false }
  links = @rooms[room].links
  match list {
    :dead_scenes => true
    :dead_choices => links[choice else return false].guard is not none
    :stuck => not links.is_empty()
      and links.all(link => link.guard is not none)
      and not List.filled_by(@scores.size, score => @covers_range(room, score)).has(true)
    :trapped => {
      onward = @rooms_after([room], _ => true)
      has_loop = onward.any(
        other => @rooms_after(@rooms[other].links.map(link => link.to), _ => true).has(other)
      )
      sure = @rooms_after([room], link => link.guard is none)
      has_loop and not sure.any(other => @rooms[other].links.is_empty())
    }
  }
}

// Whether one of the links that test just this score is on offer, whichever value it has.
fn Plot.covers_range(self, room: Int, score: Int) -> Bool {
  guards = @rooms[room].links
    .filter_map(link => link.guard)
    .filter(guard => Set.of(guard.scores_named()) == Set.of([score]))
  for value in @scores[score].lowest..=@scores[score].highest {
    var reader = @new_reader()
    reader.values[score] = value
    if not guards.any(guard => reader.passes(guard)) { return false }
  }

  true
}

// These rooms, and all that they lead to by links that pass the test.
fn Plot.rooms_after(self, first: [Int], passes: fn(Link) -> Bool) -> Set<Int> {
  graph.reachable(first, room => @rooms[room].links.filter(passes).map(link => link.to))
}

// ## Random stories

const tag_count = 3
const symbols: List<Text> = ["==", "!=", "<", "<=", ">", ">="]

fn between(edit rng: Rng, low: Int, high: Int) -> Int { low + rng.below(high - low + 1) }

fn random_score(edit rng: Rng) -> Score {
  lowest = between(edit rng, -2, 1)
  highest = lowest + rng.below(4)
  Score { lowest, highest, initial: between(edit rng, lowest, highest) }
}

fn random_term(edit rng: Rng, score_count: Size) -> Term {
  if rng.below(3) == 0 {
    :constant(between(edit rng, -2, 2))
  } else {
    :score(rng.below(score_count))
  }
}

fn random_guard(edit rng: Rng, score_count: Size, depth: Int) -> Guard {
  kind = rng.below(if depth > 0 { 7 } else { 4 })
  if kind == 0 { return :is_on(random_term(edit rng, score_count)) }
  if kind < 4 {
    left = random_term(edit rng, score_count)
    symbol = symbols[rng.below(symbols.size)]
    return :test(left, symbol, random_term(edit rng, score_count))
  }

  if kind == 4 {
    return :opposite(random_guard(edit rng, score_count, depth - 1))
  }

  parts = List.filled_by(2 + rng.below(2), _ => random_guard(edit rng, score_count, depth - 1))
  if kind == 5 { :all_of(parts) } else { :one_of(parts) }
}

fn optional_guard(edit rng: Rng, score_count: Size) -> Guard? {
  if rng.below(2) == 0 { none } else { random_guard(edit rng, score_count, 2) }
}

fn random_link(edit rng: Rng, scores: [Score], room_count: Size) -> Link {
  var updates = List<Update>()
  for number, score in scores {
    match rng.below(5) {
      0 => {
        amount = between(edit rng, score.lowest, score.highest)
        updates.push(Update { score: number, amount, is_set: true })
      }
      1 => updates.push(Update { score: number, amount: between(edit rng, -2, 2), is_set: false })
      else => {}
    }
  }

  Link {
    label: "Choice {rng.below(1_000)}",
    guard: optional_guard(edit rng, scores.size),
    updates,
    to: rng.below(room_count),
  }
}

// A scene may have several tags, or the same one twice.
fn random_room(edit rng: Rng, scores: [Score], room_count: Size) -> Room {
  Room {
    tags: List.filled_by(rng.below(3), _ => rng.below(tag_count)),
    links: List.filled_by(rng.below(5), _ => random_link(edit rng, scores, room_count)),
  }
}

pub fn random_plot(edit rng: Rng) -> Plot {
  scores = List.filled_by(1 + rng.below(score_names.size), _ => random_score(edit rng))
  room_count = 1 + rng.below(8)
  rooms = List.filled_by(room_count, _ => random_room(edit rng, scores, room_count))
  Plot { scores, rooms }
}

// The same guard, but about this one score, and with numbers from all over its range and beyond.
fn Guard.only_about(self, number: Int, score: Score, edit rng: Rng) -> Guard {
  match self {
    :is_on(_) => :is_on(:score(number))
    :test(left, symbol, right) => {
      terms = [left, right].map(term => match term {
        :constant(_) => Term.constant(between(edit rng, score.lowest - 2, score.highest + 2))
        :score(_) => Term.score(number)
      })

      :test(terms[0], symbol, terms[1])
    }
    :opposite(inner) => :opposite(inner.only_about(number, score, edit rng))
    :all_of(parts) => :all_of(parts.map(part => part.only_about(number, score, edit rng)))
    :one_of(parts) => :one_of(parts.map(part => part.only_about(number, score, edit rng)))
  }
}

// A reader can have any values, and go to any of the forks. Most of a fork's links test one score,
// and many forks have a link for whoever the others leave out.
pub fn random_forks(edit rng: Rng) -> Plot {
  scores = List.filled_by(2, _ => {
    lowest = between(edit rng, -8, 3)
    Score { lowest, highest: lowest + rng.below(12), initial: lowest }
  })

  forks = List.filled_by(8, _ => {
    number = rng.below(scores.size)
    var guards = List.filled_by(1 + rng.below(4), _ => {
      random_guard(edit rng, 1, 2).only_about(number, scores[number], edit rng)
    })

    if rng.below(2) == 0 { guards.push(:opposite(:one_of(copy guards))) }
    if rng.below(2) == 0 { guards.push(random_guard(edit rng, scores.size, 1)) }
    rng.shuffle(edit guards)
    Room { tags: [], links: guards.map(guard => Link { label: "", guard, updates: [], to: 0 }) }
  })

  raises = List.filled_by(scores.size, score => {
    Link { label: "", guard: none, updates: [Update { score, amount: 1, is_set: false }], to: 0 }
  })

  doors = List.filled_by(forks.size, at => Link { label: "", guard: none, updates: [], to: at + 1 })
  Plot { scores, rooms: [Room { tags: [], links: raises + doors }] + forks }
}

// Keeps some of the variables and scenes, so that an edit leaves those alone.
pub fn Plot.rewritten(self, edit rng: Rng) -> Plot {
  scores = List.filled_by(1 + rng.below(score_names.size), i => {
    if i < @scores.size and rng.below(2) == 0 { @scores[i] } else { random_score(edit rng) }
  })

  room_count = 1 + rng.below(8)
  rooms = List.filled_by(room_count, i => {
    if @rooms.get(i) is some(room) and room.fits(scores, room_count) and rng.below(4) > 0 {
      return room
    }

    random_room(edit rng, scores, room_count)
  })

  Plot { scores, rooms }
}

fn Room.fits(self, scores: [Score], room_count: Size) -> Bool {
  @links.all(link => {
    when = link.guard?.written() else ""
    link.to < room_count
      and not score_names[scores.size..].any(name => when.contains(name))
      and link.updates.all(update => {
        score = scores.get(update.score) else return false
        not update.is_set or score.lowest <= update.amount <= score.highest
      })
  })
}

fn Plot.random_spot(self, edit rng: Rng) -> Spot {
  if rng.below(2) == 0 { :room(rng.below(@rooms.size)) } else { :tag(rng.below(tag_count)) }
}

pub fn Plot.random_query(self, edit rng: Rng) -> Query {
  barrier: Spot? = if rng.below(2) == 0 { @random_spot(edit rng) } else { none }
  Query { target: @random_spot(edit rng), guard: optional_guard(edit rng, @scores.size), barrier }
}

// ## The same, as an editor would send it

// Three of these begin with a keyword.
const score_names: List<Text> = ["order", "notes", "_bo2", "android"]

fn Term.written(self) -> Text {
  match self {
    :constant(number) => "{number}"
    :score(score) => score_names[score]
  }
}

// It has only the parentheses that it needs, so the parser has to know what binds more tightly.
fn Guard.written(self) -> Text {
  match self {
    :is_on(term) => term.written()
    :test(left, symbol, right) => "{left.written()} {symbol} {right.written()}"
    :opposite(inner) => "not " + inner.enclosed_if(inner is :all_of(_) | :one_of(_))
    :all_of(parts) => parts.map(part => part.enclosed_if(part is :one_of(_))).join(" and ")
    :one_of(parts) => parts.map(part => part.written()).join(" or ")
  }
}

fn Guard.enclosed_if(self, is_needed: Bool) -> Text {
  if is_needed { "({@written()})" } else { @written() }
}

fn Link.written(self) -> draft.Choice {
  var choice = draft.Choice { label: @label, when: @guard?.written() else "", to: scene_name(@to) }
  for update in @updates {
    edit effects = if update.is_set { choice.set } else { choice.add }
    effects[score_names[update.score]] = i16(update.amount)
  }

  choice
}

// Tags are named as scenes are, so that mixing up the two would show.
pub fn Plot.written(self) -> Draft {
  Draft {
    revision: 1,
    variables: List.filled_by(@scores.size, i => draft.Variable {
      name: score_names[i],
      min: i16(@scores[i].lowest),
      max: i16(@scores[i].highest),
      initial: i16(@scores[i].initial),
    }),
    scenes: List.filled_by(@rooms.size, i => draft.Scene {
      name: scene_name(i),
      tags: @rooms[i].tags.map(tag => scene_name(tag)),
      choices: @rooms[i].links.map(link => link.written()),
    }),
  }
}

fn Spot.written(self) -> draft.Place {
  match self {
    :room(room) => :scene(scene_name(room))
    :tag(tag) => :tag(scene_name(tag))
  }
}

pub fn Query.written(self) -> draft.Question {
  draft.Question {
    reach: @target.written(),
    when: @guard?.written() else "",
    before: @barrier?.written(),
  }
}

// The playthrough that an editor should be sent for these choices.
pub fn Plot.moves(self, choices: [u8]) -> List<Move> {
  var room = 0, moves = List<Move>()
  for choice in choices {
    link = @rooms[room].links[choice]
    moves.push(Move { scene: scene_name(room), choice, label: link.label, to: scene_name(link.to) })
    room = link.to
  }

  moves
}

// Returns the findings in the order of their queries.
fn decide(explored: Story, queries: [Query], limits: Limits) -> List<Finding> {
  questions = queries.map(query => compile.question_of(query.written(), explored))
  helpers.search_once(explored, questions, limits).sorted_by(finding => finding.question)
}

test "each question gets one verdict, which the model agrees with" (seed: u64, is_limited: Bool) {
  var rng = random.new(seed)
  plot = random_plot(edit rng)
  var source = plot.written()
  rng.shuffle(edit source.scenes)
  rng.shuffle(edit source.variables)
  explored = compile.story_of(source)

  var queries = List.filled_by(1 + rng.below(each(4, 100)), _ => plot.random_query(edit rng))
  for query in queries.filter(query => plot.is_invalid(query)) {
    expect compile.question_of(query.written(), explored) fails InvalidQuestion { .. }
  }

  queries.retain(query => not plot.is_invalid(query))
  limits = if is_limited {
    Limits { ..roomy, states: rng.below(40), length: rng.below(8) }
  } else {
    roomy
  }

  findings = decide(explored, queries, limits)
  expect findings.map(finding => finding.question) == List.filled_by(queries.size, i => i)
  for finding in findings {
    query = queries[finding.question]
    match finding.verdict {
      :reachable(choices) => expect plot.plays_through(query, choices)
      :unreachable => expect not plot.is_reachable(query)
      :unknown(_) => expect is_limited
    }
  }
}

fn Plot.valid_queries(self, edit rng: Rng) -> List<Query> {
  List
    .filled_by(1 + rng.below(8), _ => @random_query(edit rng))
    .filter(query => not @is_invalid(query))
}

test "wherever a search runs out of time, it can go on to the model's verdicts" (seed: u64) {
  var rng = random.new(seed)
  plot = random_plot(edit rng)
  explored = compile.story_of(plot.written())
  queries = plot.valid_queries(edit rng)
  if queries.is_empty() { return }
  questions = queries.map(query => compile.question_of(query.written(), explored))
  outlooks = outlook.for_each_scene(explored, questions, () => true)
  var walk = Search.new(explored, questions, outlooks, 10_000), findings = List<Finding>()
  var stopped_by: Cause? = :time_limit
  while stopped_by is some(:time_limit) {
    var steps_left = rng.below(1 << rng.below(8))
    stopped_by = verdict.explore(
      edit walk,
      explored,
      questions,
      roomy,
      () => {
        steps_left -= 1
        steps_left >= 0
      },
      finding => { findings.push(finding) },
    )
  }

  findings.sort_by(finding => finding.question)
  expect findings.map(finding => finding.question) == List.filled_by(queries.size, i => i)
  for finding in findings {
    expect (finding.verdict is :reachable(_)) == plot.is_reachable(queries[finding.question])
  }
}

test "the limit on states is hit only if the questions left unknown need that many" (seed: u64) {
  var rng = random.new(seed)
  plot = random_plot(edit rng)
  explored = compile.story_of(plot.written())
  queries = plot.valid_queries(edit rng)
  for states in 1..30 {
    left = decide(explored, queries, Limits { ..roomy, states })
      .filter(finding => finding.verdict is :unknown(_))
      .map(finding => queries[finding.question])

    // With no example to end it early, their own search counts all the states that they need.
    if left.any(query => plot.is_reachable(query)) { continue }
    for alone in decide(explored, left, roomy) { expect alone.states > states }
  }
}

test "the limit on length is hit only if no short enough way exists" (seed: u64) {
  var rng = random.new(seed)
  plot = random_plot(edit rng)
  explored = compile.story_of(plot.written())
  queries = plot.valid_queries(edit rng)
  for length in 0..10 {
    for finding in decide(explored, queries, Limits { ..roomy, states: 1_000_000, length }) {
      if finding.verdict is :reachable(choices) { expect choices.size <= length }
      if finding.verdict is not :unknown(_) { continue }

      query = queries[finding.question]
      levels = plot.readers_by_distance(query)
      expect levels.size > length + 1
      for level in levels[..length + 1] {
        expect not level.any(reader => plot.is_example(reader, query))
      }
    }
  }
}
