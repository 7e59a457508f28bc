import ./helpers { question_from, school, story_from }
import ./search { Search }

// Searches the school story to its end, and audits the verdict that `question` is unreachable. The
// two functions play a faulty analysis and a faulty search.
fn passes(
  question: Str,
  damage_outlooks: fn(edit List<Outlook>),
  damage_seen: fn(edit Map<State, BitSet>),
) -> Bool {
  explored = story_from(school)
  questions = [question_from(question, explored)]
  var outlooks = outlook.for_each_scene(explored, questions, () => true)
  damage_outlooks(edit outlooks)

  var walk = Search.new(explored, questions, outlooks, 1_000)
  while not walk.is_over() { _ = walk.advance() }

  var seen = copy walk.seen
  damage_seen(edit seen)

  unreachable = BitSet.of([0])
  Evidence { explored, questions, outlooks, seen, unreachable }.is_conclusive()
}

const duel = `{"reach":{"scene":"duel"}}`
const love = `{"reach":{"scene":"love"}}`

test "a complete search passes" {
  expect passes(duel, _ => {}, _ => {})
}

test "a scene that can be reached doesn't pass" {
  expect not passes(love, _ => {}, _ => {})
}

test "a search that missed a state doesn't pass" {
  missed = each(0..9)  // There are five states at the start, three in the hall and one on the roof.
  expect not passes(duel, _ => {}, seen => { seen.swap_remove(copy seen.key_at(missed)) })
  expect not passes(duel, _ => {}, seen => seen.value_at(missed).clear())
}

test "a search that forgot a variable that matters doesn't pass" {
  expect not passes(love, outlooks => for edit here in outlooks { here.live.clear() }, _ => {})
}

test "a search that gave up on a question too soon doesn't pass" {
  expect not passes(love, outlooks => outlooks[story.start].ahead.clear(), _ => {})
  expect not passes(
    love,
    outlooks => for edit here in outlooks { here.asked_here.clear() },
    _ => {},
  )
}
