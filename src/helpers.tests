// Stories, limits and searches for the tests of several modules.
import json
import ./compile
import ./draft { Draft, Edit }
import ./limits { Limits }
import ./outlook
import ./search { Search }
import ./story { Question, Story }
import ./verdict { Finding }

// The server's default limits, which no small story reaches.
pub const roomy = Limits { states: 1_000_000, time: 10s }

// In a row of scenes, readers begin at the one numbered 0.
pub fn scene_name(number: Int) -> Text {
  if number == 0 { "start" } else { "s{number}" }
}

// `source` has the fields of an edit.
pub fn draft_from(source: Str) -> Draft {
  parts = json.decode_strict<Edit>(source)
  Draft { revision: 1, variables: parts.variables, scenes: parts.scenes }
}

pub fn story_from(source: Str) -> Story { compile.story_of(draft_from(source)) }

pub fn question_from(source: Str, compiled: Story) -> Question {
  compile.question_of(json.decode_strict<draft.Question>(source), compiled)
}

// Runs one search for all the questions, and returns a finding for each, in the order that they
// were settled.
pub fn search_once(
  explored: Story,
  questions: [Question],
  limits: Limits,
  has_time: Bool = true,
) -> List<Finding> {
  var findings = List<Finding>()
  if questions.is_empty() { return findings }
  var walk = Search.new(
    explored,
    questions,
    outlook.for_each_scene(explored, questions, () => true),
    limits.length,
  )
  stopped_by = verdict.explore(
    edit walk,
    explored,
    questions,
    limits,
    () => has_time,
    finding => { findings.push(finding) },
  )

  expect (stopped_by is none) == walk.open.is_empty()
  cause = stopped_by else return findings
  for question in walk.open.iter() {
    findings.push(Finding { question, verdict: :unknown(cause), states: walk.seen.size })
  }

  findings
}

pub const short_story = `{"scenes":[{"name":"start","choices":[{"to":"end"}]},{"name":"end"}]}`

// The story in README.md's example.
pub const readme_story =
  `{"variables":[{"name":"ann","min":0,"max":5}],"scenes":[{"name":"start","choices":[`
    + `{"label":"Walk her home","add":{"ann":1},"to":"start"},`
    + `{"label":"Listen in","when":"ann >= 1","to":"hall"},`
    + `{"label":"Go up","when":"ann >= 2","to":"roof"}]},{"name":"hall","tags":["mentions twin"]},`
    + `{"name":"roof","tags":["reveals twin"],"choices":[`
    + `{"label":"Duel","when":"ann < 2","to":"duel"}]},{"name":"duel"}]}`

// Ann tells her secret on the roof, to a reader who has walked her home twice. The gossip in the
// hall gives it away after just one walk. Nobody can win her over and also be her rival.
pub const school = `{"variables":[{"name":"ann","min":-3,"max":3},{"name":"rival"}],"scenes":[`
  + `{"name":"start","choices":[`
  + `{"label":"Walk her home","when":"not rival","add":{"ann":1},"to":"start"},`
  + `{"label":"Challenge her","set":{"rival":1,"ann":-3},"to":"start"},`
  + `{"label":"Go up","when":"ann >= 2","to":"roof"},`
  + `{"label":"Listen in","when":"ann >= 1","to":"hall"}]},`
  + `{"name":"hall","tags":["mentions twin"],"choices":[{"label":"Leave","to":"start"}]},`
  + `{"name":"roof","tags":["reveals twin"],"choices":[`
  + `{"label":"Confess","to":"love"},{"label":"Duel","when":"rival","to":"duel"}]},`
  + `{"name":"love","tags":["mentions twin"]},{"name":"duel"}]}`

// Three scores that a reader can raise in any order, which makes 27 billion states.
pub const scores = `{"variables":[`
  + `{"name":"a","max":3000},{"name":"b","max":3000},{"name":"c","max":3000}],`
  + `"scenes":[{"name":"start","choices":[`
  + `{"add":{"a":1},"to":"start"},{"add":{"b":1},"to":"start"},{"add":{"c":1},"to":"start"}]}]}`

// The same, with a door to the end that opens only when all three are full. Nothing leads to
// `lost`.
pub const door_story = scores.replace(
  `"to":"start"}]}]}`,
  `"to":"start"},{"when":"a == 3000 and b == 3000 and c == 3000","to":"end"}]},`
    + `{"name":"end"},{"name":"lost"}]}`,
)

// A reader who doesn't take the key goes back and forth between the hall and the garden for ever.
pub const key_story = `{"variables":[{"name":"key"}],"scenes":[`
  + `{"name":"start","choices":[{"set":{"key":1},"to":"hall"},{"to":"hall"}]},`
  + `{"name":"hall","choices":[{"to":"garden"},{"when":"key","to":"end"}]},`
  + `{"name":"garden","choices":[{"to":"hall"}]},{"name":"end"}]}`

// A line of scenes from start to end. In the scene numbered n, the reader chooses whether to set
// the flag `fn`.
pub fn corridor(length: Size) -> Text {
  variables = List.filled_by(length, i => draft.Variable { name: "f{i}" })
  names = List.filled_by(length, i => scene_name(i)) + ["end"]
  var scenes = List.filled_by(length, i => draft.Scene {
    name: names[i],
    choices: [
      draft.Choice { to: names[i + 1] },
      draft.Choice { to: names[i + 1], set: Map.of_pairs([("f{i}", 1)]) },
    ],
  })

  scenes.push(draft.Scene { name: "end" })
  json.encode(Edit { variables, scenes })
}

// Beyond a foyer, a road of 500 scenes whose choices read 20 flags. Each has a shortcut to another
// that clears them all, so working out where they matter takes many looks at each scene.
pub fn forgetful_road() -> Text {
  clear_all = Map.of_pairs(List.filled_by(20, i => ("f{i}", i16(0))))
  road = List.filled_by(500, i => {
    shortcut = draft.Choice { to: "s{(i + 91) % 500}", set: clear_all }
    neighbors = [i - 1, i + 1].filter(k => 0 <= k < 500)
    steps = neighbors.map(k => draft.Choice { to: "s{k}", when: "not f{i / 25}" })
    draft.Scene { name: "s{i}", choices: [shortcut] + steps }
  })

  doors: List<draft.Choice> = [draft.Choice { to: "foyer" }, draft.Choice { to: "s0" }]
  json.encode(Edit {
    variables: List.filled_by(20, i => draft.Variable { name: "f{i}" }),
    scenes: road + [draft.Scene { name: "start", choices: doors }, draft.Scene { name: "foyer" }],
  })
}
