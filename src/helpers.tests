// Stories for the tests of several modules.
import json
import ./compile
import ./draft { Draft, Edit }
import ./story { Question, Story }

// `source` has the fields of an edit.
pub fn story_from(source: Str) -> Story {
  parts = json.decode_strict<Edit>(source)
  compile.story_of(Draft { revision: 1, variables: parts.variables, scenes: parts.scenes })
}

pub fn question_from(source: Str, compiled: Story) -> Question {
  compile.question_of(json.decode_strict<draft.Question>(source), compiled)
}

// Ann tells her secret on the roof, to a reader who has walked her home twice. The gossip in the
// hall gives it away after just one walk. Nobody can win her over and also be her rival.
pub const school = `{"variables":[{"name":"ann","min":-3,"max":3},{"name":"rival"}],"scenes":[`
  + `{"name":"start","choices":[`
  + `{"label":"Walk her home","when":"not rival","add":{"ann":1},"to":"start"},`
  + `{"label":"Challenge her","set":{"rival":1,"ann":-3},"to":"start"},`
  + `{"label":"Go up","when":"ann >= 2","to":"roof"},`
  + `{"label":"Listen in","when":"ann >= 1","to":"hall"}]},`
  + `{"name":"hall","tags":["mentions twin"],"choices":[{"label":"Leave","to":"start"}]},`
  + `{"name":"roof","tags":["reveals twin"],"choices":[`
  + `{"label":"Confess","to":"love"},{"label":"Duel","when":"rival","to":"duel"}]},`
  + `{"name":"love","tags":["mentions twin"]},{"name":"duel"}]}`
