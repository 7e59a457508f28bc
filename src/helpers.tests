// Stories for the tests of several modules.
import json
import ./compile
import ./draft { Draft, Edit }
import ./story { Story }

// `source` has the fields of an edit.
pub fn story_from(source: Str) -> Story {
  parts = json.decode_strict<Edit>(source)
  compile.story_of(Draft { revision: 1, variables: parts.variables, scenes: parts.scenes })
}
