// The story as its writers see it, where everything has a name. This is what editors send, and
// what's saved.
import json { Json }

pub type Name = Text where 1 <= it.size <= 200, "must be 1 to 200 bytes"
pub type Label = Text where it.size <= 1_000, "must be at most 1000 bytes"

pub data Choice { label: Label = "", to: Name }

pub type Choices = List<Choice> where it.size <= 256, "must have at most 256 choices"

// `revision` is the edit that last changed the scene. An editor sends back the one that it read, or
// 0 for a new scene, so that it can't overwrite a change that it hasn't seen.
pub data Scene { name: Name, revision: Int = 0, tags: List<Name> = [], choices: Choices = [] }

pub data Draft { revision: Int, scenes: List<Scene> }

pub data Removal { name: Name, revision: Int }

// Changes that are saved together or not at all.
pub data Edit { scenes: List<Scene> = [], remove_scenes: List<Removal> = [] }

pub Scene is Json
pub Draft is Json
pub Edit is Json
