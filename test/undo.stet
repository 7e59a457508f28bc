// Tries undos on the built server, at the largest sizes.
import net
import ./harness { Editor, check, with_server }
import ./stories { choice, edit_request, flag_names, flags, load, removal, request, scene, set }

const undo = request(0, "undo")
const read_story = request(0, "read")

// The start, and 9,999 scenes whose names begin with the prefix.
fn scene_names(prefix: Str) -> List<Text> {
  List.filled_by(10_000, i => if i == 0 { "start" } else { "{prefix}{i}" })
}

fn full_scenes(prefix: Str, flag_name: Text) -> List<Text> {
  choices = List.filled(12, choice("start", effect: set([flag_name])))
  scene_names(prefix).map(name => scene(name, choices))
}

// One edit replaces all that the largest story has with things of other names.
fn whole_story(port: net.Port) {
  var ann = Editor(port)
  load(edit ann, flags(1_000), full_scenes("s", "f0"))
  before = ann.call(read_story)
  check(before.size > 7_500_000, "it's nearly as large as a story can be")

  replacement = edit_request(
    0,
    flags(1_000, "g"),
    full_scenes("t", "g0"),
    remove_variables: flag_names(1_000).map(name => removal(name, 1)),
    remove_scenes: scene_names("s").map(name => removal(name, 1)),
  )
  check(ann.call(replacement).contains(`"saved"`), "all of it is replaced")

  check(ann.call(undo).contains(`"revision":3,"undone":2`), "that's undone")
  check(ann.call(read_story) == before.replace(`"revision":1`, `"revision":3`), "all of it is back")
  check(ann.call(undo).contains(`"revision":4,"undone":1`), "the first edit is undone")
  check(ann.call(read_story).ends_with(`"variables":[],"scenes":[]}`), "nothing is left")
}

// Short tags take the most memory for their size, and the connection has to hold ten such scenes.
fn full_history(port: net.Port) {
  var ann = Editor(port)
  for seen in 0..11 {
    tags: List<Text> = List.filled(1_999_000, "a") + ["edit {seen + 1}"]
    reply = ann.call(edit_request(0, scenes: [scene("start", tags: tags, revision: seen)]))
    check(reply.contains(`"saved"`), "the largest scene is replaced")
  }

  for count in 0..10 {
    check(ann.call(undo).contains(`"undone":` + "{11 - count}}"), "it's undone")
  }

  check(ann.call(undo).contains(`"nothing_to_undo"`), "the first edit was forgotten")
  check(ann.call(read_story).contains(`"edit 1"]`), "its scene is back")
}

fn main() {
  with_server(whole_story)
  with_server(full_history)
}
