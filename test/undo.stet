// Tries undos on the built server, at the largest sizes.
import net
import ./harness { Editor, check, scene_name, with_server }

const undo = `{"id":0,"type":"undo"}` + "\n"
const read_story = `{"id":0,"type":"read"}` + "\n"

fn edit_request(fields: Str) -> Text { `{"id":0,"type":"edit",` + fields + "}\n" }

fn named(name: Str, revision: Int, more: Str = "") -> Text {
  `{"name":"` + name + `","revision":` + "{revision}{more}}"
}

// One edit replaces all that the largest story has with things of other names.
fn whole_story(port: net.Port) {
  choices = `,"choices":[` + List.filled(12, `{"set":{"f0":1},"to":"start"}`).join(",") + "]"
  flags = List.filled_by(1_000, i => named("f{i}", 0)).join(",")
  scenes = List.filled_by(10_000, i => named(scene_name(i), 0, choices)).join(",")
  story = `"variables":[` + flags + `],"scenes":[` + scenes + "]"

  var ann = Editor(port)
  check(ann.call(edit_request(story)).contains(`"saved"`), "the largest story is saved")
  before = ann.call(read_story)
  check(before.size > 7_500_000, "it's nearly as large as a story can be")

  removals = `"remove_variables":[`
    + List.filled_by(1_000, i => named("f{i}", 1)).join(",")
    + `],"remove_scenes":[`
    + List.filled_by(10_000, i => named(scene_name(i), 1)).join(",")
    + "],"
  others = story.replace(`"f`, `"g`).replace(`"name":"s`, `"name":"t`).replace("ttart", "start")
  check(ann.call(edit_request(removals + others)).contains(`"saved"`), "all of it is replaced")

  check(ann.call(undo).contains(`"revision":3,"undone":2`), "that's undone")
  check(ann.call(read_story) == before.replace(`"revision":1`, `"revision":3`), "all of it is back")
  check(ann.call(undo).contains(`"revision":4,"undone":1`), "the first edit is undone")
  check(ann.call(read_story).ends_with(`"variables":[],"scenes":[]}`), "nothing is left")
}

// Short tags take the most memory for their size, and the connection has to hold ten such scenes.
fn full_history(port: net.Port) {
  var ann = Editor(port)
  for seen in 0..11 {
    tags = `,"tags":[` + `"a",`.repeat(1_999_000) + "\"edit {seen + 1}\"]"
    reply = ann.call(edit_request(`"scenes":[` + named("start", seen, tags) + "]"))
    check(reply.contains(`"saved"`), "the largest scene is replaced")
  }

  for count in 0..10 {
    check(ann.call(undo).contains(`"undone":` + "{11 - count}}"), "it's undone")
  }

  check(ann.call(undo).contains(`"nothing_to_undo"`), "the first edit was forgotten")
  check(ann.call(read_story).contains(`"edit 1"]`), "its scene is back")
}

fn main() {
  with_server(whole_story)
  with_server(full_history)
}
