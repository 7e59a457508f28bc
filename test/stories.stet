// Builds the scripts' stories and requests, as JSON. Names and labels go in as they're given, so
// they may have JSON's escapes.
import ./harness { Editor, check }

// ## The parts of a story

// In a row of scenes, readers begin at the one numbered 0.
pub fn scene_name(number: Int) -> Text {
  if number == 0 { "start" } else { "s{number}" }
}

pub fn scene(name: Str, choices: [Text] = [], tags: [Text] = [], revision: Int = 0) -> Text {
  object([
    text_field("name", name),
    number_field("revision", revision),
    list_field("tags", tags.map(tag => quoted(tag))),
    list_field("choices", choices),
  ])
}

// `effect` comes from `set` or `raise`.
pub fn choice(to: Str, when: Str = "", effect: Str = "", label: Str = "") -> Text {
  object([text_field("label", label), text_field("when", when), effect, text_field("to", to)])
}

pub fn set(names: [Text], value: Int = 1) -> Text {
  field("set", object(names.map(name => field(name, "{value}"))))
}

pub fn raise(name: Str) -> Text { field("add", object([field(name, "1")])) }

pub fn score(name: Str, max: Int) -> Text {
  object([text_field("name", name), number_field("max", max)])
}

pub fn flag(name: Str) -> Text { object([text_field("name", name)]) }

pub fn flag_names(count: Size, prefix: Str = "f") -> List<Text> {
  List.filled_by(count, i => "{prefix}{i}")
}

pub fn flags(count: Size, prefix: Str = "f") -> List<Text> {
  flag_names(count, prefix).map(name => flag(name))
}

pub fn removal(name: Str, revision: Int) -> Text {
  object([text_field("name", name), number_field("revision", revision)])
}

// ## Requests

pub fn request(id: Int, kind: Str, fields: [Text] = []) -> Text {
  object([field("id", "{id}"), text_field("type", kind)] + fields) + "\n"
}

pub fn edit_request(
  id: Int,
  variables: [Text] = [],
  scenes: [Text] = [],
  remove_variables: [Text] = [],
  remove_scenes: [Text] = [],
) -> Text {
  request(id, "edit", [
    list_field("variables", variables),
    list_field("scenes", scenes),
    list_field("remove_variables", remove_variables),
    list_field("remove_scenes", remove_scenes),
  ])
}

// Asks about the scene that has this number.
pub fn ask(id: Int, number: Int, when: Str = "", before_tag: Str = "") -> Text {
  reach = field("reach", object([text_field("scene", scene_name(number))]))
  before = if before_tag == "" {
    ""
  } else {
    field("before", object([text_field("tag", before_tag)]))
  }

  request(id, "ask", [reach, text_field("when", when), before])
}

pub fn check_request(id: Int) -> Text { request(id, "check") }

pub fn load(edit editor: Editor, variables: [Text], scenes: [Text]) {
  check(editor.call(edit_request(0, variables, scenes)).contains(`"saved"`), "the story is saved")
}

// ## Stories that several scripts use

// A row of scenes. Each has `width` choices, of which one sets a flag, and all lead to the next.
pub fn corridor(length: Size, flag_count: Size, width: Size, tags: [Text] = []) -> List<Text> {
  List.filled_by(length, i => {
    to = scene_name(min(i + 1, length - 1))
    setter = choice(to, effect: set(["f{i % flag_count}"]))
    scene(scene_name(i), List.filled(width - 1, choice(to, label: "Go on")) + [setter], tags)
  })
}

// In a corridor with 40 flags, this has no example, and keeps them all alive.
pub fn endless_question(id: Int) -> Text { ask(id, 40, flag_names(40).join(" and ") + " > 1") }

// Loads a story, and returns once a search is under way that will run until its time is up.
pub fn begin_endless_search(edit editor: Editor) {
  load(edit editor, flags(40), corridor(41, 40, 256))
  first = editor.call(endless_question(0) + ask(-1, 0))
  check(
    first.contains(`"id":-1,"revision":1,"stale":false`),
    "an example comes before the search ends",
  )
}

// The start's first choices raise three scores, which makes 27 billion states.
pub fn load_scores(
  edit editor: Editor,
  more_choices: [Text] = [],
  more_variables: [Text] = [],
  more_scenes: [Text] = [],
) {
  names = ["a", "b", "c"]
  start = scene("start", names.map(name => choice("start", effect: raise(name))) + more_choices)
  load(edit editor, names.map(name => score(name, 3_000)) + more_variables, [start] + more_scenes)
}

// A choice for that start, which opens when the scores are full.
pub fn door_to_end() -> Text { choice("end", "a == 3000 and b == 3000 and c == 3000") }

// Questions about the scores that no search can settle. Their ids count from 1.
pub fn hard_questions(count: Size) -> Text {
  List.filled_by(count, i => ask(i + 1, 0, "a < -{i + 1} or b < 0 or c < 0")).join("")
}

// ## JSON. A field is left out if it's empty or 0.

fn object(fields: [Text]) -> Text { "\{" + fields.filter(text => text != "").join(",") + "}" }

fn quoted(text: Str) -> Text { "\"{text}\"" }

fn field(name: Str, value: Str) -> Text { "{quoted(name)}:{value}" }

fn text_field(name: Str, text: Str) -> Text {
  if text == "" { "" } else { field(name, quoted(text)) }
}

fn number_field(name: Str, number: Int) -> Text {
  if number == 0 { "" } else { field(name, "{number}") }
}

fn list_field(name: Str, items: [Text]) -> Text {
  if items.is_empty() { "" } else { field(name, "[{items.join(",")}]") }
}
