// The messages. Each one is a JSON object on a line of its own.
import format { Flat }
import json { Json }
import ./desk
import ./draft
import ./draft_meaning
import ./refusal { Refusal }
import ./report { Report }
import ./story { ChoiceNumber, Story }
import ./translation

pub const max_request_size = 8 << 20

pub type Command = read | change(draft.Edit) | undo | ask(draft.Question) | check
pub data Revision { revision: Int }

// After an undo, `undone` is the revision that its edit had made.
pub data Saved { revision: Int, undone: Int? = none }

// `choice` is a position among the choices of `scene`, and `to` is where it leads.
pub data Move { scene: Text, choice: ChoiceNumber, label: Text, to: Text }

pub type VerdictName = reachable | unreachable | unknown | invalid

pub data Answer {
  revision: Int,
  stale: Bool,
  verdict: VerdictName,
  reason: Text? = none,
  playthrough: List<Move>? = none,
  search: Int,
  states: Int? = none,
}

pub data LabeledReport { revision: Int, stale: Bool, search: Int, lists: Flat<Report> }

pub type Reply =
  | story(draft.Draft)
  | saved(Saved)
  | changed(Revision)
  | answer(Answer)
  | report(LabeledReport)
  | refused(Refusal)

Command is Json {
  tag = :member("type")
  change as "edit"
}

Reply is Json { tag = :member("type") }

data Request is Json { id: Int, command: Flat<Command> }
data Message is Json { id: Int?, reply: Flat<Reply> }

pub fn is_blank(line: [u8]) -> Bool { line.all(byte => byte is ' ' | '\t' | '\r') }

// Returns none if the line isn't a JSON object with one id, and so isn't in this protocol at all.
pub fn request_id(line: [u8]) -> Int? {
  lenient = json.Options { allow_duplicates: true, keep_deeper_raw: true }
  document = json.parse_with(line, lenient) catch _ { return none }
  var id_count = 0
  for field in try document.root().as_object() {
    if field.name == "id" { id_count += 1 }
  }

  if id_count == 1 { document.at("id").as_int() } else { none }
}

// A misspelled or repeated field is refused, since ignoring one would change the story or the
// question.
pub fn parse_command(line: [u8]) -> Command {
  // allow(mass-assignment): a writer decides every field but the revision, which is replaced.
  request = json.decode_strict<Request>(line) catch e {
    // Decoding stops at the first mistake, which may come before the repeat.
    is_repeat = json.find_error(line, from_request: false)?.cause is some(:duplicate_name)
    message: Text = if is_repeat { "a field was repeated" } else { e.public_message() }
    fail Refusal { code: :bad_request, message }
  }

  request.command.value
}

pub fn line_for(id: Int?, take reply: Reply) -> Text {
  json.encode(Message { id, reply: Flat { value: reply } }) + "\n"
}

// `latest_revision` is the story's, now that the answer is about to be sent.
pub fn labeled(answer: desk.Answer, latest_revision: Int) -> Answer {
  // An answer says which revision was explored, and is never passed off as being about a later one.
  claim result.revision == answer.origin.revision
  claim result.stale == (answer.origin.revision != latest_revision)

  // Only the search's own verdict is ever sent as reachable or unreachable.
  claim (result.verdict is :reachable)
    == (answer.outcome is :found(finding, _) and finding.verdict is :reachable(_))
  claim (result.verdict is :unreachable)
    == (answer.outcome is :found(finding, _) and finding.verdict is :unreachable)

  // So a search that was stopped, or that hit a limit, is sent as unknown.
  claim (result.verdict is :invalid) == (answer.outcome is :invalid(_))

  // An example is sent with the names that its writers gave it.
  claim if answer.outcome is :found(finding, explored) and finding.verdict is :reachable(choices) {
    result.playthrough is some(sent) and every source: draft.Draft {
      if translation.is_story_of(explored.value, source) {
        draft_meaning.is_playthrough(source, sent, choices)
      }
    }
  }

  revision = answer.origin.revision
  unknown = Answer {
    revision,
    stale: revision != latest_revision,
    verdict: :unknown,
    search: answer.origin.search,
  }

  match answer.outcome {
    :invalid(message) => Answer { ..unknown, verdict: :invalid, reason: message }
    :stopped(cause) => Answer { ..unknown, reason: cause.name }
    :found(finding, explored) => {
      searched = Answer { ..unknown, states: finding.states }
      match finding.verdict {
        :reachable(choices) => Answer {
          ..searched,
          verdict: :reachable,
          playthrough: moves(explored.value, choices),
        }
        :unreachable => Answer { ..searched, verdict: :unreachable }
        :unknown(cause) => Answer { ..searched, reason: cause.name }
      }
    }
  }
}

// The same, for a check.
pub fn labeled_report(checked: desk.Checked, latest_revision: Int) -> Reply {
  // A report has the search's own lists, and is never passed off as being about a later revision.
  claim if checked.lists is some(lists) {
    result is :report(sent)
      and identical(sent.lists.value, lists.value)
      and sent.revision == checked.origin.revision
      and sent.stale == (checked.origin.revision != latest_revision)
  } else {
    result is :refused(_)
  }

  lists = checked.lists else return :refused(Refusal {
    code: :busy,
    message: "the check couldn't be run, so try again",
  })

  revision = checked.origin.revision
  :report(LabeledReport {
    revision,
    stale: revision != latest_revision,
    search: checked.origin.search,
    lists: Flat { value: lists.value },
  })
}

pub fn moves(explored: Story, choices: [ChoiceNumber]) -> List<Move> {
  claim every source: draft.Draft {
    if translation.is_story_of(explored, source) {
      draft_meaning.is_playthrough(source, result, choices)
    }
  }

  var at = story.start, taken = List<Move>()
  for number in choices {
    invariant if taken.last() is some(last) {
      at < explored.scenes.size and explored.scenes[at].name == last.to
    } else {
      at == story.start
    }

    scene = explored.scenes[at]
    choice = scene.choices[number]
    taken.push(Move {
      scene: scene.name,
      choice: number,
      label: choice.label,
      to: explored.scenes[choice.to].name,
    })

    at = choice.to
  }

  taken
}
