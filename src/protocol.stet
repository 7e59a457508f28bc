// The messages. Each one is a JSON object on a line of its own.
import format { Flat }
import json { Json }
import ./draft
import ./refusal { Refusal }

pub const max_request_size = 8 << 20

pub type Command = read | change(draft.Edit)
pub data Saved { revision: Int }
pub type Reply = story(draft.Draft) | saved(Saved) | refused(Refusal)

Command is Json {
  tag = :member("type")
  change as "edit"
}

Reply is Json { tag = :member("type") }

data Request is Json { id: Int, command: Flat<Command> }
data Message is Json { id: Int?, reply: Flat<Reply> }

// Returns none if the line isn't a JSON object with an id, and so isn't in this protocol at all.
pub fn request_id(line: [u8]) -> Int? {
  document = json.parse(line) catch _ { return none }
  document.at("id").as_int()
}

// A misspelled field is refused, since ignoring one would change the story or the question.
pub fn parse_command(line: [u8]) -> Command {
  // allow(mass-assignment): a writer decides every field but the revision, which is replaced.
  request = json.decode_strict<Request>(line) catch e {
    fail Refusal { code: :bad_request, message: e.public_message() }
  }

  request.command.value
}

pub fn line_for(id: Int?, take reply: Reply) -> Text {
  json.encode(Message { id, reply: Flat { value: reply } }) + "\n"
}
