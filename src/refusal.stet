// Why a request wasn't carried out.
import json { Json }

pub type Code =
  | bad_request      // It isn't a request that the protocol has.
  | too_large        // It's over one of the server's limits on size.
  | conflict         // It would overwrite a change that the writer hasn't seen.
  | invalid_story    // The story couldn't be played after this edit.
  | nothing_to_undo  // The connection has no edit to take back.
  | busy             // Too many questions are open.
  | not_saved        // The store couldn't save the edit, and nothing changed.
  | maybe_saved      // The store failed while saving the edit.

pub data Refusal { code: Code, message: Text }

pub Refusal is Json
