// What edits and undos do to the saved story. This is only for proofs, and shares no code with
// state.stet or undo.stet.
import json { Json }
import server/store { Table }
import ./draft { Edit, Name, Removal, Scene, Variable }
import ./state { State }
import ./undo { Touched, Undo }

// A scene or a variable. This repeats draft.Item on purpose, so that a slip there can't change the
// claims too.
pub trait Row: Json + Copy + Owned {
  spec row_name(self) -> Name
  spec row_revision(self) -> Int
  spec saved_as(self, name: Name, revision: Int) -> Self
}

pub Variable is Row {
  spec fn row_name(self) -> Name { @name }
  spec fn row_revision(self) -> Int { @revision }
  spec fn saved_as(self, name: Name, revision: Int) -> Variable {
    Variable { ..self, name, revision }
  }
}

pub Scene is Row {
  spec fn row_name(self) -> Name { @name }
  spec fn row_revision(self) -> Int { @revision }
  spec fn saved_as(self, name: Name, revision: Int) -> Scene { Scene { ..self, name, revision } }
}

// It's 0 if there's no such row.
spec fn revision_in<T: Row>(rows: Table<Name, T>, name: Name) -> Int {
  if rows.row(name) is some(row) { row.row_revision() } else { 0 }
}

// ## What an edit does

// The whole edit is made and nothing else is, and its writer had seen whatever it replaces.
pub spec fn has_edit(after: State, before: State, changes: Edit) -> Bool {
  revision = after.revision
  has_changes(after.scenes, before.scenes, changes.remove_scenes, changes.scenes, revision)
    and has_changes(
      after.variables, before.variables, changes.remove_variables, changes.variables, revision,
    )
}

// Whatever was sent is there, with the new revision, and whatever was only removed is gone. If one
// of those replaced something, the edit gave that thing's revision, and otherwise it was sent as
// new. The rest is as it was.
pub spec fn has_changes<T: Row>(
  after: Table<Name, T>,
  before: Table<Name, T>,
  removed: [Removal],
  sent: [T],
  revision: Int,
) -> Bool {
  (every item in sent {
    after.row(item.row_name()) is some(row)
      and identical(row, item.saved_as(item.row_name(), revision))
  })
    and every name: Name {
      is_sent = any item in sent { item.row_name() == name }
      is_removed = any removal in removed { removal.name == name }
      if not is_sent and not is_removed {
        identical(after.row(name), before.row(name))
      } else {
        (is_sent or after.row(name) is none)
          and if before.row(name) is some(row) {
            (any item in sent {
              item.row_name() == name and item.row_revision() == row.row_revision()
            })
              or any removal in removed {
                removal.name == name and removal.revision == row.row_revision()
              }
          } else {
            every item in sent {
              if item.row_name() == name { item.row_revision() == 0 }
            }
          }
      }
    }
}

// Whatever was removed was at the revision that was given, which is 0 if it wasn't there.
pub spec fn has_seen_removed<T: Row>(before: Table<Name, T>, removed: [Removal]) -> Bool {
  every removal in removed {
    any first in removed {
      first.name == removal.name and first.revision == revision_in(before, first.name)
    }
  }
}

// ## What an undo does

// `made` records all that the edit touched, and nothing else.
pub spec fn is_record_of(made: Undo, after: State, before: State, changes: Edit) -> Bool {
  records(made.scenes, after.scenes, before.scenes, changes.remove_scenes, changes.scenes)
    and records(
      made.variables, after.variables, before.variables, changes.remove_variables,
      changes.variables,
    )
}

// `all_touched` has just what the edit sent or really removed, with what that was before and the
// revision that it was left at.
pub spec fn records<T: Row>(
  all_touched: Map<Name, Touched>,
  after: Table<Name, T>,
  before: Table<Name, T>,
  removed: [Removal],
  sent: [T],
) -> Bool {
  (every name: Name {
    all_touched.has(name) == touches(before, removed, sent, name)
  })
    and every name, touched in all_touched {
      holds(touched.former, before.row(name))
        and touched.former_revision == revision_in(before, name)
        and touched.revision == revision_in(after, name)
    }
}

pub spec fn touches<T: Row>(
  before: Table<Name, T>,
  removed: [Removal],
  sent: [T],
  name: Name,
) -> Bool {
  (any item in sent { item.row_name() == name })
    or (before.row(name) is not none and any removal in removed { removal.name == name })
}

// `former` is the JSON of this row, or none if there is no row.
spec fn holds<T: Row>(former: Text?, row: T?) -> Bool {
  if row is some(value) {
    former is some(text) and json.spells(text, value)
  } else {
    former is none
  }
}

// Whatever the edit touched was still at the revision that's expected, and is now what was
// recorded, with the new revision. The rest is as it was.
pub spec fn has_all_back<T: Row>(
  after: Table<Name, T>,
  before: Table<Name, T>,
  all_touched: Map<Name, Touched>,
  revision: Int,
) -> Bool {
  every name: Name {
    if all_touched.get(name) is some(touched) {
      touched.revision == revision_in(before, name)
        and (after.row(name) is none) == (touched.former is none)
        and every former: T {
          if touched.former is some(text) and json.spells(text, former) {
            json.is_copy(after.row(name), former.saved_as(name, revision))
          }
        }
    } else {
      identical(after.row(name), before.row(name))
    }
  }
}
