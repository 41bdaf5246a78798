// Records visits and their files.
import codec
import error
import sha256
import ./state { Author, Code, Note, SettingsFile, Side, State, Visit }

// How far a technician's laptop may be ahead of the server's clock.
const clock_slack = 5m

pub data NewFile { model: Code, content: List<u8> }
pub data NewVisit { happened_at: Moment, note: Note, before: NewFile, after: NewFile }

// Returns the visit's id. If this very visit is already recorded, that's the id that it has.
pub fn record(
  edit state: State,
  new_id: Str,
  intersection: Str,
  new: NewVisit,
  uploaded: Author,
) -> Text {
  check_intersection(state, intersection)
  if new.happened_at > uploaded.at + clock_slack {
    fail error.bad_request("the visit is dated in the future", code: "in_future")
  }

  visit = Visit {
    intersection,
    happened_at: new.happened_at,
    uploaded,
    note: new.note,
    before: describe(state, new.before),
    after: describe(state, new.after),
  }

  if state.visits.find(it => it.chain, (intersection, new.happened_at)) is some((id, recorded)) {
    if recorded.has_same_facts(visit) { return id }

    // Nothing could say which of the two came first.
    fail error.conflict("another visit there has the same time", code: "same_time")
  }

  state.visits.insert(new_id, visit)
  state.contents.insert((new_id, Side.before.name), new.before.content)
  state.contents.insert((new_id, Side.after.name), new.after.content)
  new_id
}

fn describe(state: State, file: NewFile) -> SettingsFile {
  if not state.models.has(file.model) {
    fail error.bad_request("no engineer has defined that model", code: "unknown_model")
  }

  SettingsFile {
    model: file.model,
    size: file.content.size,
    sha256: codec.hex(sha256.sha256(file.content)),
  }
}

pub fn check_intersection(state: State, intersection: Str) {
  if not state.intersections.has(intersection) {
    fail error.not_found("there's no such intersection")
  }
}

pub fn visit(state: State, id: Str) -> Visit {
  state.visits.get(id) else fail error.not_found("there's no such visit")
}

pub fn content(state: State, id: Str, side: Side) -> List<u8> {
  state.contents.get((id, side.name)) else panic("a visit is saved with both of its files")
}
