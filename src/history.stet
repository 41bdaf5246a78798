// Fetches saved rows. A name that a client gave may be wrong, and gets 404. One that comes from
// another row can't be.
import error
import ./state { Model, SettingsFile, Side, State, Visit }

pub fn check_intersection(state: State, intersection: Str) {
  if not state.intersections.has(intersection) {
    fail error.not_found("there's no such intersection")
  }
}

pub fn visit(state: State, id: Str) -> Visit {
  state.visits.get(id) else fail error.not_found("there's no such visit")
}

pub fn content(state: State, id: Str, side: Side) -> List<u8> {
  state.contents.get((id, side.name)) else panic("a visit is saved with both of its files")
}

pub fn model_of(state: State, file: SettingsFile) -> Model {
  state.models.get(file.model) else panic("a file's model is defined, and is never removed")
}
