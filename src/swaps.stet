// A swap is where a visit finds another model than the one before it left. The two files' own
// fingerprints can't be compared, so the left one gets another, under the model that was found.
//
// Without that, finding one cause could read a file for each of thousands of visits. These only
// save work: a missing one is taken again from the file, and the answer is the same.
import server/rules
import ./chain
import ./history
import ./state { database, Fingerprint, Model, State, Visit }
import ./validity { is_valid_but_for_marks }

// Returns the fingerprint, under the model `code`, of what this visit left, if it's up to date.
pub fn saved(state: State, id: Str, code: Str, model: Model) -> Fingerprint? {
  fingerprint = try state.swaps.get((id, code))
  if fingerprint.version == model.version { fingerprint } else { none }
}

// Returns the id of the visit before this one, if the two make a swap that needs a fingerprint.
fn missing_before(state: State, visit: Visit) -> Text? {
  (id, earlier) = try chain.previous(state, visit)
  if earlier.after.model == visit.before.model { return none }

  model = history.model_of(state, visit.before)
  if saved(state, id, visit.before.model, model) is none { id } else { none }
}

// Saves a fingerprint if this visit found a swap. Returns how many bytes that read.
pub fn save_before(edit state: State, visit: Visit) -> Size {
  claim if is_valid_but_for_marks(old state) { is_valid_but_for_marks(state) }

  id = missing_before(state, visit) else return 0
  left = history.content(state, id, :after)
  state.swaps.put((id, visit.before.model), history.model_of(state, visit.before).fingerprint(left))
  left.size
}

// When a visit is recorded or withdrawn, the next one there is compared with another file.
pub fn save_after(edit state: State, visit: Visit) {
  claim if is_valid_but_for_marks(old state) { is_valid_but_for_marks(state) }

  if chain.next(state, visit) is some((_, later)) { _ = save_before(edit state, later) }
}

// Returns the ids of the visits that found a swap which has no fingerprint.
fn all_missing(state: State) -> List<Text> {
  ids = state.visits.all_by(it => it.chain).keys()
  ids.filter(id => state.visits.get(id) is some(visit) and missing_before(state, visit) is not none)
}

// Data from an earlier release has none of these fingerprints. If they can't be saved, as on a full
// disk, the server still has to start.
pub fn save_missing() {
  for id in all_missing(database.state()) {
    _ = database.change(rules.no_caller(), (state, _) => {
      save_before(edit state, history.visit(state, id))
    }) catch e {
      Log.line("couldn't save a fingerprint, so findings may be slow until the next start: {e}")
      return
    }
  }
}
