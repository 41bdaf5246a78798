// A swap is where a visit finds another model than the one before it left. The two files' own
// fingerprints can't be compared, so the left one gets another, under the model that was found.
//
// Without this cache (src/caches.stet), one cause could read a file for each of thousands of
// visits.
import ./chain
import ./history
import ./state { Fingerprint, Model, State, Visit }
import ./validity { has_true_mark, is_valid_but_for_marks }

// Returns the fingerprint, under the model `code`, of what this visit left, if it's up to date.
pub fn saved(state: State, id: Str, code: Str, model: Model) -> Fingerprint? {
  fingerprint = try state.swaps.get((id, code))
  if fingerprint.version == model.version { fingerprint } else { none }
}

// Returns the id of the visit before this one, if the two make a swap that has no fingerprint.
fn left_without_fingerprint(state: State, visit: Visit) -> Text? {
  (id, earlier) = try chain.previous(state, visit)
  if earlier.after.model == visit.before.model { return none }

  model = history.model_of(state, visit.before)
  if saved(state, id, visit.before.model, model) is none { id } else { none }
}

// Returns the ids of the visits that `update` would save a fingerprint for.
pub fn all_missing(state: State) -> List<Text> {
  state.visits.all_by(it => it.chain).keys().filter(id => {
    state.visits.get(id) is some(visit) and left_without_fingerprint(state, visit) is not none
  })
}

// Saves the fingerprint, if this visit found a swap. Returns how many bytes that read.
pub fn update(edit state: State, visit: Visit) -> Int {
  claim identical(state, State { ..old state, swaps: state.swaps })
  claim if is_valid_but_for_marks(old state) { is_valid_but_for_marks(state) }
  claim every other: Text {
    has_true_mark(state, other) == has_true_mark(old state, other)
  }

  left_id = left_without_fingerprint(state, visit) else return 0
  left = history.content(state, left_id, :after)
  fingerprint = history.model_of(state, visit.before).fingerprint(left)
  state.swaps.put((left_id, visit.before.model), fingerprint)
  left.size
}
