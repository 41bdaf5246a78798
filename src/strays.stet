// A visit is marked if the file that it found is a stray (src/causes.stet). That keeps the file out
// of the indexes that causes are looked up in.
//
// Without this cache (src/caches.stet), one cause could pass over thousands of strays.
part stray_rules

import ./causes
import ./chain
import ./findings
import ./history
import ./state { Side, State, Visit }
import ./validity { content_of, has_true_mark, is_valid, is_valid_but_for_marks }

// Returns what the visit's `stray_version` should be.
pub fn mark_for(state: State, id: Str, visit: Visit) -> Int? {
  proved require state.visits.row(id) == some(visit)

  var work = 0
  model = history.model_of(state, visit.before)
  if causes.is_stray(state, id, visit, model, edit work) { model.version } else { none }
}

// Marks this visit, or clears its mark.
pub fn update(edit state: State, id: Str) {
  claim identical(state, State { ..old state, visits: state.visits })
  claim state.visits.differs_only_at(old state.visits, id) and is_only_marked(old state, state, id)
  claim if is_valid_but_for_marks(old state) { is_valid_but_for_marks(state) }
  claim every other: Text {
    if is_valid_but_for_marks(old state) and (other == id or has_true_mark(old state, other)) {
      has_true_mark(state, other)
    }
  }

  visit = state.visits.get(id) else panic("only a saved visit is updated")
  stray_version = mark_for(state, id, visit)
  if stray_version != visit.stray_version { state.visits.put(id, Visit { ..visit, stray_version }) }
  proof strays_stay(old state, state)
}
