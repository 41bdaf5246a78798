// A stray is a "before" file that raised a finding which isn't closed as intended. It didn't belong
// where it was found, so it explains nothing. Marking its visit keeps it out of the indexes that
// causes are looked up in.
//
// Without that, finding one cause could pass over thousands of strays. Marks only save work: a
// stray that has none is still passed over, and the answer is the same.
part stray_rules

import server/rules
import ./chain
import ./findings
import ./history
import ./state { database, Side, State, Visit }
import ./validity { content_of, has_true_mark, is_valid, is_valid_but_for_marks }

// One change may write only so much, and each visit may have a long note.
const visits_per_change = 1_000

// Returns what the visit's `stray_version` should be.
fn mark_for(state: State, id: Str, visit: Visit) -> Int? {
  proved require state.visits.row(id) == some(visit)

  var work = 0
  model = history.model_of(state, visit.before)
  if findings.is_stray(state, id, visit, model, edit work) { model.version } else { none }
}

// Marks this visit, or clears its mark.
pub fn update(edit state: State, id: Str) {
  claim identical(state, State { ..old state, visits: state.visits })
  claim state.visits.differs_only_at(old state.visits, id) and is_only_marked(old state, state, id)
  claim if is_valid_but_for_marks(old state) { is_valid_but_for_marks(state) }
  claim every other: Text {
    if is_valid_but_for_marks(old state) and (other == id or has_true_mark(old state, other)) {
      has_true_mark(state, other)
    }
  }

  visit = state.visits.get(id) else panic("only a saved visit is marked")
  stray_version = mark_for(state, id, visit)
  if stray_version != visit.stray_version { state.visits.put(id, Visit { ..visit, stray_version }) }
  proof strays_stay(old state, state)
}

// Does that for the next visit there, which is compared with what this one left.
pub fn update_after(edit state: State, visit: Visit) {
  claim identical(state, State { ..old state, visits: state.visits })
  claim every id: Text { is_only_marked(old state, state, id) }
  claim if is_valid_but_for_marks(old state)
      and (every id: Text {
        has_true_mark(old state, id) or is_next(old state, visit, id)
      }) {
    is_valid(state)
  }

  if chain.next(state, visit) is some((id, _)) { update(edit state, id) }
}

// Data from an earlier release has no marks. If they can't be saved, as on a full disk, the server
// still has to start.
pub fn save_missing() {
  all_ids = database.state().visits.all_by(it => it.chain).keys()
  for ids in all_ids.chunks(visits_per_change) {
    database.change(rules.no_caller(), (state, _) => {
      for id in ids { update(edit state, id) }
    }) catch e {
      Log.line("couldn't mark some visits, so findings may be slow until the next start: {e}")
      return
    }
  }
}
