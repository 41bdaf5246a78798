// Three kinds of answer are saved only so that a cause is quick to work out. One that's missing or
// out of date is worked out again when it's needed, and the finding is the same.
//
//   A visit's                      depends on its model's regions, and on
//   swap (src/swaps.stet)          the visit before it
//   coverage (src/coverage.stet)   its latest entry
//   mark (src/strays.stet)         both of those, and both visits' fingerprints
//
// Each of those modules has an `update`, and only this one calls them. A change makes one call
// here, which updates no more than it has to. So even a visit with a damaged file can be withdrawn.
import server/rules
import ./chain
import ./coverage
import ./entries
import ./history
import ./state { database, State, Visit }
import ./strays
import ./swaps
import ./validity { has_true_mark, is_valid, is_valid_but_for_marks }

// One change may write only so much, and each visit may have a long note.
const marks_per_change = 1_000

// Follows a change that recorded this visit or withdrew it.
pub fn update_for_chain(edit state: State, id: Str, visit: Visit) {
  claim every other: Text { strays.is_only_marked(old state, state, other) }
  claim if is_valid_but_for_marks(old state)
      and (every other: Text {
        has_true_mark(old state, other) or strays.is_next(old state, visit, other)
      }) {
    is_valid(state)
  }

  // The next visit there is now compared with another file.
  if chain.next(state, visit) is some((next_id, next)) {
    _ = swaps.update(edit state, next)
    strays.update(edit state, next_id)
  }

  if visit.withdrawn is none {
    _ = swaps.update(edit state, visit)
    strays.update(edit state, id)
  }
}

// Follows a change that gave this visit a new entry.
pub fn update_for_entry(edit state: State, id: Str) {
  claim identical(state, State { ..old state, coverage: state.coverage, visits: state.visits })
  claim if not entries.ends_with_closing(old state, id) {
    identical(state.coverage, old state.coverage)
  }

  claim every other: Text { strays.is_only_marked(old state, state, other) }
  claim if is_valid_but_for_marks(old state)
      and (every other: Text { has_true_mark(old state, other) or other == id }) {
    is_valid(state)
  }

  _ = coverage.update(edit state, id)
  strays.update(edit state, id)
}

// Follows a change that took this visit's fingerprints again. Returns how many bytes it read.
pub fn update_for_fingerprints(edit state: State, id: Str, visit: Visit) -> Int {
  claim identical(state.models, old state.models)
  claim if is_valid(old state) { is_valid(state) }

  bytes_read = swaps.update(edit state, visit) + coverage.update(edit state, id)
  strays.update(edit state, id)
  if chain.next(state, visit) is some((next_id, _)) { strays.update(edit state, next_id) }
  bytes_read
}

// Data from an earlier release may have no swaps or marks. If they can't be saved, as on a full
// disk, the server still has to start.
pub fn save_missing() {
  save_swaps() catch e {
    Log.line("couldn't save a fingerprint, so findings may be slow until the next start: {e}")
  }

  save_marks() catch e {
    Log.line("couldn't mark some visits, so findings may be slow until the next start: {e}")
  }
}

// Each reads a file, so it has a change to itself.
fn save_swaps() {
  for id in swaps.all_missing(database.state()) {
    _ = database.change(rules.no_caller(), (state, _) => {
      swaps.update(edit state, history.visit(state, id))
    })
  }
}

fn save_marks() {
  ids = database.state().visits.all_by(it => it.chain).keys()
  for batch in ids.chunks(marks_per_change) {
    database.change(rules.no_caller(), (state, _) => {
      for id in batch { strays.update(edit state, id) }
    })
  }
}
