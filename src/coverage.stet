// A closing covers the bytes that its finding reported then. New regions can uncover others, and it
// takes both files to tell, so the answer is saved for each version of the regions.
//
// Without this cache (src/caches.stet), one cause could read two files for each of thousands of
// closed findings.
import ./compare
import ./entries
import ./history
import ./state { Closing, Coverage, Model, State }
import ./validity { has_true_mark, is_valid_but_for_marks }

// Reads the two files, and says whether the closing covers every byte where they now differ.
pub fn check(state: State, id: Str, closing: Closing, model: Model, edit bytes_read: Int) -> Bool {
  left = history.content(state, closing.left, :after)
  found = history.content(state, id, :before)
  bytes_read += left.size + found.size
  compare.uncovers_nothing(left, found, closing.ignored, model.ignored)
}

// Returns what `check` would say of this entry, if that's saved and up to date.
pub fn saved(state: State, id: Str, number: Int, model: Model) -> Bool? {
  coverage = try state.coverage.get((id, number))
  if coverage.version == model.version { coverage.is_whole } else { none }
}

// Saves the answer, if this visit's latest entry is a closing. Returns how many bytes that read.
pub fn update(edit state: State, id: Str) -> Int {
  claim identical(state, State { ..old state, coverage: state.coverage })
  claim if is_valid_but_for_marks(old state) { is_valid_but_for_marks(state) }
  claim every other: Text {
    has_true_mark(state, other) == has_true_mark(old state, other)
  }

  (number, entry) = entries.latest(state, id) else return 0
  closing = entry.closing else return 0
  visit = state.visits.get(id) else panic("only a saved visit is updated")
  model = history.model_of(state, visit.before)
  if saved(state, id, number, model) is not none { return 0 }

  // A closing that was made under these very regions, as a new one is, needs no files.
  var bytes_read = 0
  is_whole =
    closing.ignored[..] == model.ignored[..] or check(state, id, closing, model, edit bytes_read)
  state.coverage.put((id, number), Coverage { version: model.version, is_whole })
  bytes_read
}
