// A closing covers the bytes that its finding reported then. New regions can uncover others, and it
// takes both files to tell, so the answer is saved for each version of the regions.
//
// Without that, finding one cause could read two files for each of thousands of closed findings.
// Answers only save work: a missing one is worked out again from the files.
import ./compare
import ./entries
import ./history
import ./state { Closing, Coverage, Model, State, Visit }

// Reads the two files, and says whether the closing covers every byte where they now differ.
pub fn check(state: State, id: Str, closing: Closing, model: Model, edit bytes_read: Int) -> Bool {
  left = history.content(state, closing.left, :after)
  found = history.content(state, id, :before)
  bytes_read += left.size + found.size
  compare.uncovers_nothing(left, found, closing.ignored, model.ignored)
}

// Returns what `check` would say of this entry, if that's saved and up to date.
pub fn saved(state: State, id: Str, number: Int, model: Model) -> Bool? {
  coverage = try state.coverage.get((id, number))
  if coverage.version == model.version { coverage.is_whole } else { none }
}

// Checks the visit's latest entry again, if it's a closing. Returns how many bytes that read.
pub fn refresh(edit state: State, id: Str, visit: Visit) -> Int {
  (number, entry) = entries.latest(state, id) else return 0
  closing = entry.closing else return 0
  model = history.model_of(state, visit.before)
  if saved(state, id, number, model) is not none { return 0 }

  var bytes_read = 0
  is_whole = check(state, id, closing, model, edit bytes_read)
  state.coverage.put((id, number), Coverage { version: model.version, is_whole })
  bytes_read
}
