// A closing covers the bytes that its finding reported then. New regions can uncover others.
import ./compare
import ./history
import ./state { Closing, Model, State }

// Reads the two files, and says whether the closing covers every byte where they now differ.
pub fn check(state: State, id: Str, closing: Closing, model: Model, edit bytes_read: Int) -> Bool {
  left = history.content(state, closing.left, :after)
  found = history.content(state, id, :before)
  bytes_read += left.size + found.size
  compare.uncovers_nothing(left, found, closing.ignored, model.ignored)
}
