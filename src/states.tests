// Builds a State without a server, so that a test can say just what the clock reads, or record
// thousands of visits. Nothing runs in the background, so fingerprints stay as they were taken.
import ./compare { Region }
import ./state { Author, Code, Intersection, Model, State }
import ./uploads { NewFile, NewVisit }

const first_byte: List<Region> = [Region { start: 0, end: 1 }]

// The intersections are i0, i1 and so on. The model asc3 has these regions, and m60 has none.
pub fn without_visits(places: Int = 1, ignored: [Region] = first_byte) -> State {
  var state = State {}
  for k in 0..places {
    state.intersections.put("i{k}", Intersection { name: "A street" })
  }

  state.models.put("asc3", Model { ignored })
  state.models.put("m60", Model { ignored: [] })
  state
}

// A technician uploads a visit as the clock reads `at`. The visits are v0, v1 and so on.
pub fn send(
  edit state: State,
  happened_at: Moment?,
  found: Str,
  left: Str,
  at: Moment,
  place: Str = "i0",
  left_model: Code = "asc3",
) -> Text {
  before = NewFile { model: "asc3", content: copy found.bytes }
  after = NewFile { model: left_model, content: copy left.bytes }
  new = NewVisit { happened_at, note: "", before, after }
  tom = Author { id: "t", name: "tom", at }
  uploads.record(edit state, "v{state.visits.size()}", place, new, tom, :technician)
}

// The intersections are visited in turn, starting at the epoch.
pub fn with_visits(
  found_and_left: [(Str, Str)],
  left_model: Code = "asc3",
  places: Int = 1,
  apart: Duration = 1h,
  ignored: [Region] = first_byte,
) -> State {
  var state = without_visits(places, ignored)
  for n, (found, left) in found_and_left {
    at = Moment.epoch() + apart * n
    _ = send(edit state, at, found, left, at, "i{n % places}", left_model)
  }

  state
}

// Replaces asc3's regions.
pub fn ignore(edit state: State, regions: [Region]) {
  _ = state.models.update("asc3", model => model.set_ignored(regions))
}
