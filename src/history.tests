// These work on a State, so that they can say just what the clock reads.
import ./state { Intersection }

// A technician uploads a visit to oak, as the clock reads `at`.
fn send(edit state: State, happened_at: Moment?, content: [u8], at: Moment) -> Text {
  file = NewFile { model: "m60", content }
  new = NewVisit { happened_at, note: "", before: file, after: file }
  tom = Author { id: "t", name: "tom", at }
  record(edit state, "v{state.visits.all().count()}", "oak", new, tom, :technician)
}

fn with_oak() -> State {
  var state = State {}
  state.intersections.put("oak", Intersection { name: "Oak" })
  state.models.put("m60", Model { ignored: [] })
  state
}

test "a `now` is refused if a visit was dated ahead to that very time" {
  var state = with_oak()
  at = Moment.epoch() + 4m
  _ = send(edit state, at, "A", Moment.epoch())

  // Even with the same files. If that were acknowledged, sending it again would add a visit.
  expect send(edit state, none, each("A", "B"), at) fails error.Error { code: "same_time", .. }
}

test "a second `now` at the very same time is refused, unless it's a repeat" {
  var state = with_oak()
  at = Moment.epoch()
  id = send(edit state, none, "A", at)
  expect send(edit state, none, "A", at) == id
  expect send(edit state, none, "B", at) fails error.Error { code: "same_time", .. }
  expect send(edit state, none, "B", at + 1ms) != id
}
