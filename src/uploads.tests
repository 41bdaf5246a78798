// These work on a State, so that they can say just what the clock reads.
import ./states { send }

test "a `now` is refused if a visit was dated ahead to that very time" {
  var state = states.without_visits()
  at = Moment.epoch() + 4m
  _ = send(edit state, at, "A", "A", Moment.epoch())
  expect send(edit state, none, "B", "B", at) fails error.Error { code: "same_time", .. }
  expect send(edit state, none, "A", "A", at) fails error.Error { code: "same_files", .. }
}

test "a second `now` at the very same time is refused, unless it's a repeat" {
  var state = states.without_visits()
  at = Moment.epoch()
  id = send(edit state, none, "A", "A", at)
  expect send(edit state, none, "A", "A", at) == id
  expect send(edit state, none, "B", "B", at) fails error.Error { code: "same_time", .. }
  expect send(edit state, none, "B", "B", at + 1ms) != id
}

test "a `now` can be sent again for exactly an hour" {
  var state = states.without_visits()
  at = Moment.epoch()
  id = send(edit state, none, "A", "A", at)
  expect send(edit state, none, "A", "A", at + 1h) == id
  expect send(edit state, none, "A", "A", at + 1h + 1ms) fails error.Error {
    code: "same_files",
    ..,
  }
}

test "a typed time isn't taken for a `now`, even if it's just what the clock read" {
  var state = states.without_visits()
  at = Moment.epoch()
  _ = send(edit state, at, "A", "A", at)
  expect send(edit state, none, "A", "A", at + 1s) fails error.Error { code: "same_files", .. }
}

test "an earlier release's visit said `now` if it's dated at its upload" {
  var state = states.without_visits()
  at = Moment.epoch()
  ids = [send(edit state, none, "A", "A", at), send(edit state, at - 1s, "B", "B", at)]
  for id in ids {
    _ = state.visits.update(id, visit => { visit.has_typed_time = false })
  }

  expect send(edit state, none, "A", "A", at + 1s) == ids[0]
  expect send(edit state, none, "B", "B", at + 1s) fails error.Error { code: "same_files", .. }
}

test "the clock is behind a visit only if that counts, and was both dated and uploaded later" {
  var state = states.without_visits()
  clock = Moment.epoch()
  (happened_at, uploaded_at) = (clock + each(-1ms, 1ms), clock + each(-1ms, 0s, 1ms))
  id = send(edit state, happened_at, "A", "A", uploaded_at)
  is_withdrawn = each(false, true)
  if is_withdrawn {
    withdraw(edit state, id, Author { id: "e", name: "eve", at: uploaded_at })
  }

  // This one was only dated ahead, so it neither stops the `now` nor hides the other.
  _ = send(edit state, clock + 4m, "B", "B", clock - 1s)
  if happened_at > clock and uploaded_at > clock and not is_withdrawn {
    expect send(edit state, none, "C", "C", clock) fails error.Error { code: "clock_behind", .. }
  } else {
    expect send(edit state, none, "C", "C", clock) == "v2"
  }

  // A typed time is taken either way.
  _ = send(edit state, clock - 1s, "D", "D", clock)
}
