import ./compare { Region }
import ./state { Author, Intersection, Model }
import ./uploads { NewFile, NewVisit }

const clock: List<Region> = [Region { start: 0, end: 1 }]

// Each visit finds an asc3 whose first byte is its own, and leaves an m60.
fn state_with_visits(count: u8) -> State {
  var state = State {}
  state.intersections.put("oak", Intersection { name: "Oak" })
  for code in ["asc3", "m60"] { state.models.put(code, Model { ignored: [] }) }
  for i in 0..count {
    new = NewVisit {
      happened_at: Moment.epoch() - 1h * Int(i),
      note: "",
      before: NewFile { model: "asc3", content: [i, 7] },
      after: NewFile { model: "m60", content: [i, 7] },
    }

    tom = Author { id: "t", name: "tom", at: Moment.epoch() }
    _ = uploads.record(edit state, "v{i}", "oak", new, tom, :technician)
  }

  state
}

fn distinct_digests(state: State, side: Side) -> Int {
  Set.of(state.visits.all().values().map(visit => visit.file(side).fingerprint.digest)).size
}

fn ignore(edit state: State, regions: [Region]) {
  _ = state.models.update("asc3", model => model.set_ignored(regions))
}

// Returns how many steps it took.
pub fn finish(edit state: State, code: Str = "asc3") -> Int {
  var steps = 0, tx = saved_state.fake_tx("", Moment.epoch())
  while state.models.get(code)?.refresh_step is not none {
    step(edit state, edit tx, code)
    steps += 1
  }

  steps
}

test "every file of the model is refreshed, a batch at a time, and no other model's" {
  var state = state_with_visits(250)
  ignore(edit state, clock)
  expect finish(edit state) == 3
  expect distinct_digests(state, :before) == 1 and distinct_digests(state, :after) == 250

  ignore(edit state, clock)
  expect finish(edit state) == 0
}

test "regions that change again midway start the work again" {
  var state = state_with_visits(250), tx = saved_state.fake_tx("", Moment.epoch())
  ignore(edit state, clock)
  step(edit state, edit tx, "asc3")
  expect distinct_digests(state, :before) == 151

  ignore(edit state, [])
  _ = finish(edit state)
  expect distinct_digests(state, :before) == 250
}
