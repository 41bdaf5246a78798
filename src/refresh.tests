import ./compare { Region }
import ./states { ignore }

const clock: List<Region> = [Region { start: 0, end: 3 }]

// Each of 250 visits finds an asc3 whose clock is its own, and leaves an m60.
fn many_visits() -> State {
  files = List.filled_by(250, i => "{i.zero_pad(3)}x")
  states.with_visits(files.map(file => (file[..], file[..])), "m60", apart: -1h, ignored: [])
}

fn distinct_digests(state: State, side: Side) -> Int {
  Set.of(state.visits.all().values().map(visit => visit.file(side).fingerprint.digest)).size
}

// Returns how many steps it took.
pub fn finish(edit state: State, code: Str = "asc3") -> Int {
  var steps = 0, tx = saved_state.fake_tx("", Moment.epoch())
  while state.models.get(code)?.refresh_step is not none {
    step(edit state, edit tx, code)
    steps += 1
  }

  steps
}

test "every file of the model is refreshed, a batch at a time, and no other model's" {
  var state = many_visits()
  ignore(edit state, clock)
  expect finish(edit state) == 3
  expect distinct_digests(state, :before) == 1 and distinct_digests(state, :after) == 250

  ignore(edit state, clock)
  expect finish(edit state) == 0
}

test "regions that change again midway start the work again" {
  var state = many_visits(), tx = saved_state.fake_tx("", Moment.epoch())
  ignore(edit state, clock)
  step(edit state, edit tx, "asc3")
  expect distinct_digests(state, :before) == 151

  ignore(edit state, [])
  _ = finish(edit state)
  expect distinct_digests(state, :before) == 250
}
