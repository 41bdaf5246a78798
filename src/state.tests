// These tests break each rule in `State.rules` on purpose. The routes never do, so nothing else
// would notice if a rule were weakened or removed.

fn sample_state() -> State {
  var state = State {}
  state.intersections.put("oak", Intersection { name: "Oak" })
  state.models.put("asc3", Model { ignored: [] })
  state
}

fn is_allowed(role: Role, make_edit: fn(edit State)) -> Bool {
  before = sample_state()
  var after = copy before, tx = saved_state.fake_tx("ann", Moment.epoch(), Int(role))
  make_edit(edit after)
  saved_state.run_rules(before, after, edit tx)
  tx.broken_rule is none
}

test "only an engineer saves an intersection, and nobody removes one" {
  elm = Intersection { name: "Elm" }
  expect is_allowed(:engineer, state => state.intersections.put("elm", elm))
  expect not is_allowed(:technician, state => state.intersections.put("elm", elm))
  expect not is_allowed(:admin, state => state.intersections.remove("oak"))
}

test "only an engineer says what's ignored, and nobody removes a model" {
  model = Model { ignored: [Region { start: 0, end: 4 }] }
  expect is_allowed(:engineer, state => state.models.put("asc3", model))
  expect not is_allowed(:technician, state => state.models.put("asc3", model))
  expect not is_allowed(:admin, state => state.models.remove("asc3"))
}
