// These tests break each rule in `State.rules` on purpose. The routes never do, so nothing else
// would notice if a rule were weakened or removed.

fn tom() -> Author { Author { id: "t", name: "tom", at: Moment.epoch() } }

fn sample_state() -> State {
  var state = State {}
  state.intersections.put("oak", Intersection { name: "Oak" })
  state.models.put("asc3", Model { ignored: [] })
  fingerprint = Fingerprint { version: 0, digest: [0; 32] }
  file = SettingsFile { model: "asc3", size: 1, sha256: "a", fingerprint }
  state.visits.put("v1", Visit {
    intersection: "oak",
    happened_at: Moment.epoch(),
    uploaded: tom(),
    note: "",
    before: file,
    after: file,
  })

  state.contents.put(("v1", "after"), [1])
  state.entries.put(("v1", 1), Entry { closing: none, by: tom() })
  state
}

fn is_allowed(role: Role, make_edit: fn(edit State)) -> Bool {
  before = sample_state()
  var after = copy before, tx = saved_state.fake_tx("ann", Moment.epoch(), Int(role))
  make_edit(edit after)
  saved_state.run_rules(before, after, edit tx)
  tx.broken_rule is none
}

test "only an engineer saves an intersection, and nobody removes one" {
  elm = Intersection { name: "Elm" }
  expect is_allowed(:engineer, state => state.intersections.put("elm", elm))
  expect not is_allowed(:technician, state => state.intersections.put("elm", elm))
  expect not is_allowed(:admin, state => state.intersections.remove("oak"))
}

test "only an engineer says what's ignored, and nobody removes a model" {
  var model = Model { ignored: [] }
  model.set_ignored([Region { start: 0, end: 4 }])
  expect is_allowed(:engineer, state => state.models.put("asc3", model))
  expect not is_allowed(:technician, state => state.models.put("asc3", model))
  expect not is_allowed(:admin, state => state.models.remove("asc3"))
}

test "new regions call for new fingerprints" {
  model = Model { ignored: [Region { start: 0, end: 4 }] }
  for forgetful in [Model { ..model, version: 1 }, Model { ..model, refresh_step: 0 }] {
    expect not is_allowed(:engineer, state => state.models.put("asc3", forgetful))
  }
}

fn may_edit_visit(role: Role, make_edit: fn(edit Visit)) -> Bool {
  is_allowed(role, state => { _ = state.visits.update("v1", make_edit) })
}

test "a visit is never rewritten or removed" {
  expect not is_allowed(:admin, state => state.visits.remove("v1"))
  expect not may_edit_visit(:admin, visit => { visit.intersection = "elm" })
  expect not may_edit_visit(:admin, visit => { visit.happened_at += 1s })
  expect not may_edit_visit(:admin, visit => { visit.has_typed_time = true })
  expect not may_edit_visit(:admin, visit => { visit.note = "oops" })
  expect not may_edit_visit(:admin, visit => { visit.uploaded.name = "bo" })
  expect not may_edit_visit(:admin, visit => { visit.before.sha256 = "b" })
  expect not may_edit_visit(:admin, visit => { visit.after.model = "m60" })
}

test "a file is never rewritten or removed" {
  expect is_allowed(:technician, state => state.contents.put(("v2", "after"), [2]))
  expect not is_allowed(:admin, state => state.contents.put(("v1", "after"), [2]))
  expect not is_allowed(:admin, state => state.contents.remove(("v1", "after")))
}

test "only an engineer gives or revokes an approval" {
  side = each(Side.all)
  expect may_edit_visit(:engineer, visit => { visit.file(side).approval = tom() })
  expect not may_edit_visit(:technician, visit => { visit.file(side).approval = tom() })

  // Nor can a visit arrive with one.
  var visit = sample_state().visits.get("v1") else panic("it's in the sample")
  visit.happened_at += 1h
  expect is_allowed(:technician, state => state.visits.put("v2", visit))
  visit.file(side).approval = tom()
  expect not is_allowed(:technician, state => state.visits.put("v2", visit))
}

test "only an engineer withdraws a visit, and that's final" {
  expect may_edit_visit(:engineer, visit => { visit.withdrawn = tom() })
  expect not may_edit_visit(:technician, visit => { visit.withdrawn = tom() })

  var before = sample_state(), tx = saved_state.fake_tx("ann", Moment.epoch(), Int(Role.admin))
  _ = before.visits.update("v1", visit => { visit.withdrawn = tom() })
  var after = copy before
  _ = after.visits.update("v1", visit => { visit.withdrawn = none })
  saved_state.run_rules(before, after, edit tx)
  expect tx.broken_rule is not none
}

test "only an engineer brings back a withdrawn visit" {
  role = each(Role.all)
  var before = sample_state(), tx = saved_state.fake_tx("ann", Moment.epoch(), Int(role))
  visit = before.visits.get("v1") else panic("it's in the sample")
  before.visits.put("v1", Visit { ..visit, withdrawn: tom() })
  var after = copy before
  after.visits.put("v2", visit)
  saved_state.run_rules(before, after, edit tx)
  expect (tx.broken_rule is none) == (role is :engineer | :admin)
}

test "only an engineer adds an entry, in their own name" {
  (by_ann, by_tom) = (Author { ..tom(), id: "ann" }, tom())
  (role, by) = (each(Role.all), each(by_ann, by_tom))
  expect is_allowed(role, state => state.entries.put(("v1", 2), Entry { closing: none, by }))
    == (role is :engineer | :admin and by == by_ann)
}

test "an entry is never rewritten or removed" {
  later = Entry { closing: none, by: Author { ..tom(), at: Moment.epoch() + 1s } }
  expect not is_allowed(:admin, state => state.entries.put(("v1", 1), later))
  expect not is_allowed(:admin, state => state.entries.remove(("v1", 1)))
}

test "an earlier release's refresh goes on at once, whatever time it was waiting for" {
  refresh_at: Moment? = each(none, some(Clock.now() + 1h))
  ignored: List<Region> = [Region { start: 0, end: 4 }]
  refresh_step: Int? = if refresh_at is none { none } else { 0 }
  expect Model.upgrade(ModelV1 { ignored, version: 3, refresh_at })
    == Model { ignored, version: 3, refresh_step }
}
