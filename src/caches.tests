import server/saved_state
import server/saved_state_disk
import server/scenarios { TestClient, kill, run_command, set_disk_fault, start }
import ./compare { Range }
import ./finding_keys { key_of }
import ./main
import ./scene { Upload, withdraw_visit }
import ./state { Author, Decision }
import ./states
import ./uploads

pub type Cache = swaps | coverage | marks

// Empties a cache, as an earlier release would have left it. Returns how many answers it had.
pub fn forget(edit state: State, cache: Cache) -> Int {
  match cache {
    :swaps => {
      count = state.swaps.size()
      state.swaps.clear()
      count
    }
    :coverage => {
      count = state.coverage.size()
      state.coverage.clear()
      count
    }
    :marks => {
      marked = state.visits.all().to_list().filter(((_, visit)) => visit.stray_version is not none)
      for (id, visit) in marked { state.visits.put(id, Visit { ..visit, stray_version: none }) }
      marked.size
    }
  }
}

// Expects each swap to have its fingerprint, each closing its coverage and each stray its mark.
// This is for the plain model's histories, which make and unmake those in every way.
pub fn expect_all_saved(state: State) {
  expect swaps.all_missing(state).is_empty()
  for (id, visit) in state.visits.all_by(it => it.chain).to_list() {
    model = history.model_of(state, visit.before)
    if entries.latest(state, id) is some((number, entry)) and entry.closing is not none {
      expect coverage.saved(state, id, number, model) is not none
    }

    expect visit.stray_version == strays.mark_for(state, id, visit)
  }
}

fn forget_on_disk(cache: Cache) {
  with saved_state.Store = saved_state_disk.open(database) {
    Console.print("{database.change(rules.no_caller(), (state, _) => forget(edit state, cache))}")
  }
}

// This is the server, unless it's given the name of a cache.
fn serve_or_forget() -> u8 {
  [name] = Env.args() else return main.main()
  forget_on_disk(Cache.all.first_where(cache => name == cache.name) else return 2) catch _ {
    return 1
  }

  0
}

fn with_forgetful_city(steps: fn(TestClient, TestClient)) {
  scenarios.run(serve_or_forget, settings: scene.first_admin, () => scene.set_up_city(steps))
}

fn stop_and_forget(cache: Cache) -> Int {
  kill()
  set_disk_fault(:ok)
  outcome = run_command(cache.name)
  expect outcome.exit_code == 0
  outcome.stdout.trim().to_int() else panic("it prints a count")
}

// The visit finds an m60, and leaves an asc3.
fn replacing(visit: Str) -> Upload { Upload { ..Upload(visit), extra: [("after_model", "asc3")] } }

test "a withdrawal that makes a swap works when the disk is full" with scenarios {
  with_forgetful_city((eve, tom) => {
    _ = Upload("oak 1 A/A").record(tom)
    replaced = replacing("oak 2 A/B").record(tom)
    _ = Upload("oak 3 B/B", "asc3").record(tom)

    scene.fill_disk(tom)
    withdraw_visit(eve, replaced)
    expect stop_and_forget(:swaps) == 1
  })
}

test "withdrawing a visit reads none of its files, even if the next one's closing is out of date" {
  var state = states.with_visits([("0a", "0a"), ("0a", "0b"), ("0c", "0c")])
  eve = Author { id: "e", name: "eve", at: Moment.epoch() }
  key = key_of("v1", "v2", [Range { start: 1, end: 2 }])
  _ = entries.close(edit state, "v2", Decision { key, verdict: :intended, note: "order 41" }, eve)
  states.ignore(edit state, [])

  // To read one of these now would panic.
  for side in ["before", "after"] { state.contents.remove(("v1", side)) }
  uploads.withdraw(edit state, "v1", eve)
  expect history.visit(state, "v1").withdrawn == some(eve)
}

test "older data gets its fingerprints at the start, and is served even if the disk is full"
    with scenarios {
  with_forgetful_city((_, tom) => {
    ids = ["oak 1 F/A", "oak 2 F/B", "oak 3 F/C"].map(visit => replacing(visit).record(tom))
    expect stop_and_forget(:swaps) == 2

    is_full = each(false, true)
    if is_full { set_disk_fault(:full) }
    start([])
    expect tom.get("/findings").text_at("items.0.matches.visit") == ids[0]
    expect stop_and_forget(:swaps) == if is_full { 0 } else { 2 }
  })
}

test "older data gets its marks at the start, and has the same findings even if the disk is full"
    with scenarios {
  with_forgetful_city((_, tom) => {
    for visit in ["oak 1 F/A", "oak 2 F/B", "oak 3 F/C", "oak 4 C/C"] {
      _ = Upload(visit).record(tom)
    }

    listed = tom.get("/findings").body
    expect stop_and_forget(:marks) == 2

    is_full = each(false, true)
    if is_full { set_disk_fault(:full) }
    start([])
    expect tom.get("/findings").body == listed
    expect stop_and_forget(:marks) == if is_full { 0 } else { 2 }
  })
}
