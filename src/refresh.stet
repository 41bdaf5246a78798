// Takes a model's fingerprints again after its ignored regions have changed. That reads every file
// of the model, so it's done in the background, in small steps that survive a restart.
import server/http
import server/jobs
import server/saved_state { Tx }
import server/store { Prefix }
import ./caches
import ./history
import ./state { database, Side, State, Visit }
import ./strays
import ./validity

// Uploads wait for a step, so each one is short.
const visits_per_step = 100
const bytes_per_step = 4 << 20

pub fn add_job(edit router: http.Router<Text>) {
  router.background(() => jobs.when_due(database, s => s.models.times(it => it.refresh), step))
}

spec fn is_stale(state: State, id: Text, side: Side, code: Text, version: Int) -> Bool {
  state.visits.row(id) is some(visit)
    and visit.withdrawn is none
    and validity.file_of(visit, side).model == code
    and validity.file_of(visit, side).fingerprint.version < version
}

fn stale_visits(state: State, code: Text, version: Int) -> List<Text> {
  // It finds none only if there are none.
  claim every id: Text, side: Side {
    if is_stale(state, id, side, code, version) { not result.is_empty() }
  }

  first_in_range(state, code, (code, version))
}

type VersionPrefix = Prefix<(Text, Int)>

spec fn is_in_range(visit: Visit, side: Side, group: VersionPrefix, end: VersionPrefix) -> Bool {
  file = validity.file_of(visit, side)
  key = (file.model, file.fingerprint.version)
  visit.withdrawn is none and group.covers(key) and end.follows(key)
}

// This is apart from `stale_visits`, since a walk is far quicker to prove if its bounds are
// parameters.
fn first_in_range(state: State, group: VersionPrefix, end: VersionPrefix) -> List<Text> {
  claim every id: Text, side: Side {
    if state.visits.row(id) is some(visit) and is_in_range(visit, side, group, end) {
      not result.is_empty()
    }
  }

  walk = state.visits.all_by(it => it.version).under(group).before(end)
  prove every id: Text, side: Side {
    if state.visits.row(id) is some(visit) and is_in_range(visit, side, group, end) {
      walk.plan.rows.has(id)
    }
  }

  walk.limit(visits_per_step).keys()
}

fn step(edit state: State, edit _tx: Tx, code: Str) {
  claim if validity.is_valid(old state) { validity.is_valid(state) }

  var model = state.models.get(code) else panic("a row that's due is there")
  steps_taken = model.refresh_step else panic("a row that's due is being refreshed")
  var bytes_read = 0
  for id in stale_visits(state, code, model.version) {
    invariant if validity.is_valid(old state) { validity.is_valid(state) }
    invariant identical(state.models, old state.models)

    if bytes_read >= bytes_per_step { break }

    spec earlier = state
    var visit = history.visit(state, id)
    for side in Side.all {
      edit file = visit.file(side)
      if file.model == code and file.fingerprint.version != model.version {
        file.fingerprint = model.fingerprint(history.content(state, id, side))
        bytes_read += file.size
      }
    }

    state.visits.put(id, visit)
    prove if validity.is_valid(old state) { validity.is_valid_but_for_marks(state) }
    proof strays.strays_stay(earlier, state)
    bytes_read += caches.update_for_fingerprints(edit state, id, visit)
  }

  is_done = stale_visits(state, code, model.version).is_empty()
  model.refresh_step = if is_done { none } else { steps_taken + 1 }
  state.models.put(code, model)
}
