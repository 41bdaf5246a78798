// Works out where the settings that a technician unexpectedly found came from.
//
// Any earlier file with those settings can explain them, except a stray. That's a "before" file
// that raised a finding which isn't closed as intended, and so didn't belong where it was found.
import json { Json }
import ./chain
import ./costs { work_per_hashed_byte, work_per_region, work_per_visit }
import ./entries
import ./findings { has_right_cause, has_stray_change, is_source }
import ./history
import ./sightings { Sighting }
import ./state { Model, Side, State, Verdict, Visit }
import ./swaps
import ./validity { is_sound }

// `pending` lasts while the model's fingerprints are refreshed, when any other answer may be wrong.
pub type Cause = older_settings | other_intersection | unknown_change | pending
pub Cause is Json

pub data Explanation { cause: Cause, matches: Sighting? = none }

// Works out where the file that this visit found came from.
pub fn explain(
  state: State,
  found: Sighting,
  visit: Visit,
  model: Model,
  edit work: Int,
) -> Explanation {
  proved require state.visits.row(found.visit) == some(visit)
  proved require sightings.shows(state, found, found.visit, :before)
  proved require state.models.row(found.model) == some(model)
  claim if is_sound(state) { has_right_cause(state, found, result.cause, result.matches) }
  claim work >= old work

  if model.refresh_step is not none { return Explanation { cause: :pending } }

  proof if is_sound(state) { fingerprints_find_settings(state, found.visit, visit) }
  nearest = sightings.same_settings(state, visit, :nearest)
  work += nearest.size * work_per_visit
  explanation = classify(found, nearest)

  // The indexes leave out every stray, unless the disk was too full to save older data's marks.
  if explanation.matches is some(blamed) and shows_stray(state, blamed, model, edit work) {
    return explain_without_marks(state, found, visit, model, edit work)
  }

  explanation
}

// This is the fallback. It gives the same answer, but tests every sighting for being a stray.
fn explain_without_marks(
  state: State,
  found: Sighting,
  visit: Visit,
  model: Model,
  edit work: Int,
) -> Explanation {
  proved require state.visits.row(found.visit) == some(visit)
  proved require sightings.shows(state, found, found.visit, :before)
  proved require state.models.row(found.model) == some(model) and model.refresh_step is none
  claim if is_sound(state) { has_right_cause(state, found, result.cause, result.matches) }
  claim work >= old work

  proof if is_sound(state) { fingerprints_find_settings(state, found.visit, visit) }
  same = sightings.same_settings(state, visit, :all)
  work += same.size * work_per_visit
  var sources = List<Sighting>()
  for done, seen in same {
    invariant every source in sources {
      same.has(source)
        and if is_sound(state) {
          source.side is :after or not has_stray_change(state, source.visit)
        }
    }

    invariant every other in same[..done] {
      if is_sound(state) and is_source(state, other.visit, other.side, found) { sources.has(other) }
    }

    if not shows_stray(state, seen, model, edit work) { sources.push(seen) }
  }

  prove every id: Text, side: Side {
    if is_sound(state) and is_source(state, id, side, found) {
      any source in sources { sightings.shows(state, source, id, side) }
    }
  }

  classify(found, sources)
}

// Once a model's refresh has ended, the files with the fingerprint that a visit found are just
// those with its settings.
proof fn fingerprints_find_settings(state: State, found_id: Text, visit: Visit) {
  require is_sound(state) and state.visits.row(found_id) == some(visit) and visit.withdrawn is none
  require state.models.row(visit.before.model) is some(model) and model.refresh_step is none
  claim every id: Text, side: Side {
    sightings.has_fingerprint_found(state, id, side, visit)
      == (state.visits.row(id) is some(other)
        and other.withdrawn is none
        and validity.has_settings_found(state, id, side, found_id))
  } by {
    validity.fingerprints_tell(state, id, side, found_id)
  }
}

fn shows_stray(state: State, seen: Sighting, model: Model, edit work: Int) -> Bool {
  proved require sightings.shows(state, seen, seen.visit, seen.side)
  proved require state.models.row(seen.model) == some(model) and model.refresh_step is none
  claim if is_sound(state) {
    result == (seen.side is :before and has_stray_change(state, seen.visit))
  }

  claim work >= old work

  if seen.side is :after { return false }

  visit = state.visits.get(seen.visit) else panic("a sighting is of a saved visit")
  is_stray(state, seen.visit, visit, model, edit work)
}

// Says whether the file that this visit found is a stray. It goes by fingerprints, so it's false
// until they've been refreshed.
pub fn is_stray(state: State, id: Str, visit: Visit, model: Model, edit work: Int) -> Bool {
  proved require state.visits.row(id) == some(visit)
  proved require state.models.row(visit.before.model) == some(model)
  claim if validity.is_valid_but_for_marks(state) and result { has_stray_change(state, id) }
  claim if is_sound(state) and model.refresh_step is none and visit.withdrawn is none {
    result == has_stray_change(state, id)
  }

  claim work >= old work

  work += work_per_visit
  (earlier_id, earlier) = chain.previous(state, visit) else return false
  found = visit.before.fingerprint
  if found.version != model.version { return false }

  left = if earlier.after.model == visit.before.model {
    earlier.after.fingerprint
  } else if swaps.saved(state, earlier_id, visit.before.model, model) is some(fingerprint) {
    fingerprint
  } else {
    work += earlier.after.size * work_per_hashed_byte + model.ignored.size * work_per_region
    model.fingerprint(history.content(state, earlier_id, :after))
  }

  proof if validity.is_valid_but_for_marks(state) {
    findings.digests_tell_change(state, earlier_id, id)
  }

  if left.version != model.version or left.digest == found.digest { return false }

  closure = entries.closure_of(state, earlier_id, id, model, edit work)
  closure?.closing?.decision.verdict != some(Verdict.intended)
}

spec fn is_later(seen: Sighting, other: Sighting) -> Bool {
  (seen.happened_at, seen.side is :after, seen.intersection)
    > (other.happened_at, other.side is :after, other.intersection)
}

// `same` has the sightings of the settings that were found, in any order.
fn classify(found: Sighting, same: [Sighting]) -> Explanation {
  // The intersection's own past comes first, and what happened later explains nothing.
  spec seen_here = any seen in same {
    seen.happened_at < found.happened_at and seen.intersection == found.intersection
  }

  spec seen_anywhere = any seen in same { seen.happened_at < found.happened_at }
  claim (result.cause is :older_settings) == seen_here
  claim (result.cause is :other_intersection) == (seen_anywhere and not seen_here)
  claim (result.cause is :unknown_change) == not seen_anywhere

  // The file that's blamed really was seen earlier, at the place that the cause says.
  claim (result.matches is not none) == seen_anywhere
  claim if result.matches is some(blamed) {
    same.has(blamed)
      and blamed.happened_at < found.happened_at
      and (blamed.intersection == found.intersection) == (result.cause is :older_settings)
  }

  // It's the latest of those. Ties go to what was left, and then by intersection.
  claim if result.matches is some(blamed) {
    every seen in same {
      if seen.happened_at < found.happened_at
          and (seen.intersection == found.intersection) == seen_here {
        not is_later(seen, blamed)
      }
    }
  }

  earlier = same.filter(seen => seen.happened_at < found.happened_at)
  if latest(earlier.filter(seen => seen.intersection == found.intersection)) is some(seen) {
    Explanation { cause: :older_settings, matches: seen }
  } else if latest(earlier) is some(seen) {
    Explanation { cause: :other_intersection, matches: seen }
  } else {
    Explanation { cause: :unknown_change }
  }
}

fn latest(same: [Sighting]) -> Sighting? {
  same.max_by(seen => (seen.happened_at, seen.side is :after, seen.intersection[..]))
}
