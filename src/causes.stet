// Works out where the settings that a technician unexpectedly found came from.
import json { Json }
import ./history
import ./state { Side, State, Visit }
import ./validity { file_of }

// Says where and when a file was seen.
pub data Sighting is Json {
  visit: Text,
  side: Side,
  intersection: Text,
  happened_at: Moment,
  model: Text,
  size: Size,
}

// Says that a sighting names this file, and gives its facts as they're recorded.
pub spec fn shows(state: State, seen: Sighting, id: Text, side: Side) -> Bool {
  seen.visit == id
    and seen.side == side
    and state.visits.row(id) is some(visit)
    and visit.withdrawn is none
    and seen.intersection == visit.intersection
    and seen.happened_at == visit.happened_at
    and seen.model == file_of(visit, side).model
    and seen.size == file_of(visit, side).size
}

pub fn Sighting.of(id: Str, visit: Visit, side: Side) -> Sighting {
  file = visit.file(side)
  Sighting {
    visit: id,
    side,
    intersection: visit.intersection,
    happened_at: visit.happened_at,
    model: file.model,
    size: file.size,
  }
}

// `pending` lasts while the model's fingerprints are refreshed, when any other answer may be wrong.
pub type Cause = older_settings | other_intersection | unknown_change | pending
pub Cause is Json

pub data Explanation { cause: Cause, matches: Sighting? = none }

spec fn is_later(seen: Sighting, other: Sighting) -> Bool {
  (seen.happened_at, seen.side is :after, seen.intersection)
    > (other.happened_at, other.side is :after, other.intersection)
}

// `same` has the sightings of the settings that were found, in any order.
pub fn classify(found: Sighting, same: [Sighting]) -> Explanation {
  // The intersection's own past comes first, and what happened later explains nothing.
  spec seen_here = any seen in same {
    seen.happened_at < found.happened_at and seen.intersection == found.intersection
  }

  spec seen_anywhere = any seen in same { seen.happened_at < found.happened_at }
  claim (result.cause is :older_settings) == seen_here
  claim (result.cause is :other_intersection) == (seen_anywhere and not seen_here)
  claim (result.cause is :unknown_change) == not seen_anywhere

  // The file that's blamed really was seen earlier, at the place that the cause says.
  claim (result.matches is not none) == seen_anywhere
  claim if result.matches is some(blamed) {
    same.has(blamed)
      and blamed.happened_at < found.happened_at
      and (blamed.intersection == found.intersection) == (result.cause is :older_settings)
  }

  // It's the latest of those. Ties go to what was left, and then by intersection.
  claim if result.matches is some(blamed) {
    every seen in same {
      if seen.happened_at < found.happened_at
          and (seen.intersection == found.intersection) == seen_here {
        not is_later(seen, blamed)
      }
    }
  }

  earlier = same.filter(seen => seen.happened_at < found.happened_at)
  if latest(earlier.filter(seen => seen.intersection == found.intersection)) is some(seen) {
    Explanation { cause: :older_settings, matches: seen }
  } else if latest(earlier) is some(seen) {
    Explanation { cause: :other_intersection, matches: seen }
  } else {
    Explanation { cause: :unknown_change }
  }
}

fn latest(sightings: [Sighting]) -> Sighting? {
  sightings.max_by(seen => (seen.happened_at, seen.side is :after, seen.intersection[..]))
}

pub spec fn has_fingerprint_found(state: State, id: Text, side: Side, finder: Visit) -> Bool {
  state.visits.row(id) is some(visit)
    and visit.withdrawn is none
    and file_of(visit, side).model == finder.before.model
    and file_of(visit, side).fingerprint.digest == finder.before.fingerprint.digest
}

// Returns every sighting of the settings that this visit found, or none if that isn't known yet.
pub fn same_settings(state: State, visit: Visit) -> List<Sighting>? {
  claim (result is none) == (state.models.row(visit.before.model)?.refresh_step is not none)

  // Each sighting is true.
  claim if result is some(all) {
    every seen in all {
      shows(state, seen, seen.visit, seen.side)
        and has_fingerprint_found(state, seen.visit, seen.side, visit)
    }
  }

  // None is missed.
  claim every id: Text, side: Side {
    if result is some(all) and has_fingerprint_found(state, id, side, visit) {
      any seen in all { seen.visit == id and seen.side == side }
    }
  }

  if history.model_of(state, visit.before).refresh_step is not none { return none }

  wanted = visit.before.settings()
  var same = List<Sighting>()
  for row in state.visits.all_with_key(it => it.settings, wanted) {
    invariant every id: Text, side: Side {
      if has_fingerprint_found(state, id, side, visit) and not _rest.rows_left().has(id) {
        any seen in same { seen.visit == id and seen.side == side }
      }
    }

    other = row.value()
    for side in Side.all {
      if other.file(side).settings() == wanted { same.push(Sighting.of(row.key(), other, side)) }
    }
  }

  same
}
