// Works out where the settings that a technician unexpectedly found came from.
import json { Json }
import ./history
import ./state { Side, State, Visit }
import ./validity { file_of }

// Says where and when a file was seen.
pub data Sighting is Json {
  visit: Text,
  side: Side,
  intersection: Text,
  happened_at: Moment,
  model: Text,
  size: Size,
}

// Says that a sighting names this file, and gives its facts as they're recorded.
pub spec fn shows(state: State, seen: Sighting, id: Text, side: Side) -> Bool {
  seen.visit == id
    and seen.side == side
    and state.visits.row(id) is some(visit)
    and visit.withdrawn is none
    and seen.intersection == visit.intersection
    and seen.happened_at == visit.happened_at
    and seen.model == file_of(visit, side).model
    and seen.size == file_of(visit, side).size
}

pub fn Sighting.of(id: Str, visit: Visit, side: Side) -> Sighting {
  file = visit.file(side)
  Sighting {
    visit: id,
    side,
    intersection: visit.intersection,
    happened_at: visit.happened_at,
    model: file.model,
    size: file.size,
  }
}

// `pending` lasts while the model's fingerprints are refreshed, when any other answer may be wrong.
pub type Cause = older_settings | other_intersection | unknown_change | pending
pub Cause is Json

pub data Explanation { cause: Cause, matches: Sighting? = none }

// Orders sightings by time. Ties go to what was left, and then by intersection.
pub type Rank = (Moment, Int, Text)

pub fn Sighting.rank(self) -> Rank { (@happened_at, Int(@side), @intersection) }

pub spec fn has_fingerprint_found(state: State, id: Text, side: Side, finder: Visit) -> Bool {
  state.visits.row(id) is some(visit)
    and visit.withdrawn is none
    and file_of(visit, side).model == finder.before.model
    and file_of(visit, side).fingerprint.digest == finder.before.fingerprint.digest
}

pub type Scope = same_intersection | city

// Returns the last sighting before `end` of the settings that this visit found. It leaves out the
// files that are marked as strays.
pub fn last_seen(state: State, finder: Visit, scope: Scope, end: Rank) -> Sighting? {
  (model, digest) = finder.before.settings()
  ids = match scope {
    :same_intersection => state.visits
      .all_by(it => it.seen_at)
      .under((model, digest, finder.intersection))
      .before((model, digest, finder.intersection, end.0, end.1))
      .reversed()
      .limit(1)
      .keys()
    :city => state.visits
      .all_by(it => it.seen_in_city)
      .under((model, digest))
      .before((model, digest, end.0, end.1, end.2))
      .reversed()
      .limit(1)
      .keys()
  }

  id = try ids.first()
  visit = state.visits.get(id) else panic("an index has only saved rows")
  left = Sighting.of(id, visit, :after)
  if visit.after.settings() == (model, digest) and left.rank() < end {
    left
  } else {
    Sighting.of(id, visit, :before)
  }
}
