// Looks up the earlier files that have the settings that a visit found, by their fingerprints.
import json { Json }
import ./bounds { Bounds }
import ./state { Extent, Scope, Side, State, Visit }
import ./validity { file_of }

// Says where and when a file was seen.
pub data Sighting is Json {
  visit: Text,
  side: Side,
  intersection: Text,
  happened_at: Moment,
  model: Text,
  size: Size,
}

// Says that a sighting names this file, and gives its facts as they're recorded.
pub spec fn shows(state: State, seen: Sighting, id: Text, side: Side) -> Bool {
  seen.visit == id
    and seen.side == side
    and state.visits.row(id) is some(visit)
    and visit.withdrawn is none
    and seen.intersection == visit.intersection
    and seen.happened_at == visit.happened_at
    and seen.model == file_of(visit, side).model
    and seen.size == file_of(visit, side).size
}

pub fn Sighting.of(id: Str, visit: Visit, side: Side) -> Sighting {
  file = visit.file(side)
  Sighting {
    visit: id,
    side,
    intersection: visit.intersection,
    happened_at: visit.happened_at,
    model: file.model,
    size: file.size,
  }
}

pub spec fn has_fingerprint_found(state: State, id: Text, side: Side, finder: Visit) -> Bool {
  state.visits.row(id) is some(visit)
    and visit.withdrawn is none
    and file_of(visit, side).model == finder.before.model
    and file_of(visit, side).fingerprint.digest == finder.before.fingerprint.digest
}

spec fn is_indexed(visit: Visit, side: Side) -> Bool {
  visit.withdrawn is none and (side is :after or not visit.is_marked_stray())
}

spec fn is_in_range(visit: Visit, side: Side, scope: Scope, range: Bounds) -> Bool {
  is_indexed(visit, side) and range.has(visit.sighting_key(side, scope))
}

// Returns the ids of the visits whose keys for this side and scope are in the range, or of the
// last.
fn look_up(state: State, side: Side, scope: Scope, range: Bounds, extent: Extent) -> List<Text> {
  claim every id in result {
    state.visits.row(id) is some(visit) and is_in_range(visit, side, scope, range)
  }

  claim every id: Text {
    if state.visits.row(id) is some(other) and is_in_range(other, side, scope, range) {
      result.has(id)
        or (extent is :nearest
          and result.size == 1
          and state.visits.row(result[0]) is some(last)
          and other.sighting_key(side, scope) <= last.sighting_key(side, scope))
    }
  }

  index = match (side, scope) {
    (:after, :here) => state.visits.all_by(it => it.left_here)
    (:after, :city) => state.visits.all_by(it => it.left_in_city)
    (:before, :here) => state.visits.all_by(it => it.found_here)
    (:before, :city) => state.visits.all_by(it => it.found_in_city)
  }

  walk = index.under(range.group).before(range.end)
  prove every id: Text {
    if state.visits.row(id) is some(other) and is_in_range(other, side, scope, range) {
      walk.plan.rows.has(id)
    }
  }

  if extent is :nearest { walk.reversed().limit(1).keys() } else { walk.keys() }
}

// Says that this is an earlier file with the fingerprint that `finder` found, and isn't marked.
pub spec fn is_candidate(state: State, id: Text, side: Side, finder: Visit, scope: Scope) -> Bool {
  has_fingerprint_found(state, id, side, finder)
    and state.visits.row(id) is some(visit)
    and is_indexed(visit, side)
    and visit.happened_at < finder.happened_at
    and (scope is :city or visit.intersection == finder.intersection)
}

// Says that the sighting is of this file, or of a later one if only the nearest was asked for.
pub spec fn is_same_or_later(
  state: State,
  seen: Sighting,
  id: Text,
  side: Side,
  extent: Extent,
) -> Bool {
  seen.side == side
    and state.visits.row(id) is some(visit)
    and (seen.visit == id
      or (extent is :nearest
        and (visit.happened_at, visit.intersection) <= (seen.happened_at, seen.intersection)))
}

fn from_index(
  state: State,
  finder: Visit,
  side: Side,
  scope: Scope,
  extent: Extent,
) -> List<Sighting> {
  claim every seen in result {
    shows(state, seen, seen.visit, side) and is_candidate(state, seen.visit, side, finder, scope)
  }

  claim every id: Text {
    if is_candidate(state, id, side, finder, scope) {
      any seen in result { is_same_or_later(state, seen, id, side, extent) }
    }
  }

  range = Bounds.before(finder.sighting_key(:before, scope))
  look_up(state, side, scope, range, extent).map(id => {
    Sighting.of(id, state.visits.get(id) else panic("an index has only saved rows"), side)
  })
}

// Returns earlier sightings of the settings that this visit found, but for those that are marked as
// strays. `:nearest` gives just the latest of each side, both here and in the city.
pub fn same_settings(state: State, visit: Visit, extent: Extent) -> List<Sighting> {
  // Each sighting is true.
  claim every seen in result {
    shows(state, seen, seen.visit, seen.side)
      and is_candidate(state, seen.visit, seen.side, visit, :city)
  }

  // None is missed.
  claim every id: Text, side: Side, scope: Scope {
    if is_candidate(state, id, side, visit, scope) {
      any seen in result {
        is_same_or_later(state, seen, id, side, extent)
          and (scope is :city or seen.intersection == visit.intersection)
      }
    }
  }

  from_index(state, visit, :after, :here, extent)
    + from_index(state, visit, :before, :here, extent)
    + from_index(state, visit, :after, :city, extent)
    + from_index(state, visit, :before, :city, extent)
}
