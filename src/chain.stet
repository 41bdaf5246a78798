// Walks each intersection's visits in the order they happened, and the whole city's. Withdrawn
// visits aren't in the chain.
import server/store { Prefix }
import ./state { Extent, State, Visit }

pub spec fn is_there(visit: Visit, intersection: Text) -> Bool {
  visit.withdrawn is none and visit.intersection == intersection
}

pub spec fn leads_to(earlier: Visit, later: Visit) -> Bool {
  earlier.withdrawn is none
    and earlier.intersection == later.intersection
    and earlier.happened_at < later.happened_at
}

// Returns the visit that this one is compared with.
pub fn previous(state: State, later: Visit) -> (Text, Visit)? {
  // It was at the same intersection, and happened earlier.
  claim if result is some((id, earlier)) {
    state.visits.row(id) == some(earlier) and leads_to(earlier, later)
  }

  // No visit there happened in between, and only the first has none before it.
  claim every other_id: Text {
    if state.visits.row(other_id) is some(other) and leads_to(other, later) {
      result is some((_, earlier)) and other.happened_at <= earlier.happened_at
    }
  }

  (id, earlier) = try last_before(state, later.intersection, later.happened_at)
  if earlier.intersection == later.intersection { (id, earlier) } else { none }
}

spec fn is_before(visit: Visit, intersection: Text, at: Moment) -> Bool {
  visit.withdrawn is none and (visit.intersection, visit.happened_at) < (intersection, at)
}

// Returns the visit that comes just before this place in the index, even if it's elsewhere.
fn last_before(state: State, intersection: Text, at: Moment) -> (Text, Visit)? {
  claim if result is some((id, last)) {
    state.visits.row(id) == some(last) and is_before(last, intersection, at)
  }

  claim every id: Text {
    if state.visits.row(id) is some(other) and is_before(other, intersection, at) {
      result is some((_, last))
        and (other.intersection, other.happened_at) <= (last.intersection, last.happened_at)
    }
  }

  ids = state.visits.all_by(it => it.chain).before((intersection, at)).reversed().limit(1).keys()
  prove every id: Text {
    if state.visits.row(id) is some(other) and is_before(other, intersection, at) {
      ids.has(id) or ids.size == 1
    }
  }

  first_row(state, ids)
}

// Returns the intersection's last visit.
pub fn last_at(state: State, intersection: Text) -> (Text, Visit)? {
  claim if result is some((id, last)) {
    state.visits.row(id) == some(last) and is_there(last, intersection)
  }

  claim every id: Text {
    if state.visits.row(id) is some(other) and is_there(other, intersection) {
      result is some((_, last)) and other.happened_at <= last.happened_at
    }
  }

  ids = state.visits.all_by(it => it.chain).under(intersection).reversed().limit(1).keys()
  prove every id: Text {
    if state.visits.row(id) is some(other) and is_there(other, intersection) {
      ids.has(id) or ids.size == 1
    }
  }

  first_row(state, ids)
}

spec fn is_in_city_before(visit: Visit, end: (Moment, Text)?) -> Bool {
  visit.withdrawn is none and if end is some(key) { (visit.happened_at, visit.intersection) < key }
}

// Returns the city's last visit before `end`, by time and then by intersection.
pub fn last_in_city(state: State, end: (Moment, Text)?) -> (Text, Visit)? {
  claim if result is some((id, last)) {
    state.visits.row(id) == some(last) and is_in_city_before(last, end)
  }

  claim every id: Text {
    if state.visits.row(id) is some(other) and is_in_city_before(other, end) {
      result is some((_, last))
        and (other.happened_at, other.intersection) <= (last.happened_at, last.intersection)
    }
  }

  ids = state.visits.all_by(it => it.timeline).before(end).reversed().limit(1).keys()
  prove every id: Text {
    if state.visits.row(id) is some(other) and is_in_city_before(other, end) {
      ids.has(id) or ids.size == 1
    }
  }

  first_row(state, ids)
}

fn first_row(state: State, ids: [Text]) -> (Text, Visit)? {
  id = try ids.first()
  (id, state.visits.get(id) else panic("an index has only saved rows"))
}

pub spec fn is_after(visit: Visit, intersection: Text, at: Moment) -> Bool {
  is_there(visit, intersection) and visit.happened_at > at
}

// Returns the visit that's compared with this one, or would be if this one weren't withdrawn.
pub fn next(state: State, earlier: Visit) -> (Text, Visit)? {
  claim if result is some((id, later)) {
    state.visits.row(id) == some(later)
      and is_after(later, earlier.intersection, earlier.happened_at)
  }

  claim every other_id: Text {
    if state.visits.row(other_id) is some(other)
        and is_after(other, earlier.intersection, earlier.happened_at) {
      result is some((_, later)) and later.happened_at <= other.happened_at
    }
  }

  first_row(state, ids_after(state, earlier.intersection, earlier.happened_at, :nearest))
}

pub spec fn is_ahead_of(visit: Visit, intersection: Text, clock: Moment) -> Bool {
  is_there(visit, intersection) and visit.happened_at > clock and visit.uploaded.at > clock
}

// A visit can be dated ahead, but its upload is ahead only if the clock has since stepped back.
pub fn is_clock_behind(state: State, intersection: Text, clock: Moment) -> Bool {
  claim result == any id: Text {
    state.visits.row(id) is some(other) and is_ahead_of(other, intersection, clock)
  }

  later = ids_after(state, intersection, clock, :all)
  later.any(id => state.visits.get(id) is some(other) and other.uploaded.at > clock)
}

// Returns the ids of the intersection's visits after this time.
fn ids_after(state: State, intersection: Text, at: Moment, extent: Extent) -> List<Text> {
  claim every id in result {
    state.visits.row(id) is some(later) and is_after(later, intersection, at)
  }

  claim extent is :all or result.size <= 1
  claim every id: Text {
    if state.visits.row(id) is some(other) and is_after(other, intersection, at) {
      result.has(id)
        or (extent is :nearest
          and result.size == 1
          and state.visits.row(result[0]) is some(first)
          and (first.intersection, first.happened_at) <= (other.intersection, other.happened_at))
    }
  }

  walk_chain(state, intersection, (intersection, at), extent)
}

type ChainPrefix = Prefix<(Text, Moment)>

spec fn is_in_range(visit: Visit, group: ChainPrefix, start: ChainPrefix) -> Bool {
  key = (visit.intersection, visit.happened_at)
  visit.withdrawn is none and group.covers(key) and not (start.follows(key) or start.covers(key))
}

// This is apart from `ids_after`, since a walk is far quicker to prove if its bounds are
// parameters.
fn walk_chain(state: State, group: ChainPrefix, start: ChainPrefix, extent: Extent) -> List<Text> {
  claim every id in result {
    state.visits.row(id) is some(later) and is_in_range(later, group, start)
  }

  claim extent is :all or result.size <= 1
  claim every id: Text {
    if state.visits.row(id) is some(other) and is_in_range(other, group, start) {
      result.has(id)
        or (extent is :nearest
          and result.size == 1
          and state.visits.row(result[0]) is some(first)
          and (first.intersection, first.happened_at) <= (other.intersection, other.happened_at))
    }
  }

  walk = state.visits.all_by(it => it.chain).under(group).after(start)
  prove every id: Text {
    if state.visits.row(id) is some(other) and is_in_range(other, group, start) {
      walk.plan.rows.has(id)
    }
  }

  if extent is :nearest { walk.limit(1).keys() } else { walk.keys() }
}
