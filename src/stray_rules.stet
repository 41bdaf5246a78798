// Which marks a change can make false, for the proofs that each change updates those.
part of strays

import ./chain

// Says that a change did nothing to this visit, except perhaps to its mark.
pub spec fn is_only_marked(before: State, after: State, id: Text) -> Bool {
  match (before.visits.row(id), after.visits.row(id)) {
    (some(was), some(now)) => identical(now, Visit { ..was, stray_version: now.stray_version })
    (was, now) => was is none and now is none
  }
}

spec fn keeps_files_and_regions(before: State, after: State) -> Bool {
  identical(after.models, before.models) and every id: Text, side: Side {
    if content_of(before, id, side) is some(content) {
      content_of(after, id, side) == some(content)
    }
  }
}

spec fn keeps_entries(before: State, after: State, id: Text) -> Bool {
  every number: Int {
    identical(after.entries.row((id, number)), before.entries.row((id, number)))
  }
}

// Says that a change left this visit with the model, the visit before it and the entries that it
// had.
spec fn leaves_alone(before: State, after: State, id: Text) -> Bool {
  before.visits.row(id) is some(was)
    and after.visits.row(id) is some(now)
    and was.withdrawn is none
    and now.before.model == was.before.model
    and (every left: Text {
      if findings.comes_just_before(before, left, id) {
        findings.comes_just_before(after, left, id)
      }
    })
    and keeps_entries(before, after, id)
}

proof fn stray_stays(before: State, after: State, id: Text) {
  require keeps_files_and_regions(before, after) and leaves_alone(before, after, id)
  require findings.has_stray_change(before, id)
  claim findings.has_stray_change(after, id)
}

spec fn place_in_chain(state: State, id: Text) -> (Text, Moment)? {
  visit = try state.visits.row(id)
  if visit.withdrawn is none { (visit.intersection, visit.happened_at) } else { none }
}

// If no visit is added or withdrawn, only a visit's own entries can stop it from being a stray.
pub proof fn strays_stay(before: State, after: State) {
  require keeps_files_and_regions(before, after)
  require every id: Text {
    place_in_chain(after, id) == place_in_chain(before, id)
      and after.visits.row(id)?.before.model == before.visits.row(id)?.before.model
  }

  claim every id: Text {
    if place_in_chain(before, id) is not none
        and findings.has_stray_change(before, id)
        and keeps_entries(before, after, id) {
      findings.has_stray_change(after, id)
    }
  }
}

pub spec fn is_next(state: State, visit: Visit, id: Text) -> Bool {
  state.visits.row(id) is some(later)
    and chain.is_after(later, visit.intersection, visit.happened_at)
    and every other_id: Text {
      if state.visits.row(other_id) is some(other)
          and chain.is_after(other, visit.intersection, visit.happened_at) {
        later.happened_at <= other.happened_at
      }
    }
}

// Adding or withdrawing a visit can make only the next one's mark false.
pub proof fn only_next_is_upset(before: State, after: State, id: Text, visit: Visit) {
  require is_valid(before)
    and keeps_files_and_regions(before, after)
    and identical(after.entries, before.entries)
  require after.visits.differs_only_at(before.visits, id)
  require place_in_chain(before, id) is none
    or place_in_chain(before, id) == some((visit.intersection, visit.happened_at))
  require after.visits.row(id) == some(visit)
    and (visit.withdrawn is not none or visit.stray_version is none)
  claim every other: Text { has_true_mark(after, other) or is_next(after, visit, other) } by {
    if other != id
        and place_in_chain(before, other) is not none
        and findings.has_stray_change(before, other)
        and not is_next(after, visit, other) {
      stray_stays(before, after, other)
    }
  }
}
