// What makes a finding right, for the claims in findings.stet and causes.stet. This goes by the
// visits, their files' bytes and today's regions, and not by fingerprints or indexes.
part of findings

import ./chain

// Says that `earlier_id` is the last visit to happen at that intersection before `id` did.
pub spec fn comes_just_before(state: State, earlier_id: Text, id: Text) -> Bool {
  state.visits.row(earlier_id) is some(earlier)
    and state.visits.row(id) is some(visit)
    and chain.leads_to(earlier, visit)
    and every other_id: Text {
      if state.visits.row(other_id) is some(other) and chain.leads_to(other, visit) {
        other_id == earlier_id or other.happened_at < earlier.happened_at
      }
    }
}

// Says that this byte isn't ignored, and that what `id` found there isn't what `earlier_id` left.
spec fn changed_at(state: State, earlier_id: Text, id: Text, at: Int) -> Bool {
  state.visits.row(id) is some(visit)
    and state.models.row(visit.before.model) is some(model)
    and content_of(state, earlier_id, :after) is some(left)
    and content_of(state, id, :before) is some(found)
    and compare.differs_at(left, found, model.ignored, at)
}

pub spec fn has_change(state: State, id: Text) -> Bool {
  any earlier_id: Text, at: Int {
    comes_just_before(state, earlier_id, id) and changed_at(state, earlier_id, id, at)
  }
}

// So the two files' digests, under the found one's regions, say whether a visit has a finding.
pub proof fn digests_tell_change(state: State, earlier_id: Text, id: Text) {
  require comes_just_before(state, earlier_id, id)
  claim if state.visits.row(id) is some(visit)
      and state.models.row(visit.before.model) is some(model)
      and content_of(state, earlier_id, :after) is some(left)
      and content_of(state, id, :before) is some(found) {
    if compare.digest(left, model.ignored) != compare.digest(found, model.ignored) {
      has_change(state, id)
    } else if validity.has_no_collisions(state) {
      not has_change(state, id)
    }
  }
}

// It's about two visits in a row, and has exactly the bytes that changed, of which there are some.
spec fn has_right_ranges(state: State, finding: Finding) -> Bool {
  Finding { left, found, ranges, .. } = finding
  sightings.shows(state, left, left.visit, :after)
    and sightings.shows(state, found, found.visit, :before)
    and comes_just_before(state, left.visit, found.visit)
    and not ranges.is_empty()
    and (every i in 1..ranges.size { ranges[i - 1].end < ranges[i].start })
    and every at: Int {
      compare.is_reported(ranges, at) == changed_at(state, left.visit, found.visit, at)
    }
}

// Says that this entry is the visit's latest, and a closing between the same two visits as now. The
// regions of that time reported every byte that has changed under today's.
pub spec fn closes(state: State, id: Text, number: Int) -> Bool {
  entries.is_latest(state, id, number)
    and state.entries.row((id, number))?.closing is some(closing)
    and comes_just_before(state, closing.left, id)
    and content_of(state, closing.left, :after) is some(left)
    and content_of(state, id, :before) is some(found)
    and every at: Int {
      if changed_at(state, closing.left, id, at) {
        compare.differs_at(left, found, closing.ignored, at)
      }
    }
}

// Says that this visit has a finding, which isn't closed as intended.
pub spec fn has_stray_change(state: State, id: Text) -> Bool {
  has_change(state, id) and not any number: Int {
    closes(state, id, number)
      and state.entries.row((id, number))?.closing?.decision.verdict == some(Verdict.intended)
  }
}

// Says that this file was seen earlier, and has the settings that were found. If it raised a
// finding, that's closed as intended.
pub spec fn is_source(state: State, id: Text, side: Side, found: Sighting) -> Bool {
  state.visits.row(id) is some(visit)
    and visit.withdrawn is none
    and visit.happened_at < found.happened_at
    and validity.has_settings_found(state, id, side, found.visit)
    and (side is :after or not has_stray_change(state, id))
}

// The intersection's own past comes first, and then whatever was seen last. Ties go to a file that
// was left, and then to the intersection that the city's list has first.
spec fn is_best_source(state: State, blamed: Sighting, found: Sighting) -> Bool {
  is_here = blamed.intersection == found.intersection
  sightings.shows(state, blamed, blamed.visit, blamed.side)
    and is_source(state, blamed.visit, blamed.side, found)
    and every id: Text, side: Side {
      if is_source(state, id, side, found) and state.visits.row(id) is some(other) {
        if (other.intersection == found.intersection) == is_here {
          (other.happened_at, side is :after, other.intersection)
            <= (blamed.happened_at, blamed.side is :after, blamed.intersection)
        } else {
          is_here
        }
      }
    }
}

// The visits' facts leave only one file to blame, so the order of their uploads has no say.
pub proof fn best_source_is_unique(state: State, one: Sighting, other: Sighting, found: Sighting) {
  require validity.has_no_ties(state)
  require is_best_source(state, one, found) and is_best_source(state, other, found)
  claim one == other
}

pub spec fn has_right_cause(
  state: State,
  found: Sighting,
  cause: Cause,
  matches: Sighting?,
) -> Bool {
  if state.models.row(found.model)?.refresh_step is not none {
    cause is :pending and matches is none
  } else if matches is some(blamed) {
    is_here = blamed.intersection == found.intersection
    is_best_source(state, blamed, found)
      and if is_here { cause is :older_settings } else { cause is :other_intersection }
  } else {
    cause is :unknown_change
      and every id: Text, side: Side { not is_source(state, id, side, found) }
  }
}

// It's closed just when an entry closes it, and then it shows that entry.
spec fn has_right_status(state: State, finding: Finding) -> Bool {
  id = finding.found.visit
  if finding.status is :closed {
    any number: Int {
      closes(state, id, number)
        and state.entries.row((id, number)) is some(entry)
        and finding.closure == some(EntryView.of(entry))
    }
  } else {
    finding.closure is none and every number: Int { not closes(state, id, number) }
  }
}

spec fn has_right_key(finding: Finding) -> Bool {
  finding.key == key_of(finding.left.visit, finding.found.visit, finding.ranges)
}

spec fn is_right(state: State, finding: Finding) -> Bool {
  has_right_ranges(state, finding)
    and has_right_key(finding)
    and has_right_status(state, finding)
    and has_right_cause(state, finding.found, finding.cause, finding.matches)
}

// An engineer who follows one finding's `matches` never arrives at the file that raised another,
// unless that one reads as closed and intended.
pub proof fn no_finding_explains_another(state: State, one: Finding, other: Finding) {
  require is_right(state, one) and is_right(state, other)
  claim if one.matches == some(other.found) {
    other.status is :closed and other.closure?.verdict == some(Verdict.intended)
  }

  // The other's first range has a byte that changed.
  prove compare.is_reported(other.ranges, other.ranges[0].start)
}

// Says that a closing has this state's left visit and regions, as one that's made in it does.
pub spec fn was_made_in(state: State, id: Text, closing: Closing) -> Bool {
  comes_just_before(state, closing.left, id)
    and state.visits.row(id) is some(visit)
    and state.models.row(visit.before.model) is some(model)
    and closing.ignored == Frozen.of(model.ignored)
}

// Whatever has happened since, a closed finding has no visit or byte that its engineer wasn't
// shown.
pub proof fn nothing_unseen_is_closed(
  then: State,
  shown: Finding,
  now: State,
  finding: Finding,
  number: Int,
) {
  require is_right(then, shown) and is_right(now, finding) and finding.status is :closed
  require finding.found.visit == shown.found.visit
  require entries.is_latest(now, shown.found.visit, number)
  require now.entries.row((shown.found.visit, number))?.closing is some(closing)
    and was_made_in(then, shown.found.visit, closing)

  // `State.rules` keeps every file.
  require every id: Text, side: Side {
    if content_of(then, id, side) is some(content) { content_of(now, id, side) == some(content) }
  }

  claim finding.left.visit == shown.left.visit
  claim every at: Int {
    if compare.is_reported(finding.ranges, at) { compare.is_reported(shown.ranges, at) }
  }

  (left_id, id) = (shown.left.visit, shown.found.visit)
  prove every at: Int {
    if changed_at(now, left_id, id, at) { changed_at(then, left_id, id, at) }
  } by {
    // Both files were there, since a byte of them had changed.
    prove compare.is_reported(shown.ranges, shown.ranges[0].start)
  }
}

// Says that a visit belongs in the list for this intersection or the city, at some point after
// `last`. The list goes back in time, and the city's breaks ties by intersection.
spec fn is_listed_after(visit: Visit, intersection: Str?, last: Visit?) -> Bool {
  visit.withdrawn is none
    and (intersection is none or intersection == some(visit.intersection))
    and if last is some(other) {
      if intersection is none {
        (visit.happened_at, visit.intersection) < (other.happened_at, other.intersection)
      } else {
        visit.happened_at < other.happened_at
      }
    }
}

// Says that a visit is listed after `start`, and no later than `end`. With none, there's no limit.
spec fn is_between(visit: Visit, intersection: Str?, start: Visit?, end: Visit?) -> Bool {
  is_listed_after(visit, intersection, start)
    and (end is none or not is_listed_after(visit, intersection, end))
}

spec fn status_at(state: State, id: Text) -> Status {
  is_closed = any number: Int { closes(state, id, number) }
  if is_closed { :closed } else { :open }
}

spec fn cause_of(state: State, found: Sighting) -> Cause {
  seen_here = any id: Text, side: Side {
    is_source(state, id, side, found)
      and state.visits.row(id)?.intersection == some(found.intersection)
  }

  seen_anywhere = any id: Text, side: Side { is_source(state, id, side, found) }
  if state.models.row(found.model)?.refresh_step is not none {
    :pending
  } else if seen_here {
    :older_settings
  } else if seen_anywhere {
    :other_intersection
  } else {
    :unknown_change
  }
}

spec fn passes(filter: Filter, status: Status, cause: Cause, at: Moment) -> Bool {
  (if filter.status is some(asked) { status == asked })
    and (if filter.cause is some(asked) { cause == asked or cause is :pending })
    and (if filter.since is some(since) { since <= at })
    and (if filter.until is some(until) { at < until })
}

// Says that this visit has a finding, which passes the filter.
spec fn is_wanted(state: State, id: Text, filter: Filter) -> Bool {
  has_change(state, id)
    and state.visits.row(id) is some(visit)
    and passes(
      filter,
      status_at(state, id),
      cause_of(state, Sighting.of(id, visit, :before)),
      visit.happened_at,
    )
}

// The whole list has every finding.
pub proof fn no_filter_wants_all(state: State, id: Text) {
  claim is_wanted(state, id, Filter {}) == has_change(state, id)
}

// A filtered list has one of those just if the status, cause and time that it shows there pass.
pub proof fn filters_go_by_what_is_shown(state: State, finding: Finding, filter: Filter) {
  require is_right(state, finding)
  claim is_wanted(state, finding.found.visit, filter)
    == passes(filter, finding.status, finding.cause, finding.found.happened_at)

  // Its first range has a byte that changed.
  prove compare.is_reported(finding.ranges, finding.ranges[0].start)
}

// Says that these are all the wanted findings in that part of the list, and no others, latest
// first.
spec fn lists_between(
  state: State,
  items: [Finding],
  intersection: Str?,
  filter: Filter,
  start: Visit?,
  end: Visit?,
) -> Bool {
  are_right = every finding in items {
    is_right(state, finding)
      and is_wanted(state, finding.found.visit, filter)
      and state.visits.row(finding.found.visit) is some(visit)
      and is_between(visit, intersection, start, end)
  }

  misses_none = every id: Text {
    if state.visits.row(id) is some(visit)
        and is_between(visit, intersection, start, end)
        and is_wanted(state, id, filter) {
      any finding in items { finding.found.visit == id }
    }
  }

  are_in_order = every i in 1..items.size {
    (later, earlier) = (items[i - 1].found, items[i].found)
    (earlier.happened_at, earlier.intersection) < (later.happened_at, later.intersection)
  }

  are_right and misses_none and are_in_order
}
