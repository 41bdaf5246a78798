// Findings are worked out from the visits whenever they're asked for, and are never stored. So a
// late upload or a change to the ignored regions can't leave a stale one behind.
part finding_rules

import error
import json { Json }
import server/http { Request }
import server/verbs { Verbs }
import ./causes { Cause, Explanation }
import ./chain
import ./compare { Range }
import ./costs { work_per_page, work_per_range, work_per_region, work_per_visit }
import ./entries { EntryView }
import ./filters { Filter, Status }
import ./finding_keys { key_of }
import ./history
import ./paging { Page, Wanted }
import ./roles { Technician }
import ./sightings { Sighting }
import ./state { database, Closing, Model, SettingsFile, Side, State, Verdict, Visit }
import ./validity { content_of, is_sound }

pub fn add_routes(edit router: http.Router<Text>) {
  router.with(http.Options { cpu: 2s }, group => {
    group.read("GET /findings", list_all)
    group.read("GET /intersections/:intersection/findings", list_at)
  })
}

data Finding {
  key: Text,
  status: Status,
  closure: EntryView?,
  cause: Cause,
  left: Sighting,
  found: Sighting,
  matches: Sighting?,
  ranges: List<Range>,
}

Finding is Json { writes_null = true }

// Most visits find what was left, and this tells so without reading either file.
fn is_known_to_match(left: SettingsFile, found: SettingsFile, model: Model) -> Bool {
  left.model == found.model
    and left.fingerprint == found.fingerprint
    and found.fingerprint.version == model.version
}

// Compares what this visit found with what the one before it left. Each part of the filter is tried
// as soon as it can be, to save the rest of the work.
fn finding_at(state: State, id: Str, visit: Visit, filter: Filter, edit work: Int) -> Finding? {
  proved require state.visits.row(id) == some(visit) and visit.withdrawn is none

  // There's a finding whenever a byte that isn't ignored has changed and the filter lets it
  // through, and it's right.
  claim if is_sound(state) { (result is not none) == is_wanted(state, id, filter) }
  claim if is_sound(state) and result is some(finding) {
    finding.found.visit == id and is_right(state, finding)
  }

  claim work >= old work

  if filter.is_too_early(visit.happened_at) or filter.is_too_late(visit.happened_at) { return none }

  (earlier_id, earlier) = try chain.previous(state, visit)
  model = history.model_of(state, visit.before)
  work += model.ignored.size * work_per_region

  // Equal fingerprints mean that the bytes agree.
  proof if is_sound(state) { validity.fingerprints_tell(state, earlier_id, :after, id) }
  if is_known_to_match(earlier.after, visit.before, model) { return none }

  closure = entries.closure_of(state, earlier_id, id, model, edit work)
  status: Status = if closure is none { :open } else { :closed }
  if not filter.allows_status(status) { return none }

  left = history.content(state, earlier_id, :after)
  found = history.content(state, id, :before)
  ranges = compare.differences(left, found, model.ignored)
  work += left.size + found.size + ranges.size * work_per_range
  if ranges.is_empty() { return none }

  seen = Sighting.of(id, visit, :before)
  Explanation { cause, matches } = causes.explain(state, seen, visit, model, edit work)
  if not filter.allows_cause(cause) { return none }

  Finding {
    key: key_of(earlier_id, id, ranges),
    status,
    closure: closure.map(entry => EntryView.of(entry)),
    cause,
    left: Sighting.of(earlier_id, earlier, :after),
    found: seen,
    matches,
    ranges,
  }
}

// Returns the visit that's listed after `last`, going back in time, at one intersection or at all.
fn next_visit(state: State, intersection: Str?, last: Visit?) -> (Text, Visit)? {
  claim if result is some((id, visit)) {
    state.visits.row(id) == some(visit) and is_listed_after(visit, intersection, last)
  }

  // None is skipped.
  claim every other_id: Text {
    if state.visits.row(other_id) is some(other) and is_listed_after(other, intersection, last) {
      result is some((_, visit)) and not is_listed_after(visit, intersection, other)
    }
  }

  code = intersection else return chain.last_in_city(
    state,
    last.map(visit => (visit.happened_at, visit.intersection)),
  )

  // A cursor may be from another intersection, and then only its time counts.
  visit = last else return chain.last_at(state, code)
  chain.previous(state, Visit { ..visit, intersection: code })
}

// A cursor is the id of the last visit that the page before looked at.
fn page(
  state: State,
  intersection: Str?,
  wanted: Wanted,
  max_work: Int,
  filter: Filter = Filter {},
) -> Page<Finding> {
  require max_work > 0
  spec start = if wanted.from.is_empty() { none } else { state.visits.row(wanted.from) }

  // Only a cursor that names no visit is refused.
  claim succeeds == (wanted.from.is_empty() or state.visits.has(wanted.from))

  // It has the findings from one cursor to the next, or to the end of the list.
  claim if succeeds and is_sound(state) {
    if result.next is some(next) {
      state.visits.row(next) is some(end)
        and lists_between(state, result.items, intersection, filter, start, end)
    } else {
      lists_between(state, result.items, intersection, filter, start, none)
    }
  }

  // The cursor moves on, so the list has an end.
  claim if succeeds and result.next is some(next) {
    state.visits.row(next) is some(end) and is_listed_after(end, intersection, start)
  }

  claim if succeeds { result.items.size <= wanted.limit }

  var last: (Text, Visit)? = none
  if not wanted.from.is_empty() {
    last = (wanted.from, error.check_field("from", state.visits.get(wanted.from), "isn't a cursor"))
  }

  var items = List<Finding>(), work = 0
  while next_visit(state, intersection, last?.1) is some((id, visit)) {
    invariant items.size <= wanted.limit
    invariant if last is some((last_id, end)) { state.visits.row(last_id) == some(end) }
    invariant if work == 0 {
      items.is_empty() and last?.1 == start
    } else {
      last is some((_, end)) and is_listed_after(end, intersection, start)
    }

    invariant work >= 0
    invariant if is_sound(state) and work > 0 {
      lists_between(state, items, intersection, filter, start, last?.1)
    }

    if filter.is_too_early(visit.happened_at) { break }  // So are all the rest.
    if items.size == wanted.limit or work >= max_work { return Page { items, next: last?.0 } }

    work += work_per_visit
    if finding_at(state, id, visit, filter, edit work) is some(finding) { items.push(finding) }
    last = (id, visit)
  }

  Page { items, next: none }
}

fn list_all(_: Technician, request: Request, wanted: Wanted, filter: Filter) -> Page<Finding> {
  claim if succeeds {
    any page(_, place, asked, _, used) returned listed {
      place is none and asked == wanted and used == filter and result == listed
    }
  }

  filters.check_names(request)
  database.read(request, state => page(state, none, wanted, work_per_page, filter))
}

fn list_at(
  _: Technician,
  request: Request,
  intersection: Str,
  wanted: Wanted,
  filter: Filter,
) -> Page<Finding> {
  claim if succeeds {
    any page(_, place, asked, _, used) returned listed {
      place == some(intersection) and asked == wanted and used == filter and result == listed
    }
  }

  filters.check_names(request)
  database.read(request, state => {
    history.check_intersection(state, intersection)
    page(state, intersection, wanted, work_per_page, filter)
  })
}
