// Findings are worked out from the visits whenever they're asked for, and are never stored. So a
// late upload or a change to the ignored regions can't leave a stale one behind.
part finding_rules

import error
import json { Json }
import server/http { Request }
import server/verbs { Verbs }
import ./causes { Cause, Explanation }
import ./chain
import ./compare { Range }
import ./coverage
import ./entries { EntryView }
import ./filters { Filter, Status }
import ./finding_keys { key_of }
import ./history
import ./paging { Page, Wanted }
import ./roles { Technician }
import ./sightings { Sighting }
import ./state { database, Closing, Entry, Model, SettingsFile, Side, State, Verdict, Visit }
import ./swaps
import ./validity { content_of, is_sound }

pub fn add_routes(edit router: http.Router<Text>) {
  router.with(http.Options { cpu: 2s }, group => {
    group.read("GET /findings", list_all)
    group.read("GET /intersections/:intersection/findings", list_at)
  })
}

data Finding {
  key: Text,
  status: Status,
  closure: EntryView?,
  cause: Cause,
  left: Sighting,
  found: Sighting,
  matches: Sighting?,
  ranges: List<Range>,
}

Finding is Json { writes_null = true }

// The work that one page may take, so that a long history or huge files can't stall a request. A
// unit is about what it takes to compare one byte.
const work_per_page = 32 << 20
const work_per_visit = 1_000
const work_per_range = 250
const work_per_region = 25
const work_per_hashed_byte = 2

// Most visits find what was left, and this tells so without reading either file.
fn is_known_to_match(left: SettingsFile, found: SettingsFile, model: Model) -> Bool {
  left.model == found.model
    and left.fingerprint == found.fingerprint
    and found.fingerprint.version == model.version
}

// Returns the entry that closes any finding between the visits `earlier_id` and `id`.
fn closure_of(state: State, earlier_id: Str, id: Str, model: Model, edit work: Int) -> Entry? {
  proved require state.visits.row(id) is some(visit)
    and state.models.row(visit.before.model) == some(model)
  claim if validity.is_valid_but_for_marks(state) and comes_just_before(state, earlier_id, id) {
    if result is none {
      every number: Int { not closes(state, id, number) }
    } else {
      any number: Int {
        closes(state, id, number) and state.entries.row((id, number)) == result
      }
    }
  }

  claim work >= old work

  (number, entry) = try entries.latest(state, id)
  work += work_per_visit
  closing = try entry.closing
  if closing.left != earlier_id { return none }

  is_whole = coverage.saved(state, id, number, model) else {
    work += (closing.ignored.size + model.ignored.size) * work_per_region
    coverage.check(state, id, closing, model, edit work)
  }

  if is_whole { entry } else { none }
}

// Says whether this visit has a finding that isn't closed as intended. It goes by fingerprints, so
// it's false until they've been refreshed.
pub fn is_stray(state: State, id: Str, visit: Visit, model: Model, edit work: Int) -> Bool {
  proved require state.visits.row(id) == some(visit)
  proved require state.models.row(visit.before.model) == some(model)
  claim if validity.is_valid_but_for_marks(state) and result { has_stray_change(state, id) }
  claim if is_sound(state) and model.refresh_step is none and visit.withdrawn is none {
    result == has_stray_change(state, id)
  }

  claim work >= old work

  work += work_per_visit
  (earlier_id, earlier) = chain.previous(state, visit) else return false
  found = visit.before.fingerprint
  if found.version != model.version { return false }

  left = if earlier.after.model == visit.before.model {
    earlier.after.fingerprint
  } else if swaps.saved(state, earlier_id, visit.before.model, model) is some(fingerprint) {
    fingerprint
  } else {
    work += earlier.after.size * work_per_hashed_byte + model.ignored.size * work_per_region
    model.fingerprint(history.content(state, earlier_id, :after))
  }

  proof if validity.is_valid_but_for_marks(state) { digests_tell_change(state, earlier_id, id) }
  if left.version != model.version or left.digest == found.digest { return false }

  closure = closure_of(state, earlier_id, id, model, edit work)
  closure?.closing?.decision.verdict != some(Verdict.intended)
}

// Says whether a file raised a finding that isn't closed as intended. Such a file didn't belong
// where it was found, so it explains nothing.
fn was_out_of_place(state: State, seen: Sighting, model: Model, edit work: Int) -> Bool {
  proved require sightings.shows(state, seen, seen.visit, seen.side)
  proved require state.models.row(seen.model) == some(model) and model.refresh_step is none
  claim if is_sound(state) {
    result == (seen.side is :before and has_stray_change(state, seen.visit))
  }

  claim work >= old work

  if seen.side is :after { return false }

  visit = state.visits.get(seen.visit) else panic("a sighting is of a saved visit")
  is_stray(state, seen.visit, visit, model, edit work)
}

// Works out where the file that this visit found came from.
fn explain(
  state: State,
  found: Sighting,
  visit: Visit,
  model: Model,
  edit work: Int,
) -> Explanation {
  proved require state.visits.row(found.visit) == some(visit)
  proved require sightings.shows(state, found, found.visit, :before)
  proved require state.models.row(found.model) == some(model)
  claim if is_sound(state) { has_right_cause(state, found, result.cause, result.matches) }
  claim work >= old work

  if model.refresh_step is not none { return Explanation { cause: :pending } }

  prove every id: Text, side: Side {
    if is_sound(state) {
      sightings.has_fingerprint_found(state, id, side, visit)
        == (state.visits.row(id) is some(other)
          and other.withdrawn is none
          and validity.has_settings_found(state, id, side, found.visit))
    }
  } by {
    if is_sound(state) { validity.fingerprints_tell(state, id, side, found.visit) }
  }

  // The first choice was in its place, unless it's a stray whose mark couldn't be saved.
  latest = sightings.same_settings(state, visit, :nearest)
  work += latest.size * work_per_visit
  first_choice = causes.classify(found, latest)
  blamed = first_choice.matches else return first_choice
  if not was_out_of_place(state, blamed, model, edit work) { return first_choice }

  same = sightings.same_settings(state, visit, :all)
  work += same.size * work_per_visit
  var sources = List<Sighting>()
  for done, seen in same {
    invariant every source in sources {
      same.has(source)
        and if is_sound(state) {
          source.side is :after or not has_stray_change(state, source.visit)
        }
    }

    invariant every other in same[..done] {
      if is_sound(state) and is_source(state, other.visit, other.side, found) { sources.has(other) }
    }

    if not was_out_of_place(state, seen, model, edit work) { sources.push(seen) }
  }

  prove every id: Text, side: Side {
    if is_sound(state) and is_source(state, id, side, found) {
      any source in sources { sightings.shows(state, source, id, side) }
    }
  }

  causes.classify(found, sources)
}

// Compares what this visit found with what the one before it left. Each part of the filter is tried
// as soon as it can be, to save the rest of the work.
fn finding_at(state: State, id: Str, visit: Visit, filter: Filter, edit work: Int) -> Finding? {
  proved require state.visits.row(id) == some(visit) and visit.withdrawn is none

  // There's a finding whenever a byte that isn't ignored has changed and the filter lets it
  // through, and it's right.
  claim if is_sound(state) { (result is not none) == is_wanted(state, id, filter) }
  claim if is_sound(state) and result is some(finding) {
    finding.found.visit == id and is_right(state, finding)
  }

  claim work >= old work

  if filter.is_too_early(visit.happened_at) or filter.is_too_late(visit.happened_at) { return none }

  (earlier_id, earlier) = try chain.previous(state, visit)
  model = history.model_of(state, visit.before)
  work += model.ignored.size * work_per_region

  // Equal fingerprints mean that the bytes agree.
  proof if is_sound(state) { validity.fingerprints_tell(state, earlier_id, :after, id) }
  if is_known_to_match(earlier.after, visit.before, model) { return none }

  closure = closure_of(state, earlier_id, id, model, edit work)
  status: Status = if closure is none { :open } else { :closed }
  if not filter.allows_status(status) { return none }

  left = history.content(state, earlier_id, :after)
  found = history.content(state, id, :before)
  ranges = compare.differences(left, found, model.ignored)
  work += left.size + found.size + ranges.size * work_per_range
  if ranges.is_empty() { return none }

  seen = Sighting.of(id, visit, :before)
  Explanation { cause, matches } = explain(state, seen, visit, model, edit work)
  if not filter.allows_cause(cause) { return none }

  Finding {
    key: key_of(earlier_id, id, ranges),
    status,
    closure: closure.map(entry => EntryView.of(entry)),
    cause,
    left: Sighting.of(earlier_id, earlier, :after),
    found: seen,
    matches,
    ranges,
  }
}

// Returns the visit that's listed after `last`, going back in time, at one intersection or at all.
fn next_visit(state: State, intersection: Str?, last: Visit?) -> (Text, Visit)? {
  claim if result is some((id, visit)) {
    state.visits.row(id) == some(visit) and is_listed_after(visit, intersection, last)
  }

  // None is skipped.
  claim every other_id: Text {
    if state.visits.row(other_id) is some(other) and is_listed_after(other, intersection, last) {
      result is some((_, visit)) and not is_listed_after(visit, intersection, other)
    }
  }

  code = intersection else return chain.last_in_city(
    state,
    last.map(visit => (visit.happened_at, visit.intersection)),
  )

  // A cursor may be from another intersection, and then only its time counts.
  visit = last else return chain.last_at(state, code)
  chain.previous(state, Visit { ..visit, intersection: code })
}

// A cursor is the id of the last visit that the page before looked at.
fn page(
  state: State,
  intersection: Str?,
  wanted: Wanted,
  max_work: Int,
  filter: Filter = Filter {},
) -> Page<Finding> {
  require max_work > 0
  spec start = if wanted.from.is_empty() { none } else { state.visits.row(wanted.from) }

  // Only a cursor that names no visit is refused.
  claim succeeds == (wanted.from.is_empty() or state.visits.has(wanted.from))

  // It has the findings from one cursor to the next, or to the end of the list.
  claim if succeeds and is_sound(state) {
    if result.next is some(next) {
      state.visits.row(next) is some(end)
        and lists_between(state, result.items, intersection, filter, start, end)
    } else {
      lists_between(state, result.items, intersection, filter, start, none)
    }
  }

  // The cursor moves on, so the list has an end.
  claim if succeeds and result.next is some(next) {
    state.visits.row(next) is some(end) and is_listed_after(end, intersection, start)
  }

  claim if succeeds { result.items.size <= wanted.limit }

  var last: (Text, Visit)? = none
  if not wanted.from.is_empty() {
    last = (wanted.from, error.check_field("from", state.visits.get(wanted.from), "isn't a cursor"))
  }

  var items = List<Finding>(), work = 0
  while next_visit(state, intersection, last?.1) is some((id, visit)) {
    invariant items.size <= wanted.limit
    invariant if last is some((last_id, end)) { state.visits.row(last_id) == some(end) }
    invariant if work == 0 {
      items.is_empty() and last?.1 == start
    } else {
      last is some((_, end)) and is_listed_after(end, intersection, start)
    }

    invariant work >= 0
    invariant if is_sound(state) and work > 0 {
      lists_between(state, items, intersection, filter, start, last?.1)
    }

    if filter.is_too_early(visit.happened_at) { break }  // So are all the rest.
    if items.size == wanted.limit or work >= max_work { return Page { items, next: last?.0 } }

    work += work_per_visit
    if finding_at(state, id, visit, filter, edit work) is some(finding) { items.push(finding) }
    last = (id, visit)
  }

  Page { items, next: none }
}

fn list_all(_: Technician, request: Request, wanted: Wanted, filter: Filter) -> Page<Finding> {
  claim if succeeds {
    any page(_, place, asked, _, used) returned listed {
      place is none and asked == wanted and used == filter and result == listed
    }
  }

  filters.check_names(request)
  database.read(request, state => page(state, none, wanted, work_per_page, filter))
}

fn list_at(
  _: Technician,
  request: Request,
  intersection: Str,
  wanted: Wanted,
  filter: Filter,
) -> Page<Finding> {
  claim if succeeds {
    any page(_, place, asked, _, used) returned listed {
      place == some(intersection) and asked == wanted and used == filter and result == listed
    }
  }

  filters.check_names(request)
  database.read(request, state => {
    history.check_intersection(state, intersection)
    page(state, intersection, wanted, work_per_page, filter)
  })
}
