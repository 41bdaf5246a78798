// Each visit's entries, which record that engineers closed its finding or reopened it.
import error
import json { Json }
import ./caches
import ./chain
import ./compare
import ./costs { work_per_region, work_per_visit }
import ./coverage
import ./finding_keys { key_of }
import ./findings
import ./history
import ./state { Author, Closing, Decision, Entry, Model, State, Verdict }
import ./strays
import ./validity { content_of }

pub type Action = closed | reopened

pub data EntryView { action: Action, key: Text?, verdict: Verdict?, note: Text?, by: Author }
pub EntryView is Json { writes_null = true }

pub fn EntryView.of(entry: Entry) -> EntryView {
  Decision { key, verdict, note } = entry.closing?.decision
    else return EntryView { action: :reopened, key: none, verdict: none, note: none, by: entry.by }

  EntryView { action: :closed, key, verdict, note, by: entry.by }
}

pub spec fn is_latest(state: State, id: Text, number: Int) -> Bool {
  state.entries.row((id, number)) is not none and every other: Int {
    if state.entries.row((id, other)) is not none { other <= number }
  }
}

// Returns the number, if any, of the visit's latest entry.
fn last_number(state: State, id: Text) -> Int? {
  claim if result is some(number) { state.entries.row((id, number)) is not none }
  claim every other: Int {
    if state.entries.row((id, other)) is not none { result is some(number) and other <= number }
  }

  keys = state.entries.all().under(id).reversed().limit(1).keys()
  prove every other: Int {
    if state.entries.row((id, other)) is not none { keys.has((id, other)) or keys.size == 1 }
  }

  keys.first()?.1
}

// Returns the visit's latest entry, and its number.
pub fn latest(state: State, id: Str) -> (Int, Entry)? {
  number = try last_number(state, id)
  (number, state.entries.get((id, number)) else panic("a walk has only saved rows"))
}

// Returns the entry that closes any finding between the visits `earlier_id` and `id`.
pub fn closure_of(state: State, earlier_id: Str, id: Str, model: Model, edit work: Int) -> Entry? {
  proved require state.visits.row(id) is some(visit)
    and state.models.row(visit.before.model) == some(model)
  claim if validity.is_valid_but_for_marks(state)
      and findings.comes_just_before(state, earlier_id, id) {
    if result is none {
      every number: Int { not findings.closes(state, id, number) }
    } else {
      any number: Int {
        findings.closes(state, id, number) and state.entries.row((id, number)) == result
      }
    }
  }

  claim work >= old work

  (number, entry) = try latest(state, id)
  work += work_per_visit
  closing = try entry.closing
  if closing.left != earlier_id { return none }

  is_whole = coverage.saved(state, id, number, model) else {
    work += (closing.ignored.size + model.ignored.size) * work_per_region
    coverage.check(state, id, closing, model, edit work)
  }

  if is_whole { entry } else { none }
}

// Says that this is the visit's latest entry.
spec fn ends_with(state: State, id: Text, entry: Entry) -> Bool {
  any number: Int {
    is_latest(state, id, number) and state.entries.row((id, number)) == some(entry)
  }
}

pub spec fn ends_with_closing(state: State, id: Text) -> Bool {
  any number: Int {
    is_latest(state, id, number) and state.entries.row((id, number))?.closing is not none
  }
}

fn add(edit state: State, id: Str, entry: Entry) {
  proved require if entry.closing is some(closing) {
    content_of(state, closing.left, :after) is not none
  }

  claim ends_with(state, id, entry)
  claim if validity.is_valid(old state) { validity.is_valid(state) }

  number = if last_number(state, id) is some(last) { last + 1 } else { 1 }
  state.entries.insert((id, number), entry)
  prove if validity.is_valid(old state) { validity.is_valid_but_for_marks(state) }
  proof strays.strays_stay(old state, state)
  caches.update_for_entry(edit state, id)
}

// Returns the entry that closes the visit's finding.
pub fn close(edit state: State, id: Str, decision: Decision, by: Author) -> Entry {
  spec is_repeat = any number: Int {
    is_latest(old state, id, number)
      and (old state.entries).row((id, number))?.closing?.decision == some(decision)
  }

  // It's accepted just if the visit has a finding, and this is its key.
  claim if succeeds and validity.has_no_ties(old state) {
    findings.has_change(old state, id) and (old state.visits).row(id)?.withdrawn is none
  }

  claim every left_id: Text {
    if findings.comes_just_before(old state, left_id, id)
        and (old state.visits).row(id) is some(finder)
        and finder.withdrawn is none
        and (old state.models).row(finder.before.model) is some(its_model)
        and content_of(old state, left_id, :after) is some(left_file)
        and content_of(old state, id, :before) is some(found_file) {
      changed = compare.differences(left_file, found_file, its_model.ignored)
      succeeds == (not changed.is_empty() and decision.key == key_of(left_id, id, changed))
    }
  }

  claim if succeeds {
    ends_with(state, id, result) and result.closing?.decision == some(decision)
  }

  claim if succeeds and not is_repeat and validity.has_no_ties(old state) {
    result.by == by
      and result.closing is some(closing)
      and findings.was_made_in(old state, id, closing)
  }

  claim if fails or is_repeat { identical(state, old state) }

  // It leaves alone all that ranges and replacements are worked out from.
  claim identical(state, State {
    ..old state,
    entries: state.entries,
    coverage: state.coverage,
    visits: state.visits,
  })

  claim every other: Text { strays.is_only_marked(old state, state, other) }
  claim if validity.is_valid(old state) { validity.is_valid(state) }

  visit = history.visit(state, id)
  no_finding = error.conflict("the visit has no finding", code: "no_finding")
  if visit.withdrawn is not none { fail no_finding }

  (left, _) = chain.previous(state, visit) else fail no_finding
  model = history.model_of(state, visit.before)
  ranges = compare.differences(
    history.content(state, left, :after),
    history.content(state, id, :before),
    model.ignored,
  )

  if ranges.is_empty() { fail no_finding }
  if decision.key != key_of(left, id, ranges) {
    fail error.conflict("that isn't the finding's present key", code: "changed")
  }

  if latest(state, id) is some((_, last)) and last.closing?.decision == some(decision) {
    return last
  }

  entry = Entry { closing: Closing { decision, left, ignored: Frozen.of(model.ignored) }, by }
  add(edit state, id, entry)
  entry
}

// Returns the visit's latest entry, which is a reopening, or none if it was never closed.
pub fn reopen(edit state: State, id: Str, by: Author) -> Entry? {
  claim succeeds == (old state.visits).has(id)
  claim if succeeds and ends_with_closing(old state, id) {
    ends_with(state, id, Entry { closing: none, by })
  } else {
    identical(state, old state)
  }

  claim identical(state, State { ..old state, entries: state.entries, visits: state.visits })
  claim every other: Text { strays.is_only_marked(old state, state, other) }
  claim if validity.is_valid(old state) { validity.is_valid(state) }

  _ = history.visit(state, id)
  (_, last) = try latest(state, id)
  if last.closing is none { return last }

  entry = Entry { closing: none, by }
  add(edit state, id, entry)
  entry
}
