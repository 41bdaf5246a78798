// Each visit's entries, which record that engineers closed its finding or reopened it.
import error
import json { Json }
import ./compare
import ./finding_keys { key_of }
import ./history
import ./state { Author, Closing, Coverage, Decision, Entry, State, Verdict }

pub type Action = closed | reopened

pub data EntryView { action: Action, key: Text?, verdict: Verdict?, note: Text?, by: Author }
pub EntryView is Json { writes_null = true }

pub fn EntryView.of(entry: Entry) -> EntryView {
  Decision { key, verdict, note } = entry.closing?.decision
    else return EntryView { action: :reopened, key: none, verdict: none, note: none, by: entry.by }

  EntryView { action: :closed, key, verdict, note, by: entry.by }
}

pub spec fn is_latest(state: State, id: Text, number: Int) -> Bool {
  state.entries.row((id, number)) is not none and every other: Int {
    if state.entries.row((id, other)) is not none { other <= number }
  }
}

// Returns the number, if any, of the visit's latest entry.
fn last_number(state: State, id: Text) -> Int? {
  state.entries.all().under(id).reversed().limit(1).keys().first()?.1
}

// Returns the visit's latest entry, and its number.
pub fn latest(state: State, id: Str) -> (Int, Entry)? {
  number = try last_number(state, id)
  (number, state.entries.get((id, number)) else panic("a walk has only saved rows"))
}

// Returns the new entry's number.
fn add(edit state: State, id: Str, entry: Entry) -> Int {
  number = if last_number(state, id) is some(last) { last + 1 } else { 1 }
  state.entries.insert((id, number), entry)
  number
}

// Returns the entry that closes the visit's finding.
pub fn close(edit state: State, id: Str, decision: Decision, by: Author) -> Entry {
  visit = history.visit(state, id)
  no_finding = error.conflict("the visit has no finding", code: "no_finding")
  if visit.withdrawn is not none { fail no_finding }

  (left, _) = history.previous(state, visit) else fail no_finding
  model = history.model_of(state, visit.before)
  ranges = compare.differences(
    history.content(state, left, :after),
    history.content(state, id, :before),
    model.ignored,
  )

  if ranges.is_empty() { fail no_finding }
  if decision.key != key_of(left, id, ranges) {
    fail error.conflict("that isn't the finding's present key", code: "changed")
  }

  if latest(state, id) is some((_, last)) and last.closing?.decision == some(decision) {
    return last
  }

  entry = Entry { closing: Closing { decision, left, ignored: Frozen.of(model.ignored) }, by }
  number = add(edit state, id, entry)
  state.coverage.put((id, number), Coverage { version: model.version, is_whole: true })
  entry
}

// Returns the visit's latest entry, which is a reopening, or none if it was never closed.
pub fn reopen(edit state: State, id: Str, by: Author) -> Entry? {
  _ = history.visit(state, id)
  (_, last) = try latest(state, id)
  if last.closing is none { return last }

  entry = Entry { closing: none, by }
  _ = add(edit state, id, entry)
  entry
}
