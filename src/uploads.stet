// Decides on an upload and records its visit, or withdraws one that was a mistake.
part upload_rules

import codec
import error
import sha256
import ./caches
import ./chain
import ./history
import ./roles { Role }
import ./state { Author, Code, Note, SettingsFile, Side, State, Visit }
import ./strays
import ./validity

// How far a technician's laptop may be ahead of the server's clock.
const clock_slack = 5m

// How long an upload that says `now` can be sent again. Any later, it may be a new visit.
const resend_window = 1h

pub data NewFile { model: Code, content: List<u8> }

// `happened_at` is none if the upload says `now`, and `restores` is its `restore=yes`.
pub data NewVisit {
  happened_at: Moment?,
  note: Note,
  before: NewFile,
  after: NewFile,
  restores: Bool = false,
}

// Returns the visit's id. If this very visit is already recorded, that's the id that it has.
// `role` is the sender's.
pub fn record(
  edit state: State,
  new_id: Str,
  intersection: Str,
  new: NewVisit,
  uploaded: Author,
  role: Role,
) -> Text {
  spec at = new.happened_at else uploaded.at
  spec is_repeat = repeats_a_visit(old state, intersection, new, uploaded)
  spec has_clash = clashes(old state, intersection, new, uploaded, role)

  // It's refused if a technician asks to restore it, even where that would make no difference. Nor
  // can a typo start a new history, or date a visit after all the repairs that are still to come.
  spec is_allowed = not (new.restores and role is :technician)
    and (old state.intersections).has(intersection)
    and at <= uploaded.at + 5m
  claim if succeeds { is_allowed }

  // Otherwise it's accepted if its models are defined, and it's a repeat or clashes with nothing.
  claim if is_allowed
      and (old state.models).has(new.before.model)
      and (old state.models).has(new.after.model)
      and (is_repeat or not has_clash) {
    succeeds
  }

  // A refusal, a repeat or a clash adds no visit, and changes none.
  claim if fails or is_repeat { identical(state.visits, old state.visits) }
  claim if has_clash { identical(state.visits, old state.visits) }

  // A new visit has its time to itself, and no other visit changes, but for its mark.
  claim if succeeds and not is_repeat {
    result == new_id
      and is_saved_as_sent(state, new_id, new, uploaded)
      and not is_taken(old state, intersection, at)
      and every id: Text { id == new_id or strays.is_only_marked(old state, state, id) }
  }

  claim if validity.is_valid(old state) { validity.is_valid(state) }

  // The visit that's acknowledged says what was sent, so sending that again is a repeat.
  claim if succeeds {
    state.visits.row(result) is some(saved)
      and is_record_of(state, saved, intersection, new, uploaded)
  }

  // Whoever is told that their `now` is saved can rely on its date. The clock gave that to an
  // upload of their own, no more than an hour ago.
  claim if succeeds and new.happened_at is none {
    any id: Text {
      state.visits.row(id) is some(first)
        and is_as_sent_but_for_time(first, intersection, new)
        and first.uploaded.id == uploaded.id
        and uploaded.at - first.uploaded.at <= 1h
        and state.visits.row(result)?.happened_at == some(first.uploaded.at)
    }
  }

  // Whatever the clock reads, a new `now` comes after each visit there that was already over when
  // it was uploaded.
  claim every id: Text {
    if succeeds
        and new.happened_at is none
        and not is_repeat
        and (old state.visits).row(id) is some(other)
        and chain.is_there(other, intersection)
        and other.happened_at <= other.uploaded.at {
      state.visits.row(result) is some(saved) and chain.leads_to(other, saved)
    }
  }

  visit = match decide(state, intersection, new, uploaded, role) {
    :repeat_of(id) => return id
    :new(unsaved) => unsaved
  }

  state.visits.insert(new_id, visit)
  state.contents.insert((new_id, Side.before.name), new.before.content)
  state.contents.insert((new_id, Side.after.name), new.after.content)
  prove if validity.is_valid(old state) { validity.is_valid_but_for_marks(state) }
  proof if validity.is_valid(old state) {
    strays.only_next_is_upset(old state, state, new_id, visit)
  }

  caches.update_for_chain(edit state, new_id, visit)
  new_id
}

type Outcome = repeat_of(Text) | new(Visit)

// Makes every check on an upload, in the order that NOTES.md gives, and saves nothing.
fn decide(state: State, intersection: Str, new: NewVisit, uploaded: Author, role: Role) -> Outcome {
  if new.restores and role is :technician {
    fail error.forbidden("only an engineer may restore a visit")
  }

  history.check_intersection(state, intersection)
  happened_at = new.happened_at else uploaded.at
  if happened_at > uploaded.at + clock_slack {
    fail error.bad_request("the visit is dated in the future", code: "in_future")
  }

  // `describe` refuses a model that isn't defined.
  visit = Visit {
    intersection,
    happened_at,
    uploaded,
    note: new.note,
    before: describe(state, new.before),
    after: describe(state, new.after),
    has_typed_time: new.happened_at is not none,
  }

  if new.happened_at is none {
    if find_resent(state, visit) is some(id) { return :repeat_of(id) }
    if chain.is_clock_behind(state, intersection, uploaded.at) {
      fail error.conflict("the server's clock is behind a visit there", code: "clock_behind")
    }
  }

  if state.visits.find(it => it.chain, (intersection, happened_at)) is some((id, recorded)) {
    if recorded.has_same_facts(visit) { return :repeat_of(id) }

    // Nothing could say which of the two came first.
    fail error.conflict("another visit there has the same time", code: "same_time")
  }

  if not new.restores and state.has_withdrawn(visit) { fail withdrawn_error() }

  :new(visit)
}

fn describe(state: State, file: NewFile) -> SettingsFile {
  model = state.models.get(file.model)
    else fail error.bad_request("no engineer has defined that model", code: "unknown_model")

  SettingsFile {
    model: file.model,
    size: file.content.size,
    sha256: codec.hex(sha256.sha256(file.content)),
    fingerprint: model.fingerprint(file.content),
  }
}

fn withdrawn_error() -> error.Error {
  error.conflict("an engineer withdrew that visit", code: "withdrawn")
}

// Returns the id of the visit that this `now` is a resend of, or none if its files are new there.
// Otherwise it fails, since a controller that resets twice gives two visits the same files.
fn find_resent(state: State, visit: Visit) -> Text? {
  claim if succeeds and result is some(id) {
    state.visits.row(id) is some(recorded) and is_resent(state, recorded, visit)
  }

  claim every id: Text {
    if state.visits.row(id) is some(recorded) and is_resent(state, recorded, visit) { succeeds }
  }

  claim (succeeds and result is none) == not any id: Text {
    state.visits.row(id) is some(other) and other.is_same_but_for_time(visit)
  }

  same = all_same_but_for_time(state, visit)
  latest = try same.max_by(other => other.happened_at)
  just_sent = same.filter(other => {
    other.said_now()
      and other.uploaded.id == visit.uploaded.id
      and visit.uploaded.at - other.uploaded.at <= resend_window
  })

  if just_sent.is_empty() {
    at = latest.happened_at
    fail error.conflict(
      "the visit there at {at} has the same files, so if this is a new one, type its time",
      code: "same_files",
    )
  }

  // If it was withdrawn and brought back, another visit has its place.
  for done, first in just_sent {
    invariant every id: Text {
      if state.visits.row(id) is some(other) and is_resent(state, other, visit) {
        every tried in just_sent[..done] { tried.happened_at != other.happened_at }
      }
    }

    place = (visit.intersection, first.happened_at)
    (id, recorded) = state.visits.find(it => it.chain, place) else continue
    if recorded.is_same_but_for_time(visit) { return id }
  }

  fail withdrawn_error()
}

// Returns the visits that are the same as this one but for their times, even withdrawn ones.
fn all_same_but_for_time(state: State, visit: Visit) -> List<Visit> {
  claim every other in result {
    other.is_same_but_for_time(visit) and any id: Text { state.visits.row(id) == some(other) }
  }

  claim every id: Text {
    if state.visits.row(id) is some(other) and other.is_same_but_for_time(visit) {
      result.has(other)
    }
  }

  state.visits
    .all_with_key(it => it.resend, visit.resend_key())
    .values()
    .filter(other => other.is_same_but_for_time(visit))
}

// A visit that's withdrawn twice keeps its first author.
pub fn withdraw(edit state: State, id: Str, author: Author) {
  claim if validity.is_valid(old state) { validity.is_valid(state) }

  var row = history.visit(state, id)
  if row.withdrawn is none { row.withdrawn = author }
  state.visits.put(id, row)
  prove if validity.is_valid(old state) { validity.is_valid_but_for_marks(state) }
  proof if validity.is_valid(old state) { strays.only_next_is_upset(old state, state, id, row) }
  caches.update_for_chain(edit state, id, row)
}
