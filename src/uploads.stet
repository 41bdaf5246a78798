// Decides on an upload and records its visit, or withdraws one that was a mistake.
import codec
import error
import sha256
import ./chain
import ./history
import ./roles { Role }
import ./state { Author, Code, Note, SettingsFile, Side, State, Visit }
import ./strays
import ./swaps
import ./validity

// How far a technician's laptop may be ahead of the server's clock.
const clock_slack = 5m

// How long an upload that says `now` can be sent again. Any later, it may be a new visit.
const resend_window = 1h

pub data NewFile { model: Code, content: List<u8> }

// `happened_at` is none if the upload says `now`, and `restores` is its `restore=yes`.
pub data NewVisit {
  happened_at: Moment?,
  note: Note,
  before: NewFile,
  after: NewFile,
  restores: Bool = false,
}

spec fn describes_upload(file: SettingsFile, new: NewFile) -> Bool {
  file.model == new.model and validity.describes(file, new.content)
}

// Leaves out the time.
spec fn has_facts_of(visit: Visit, intersection: Text, new: NewVisit) -> Bool {
  visit.intersection == intersection
    and visit.note == new.note
    and describes_upload(visit.before, new.before)
    and describes_upload(visit.after, new.after)
}

// Says that whoever is `uploading` sent this visit with `now`, no more than an hour ago.
spec fn was_just_sent(visit: Visit, uploading: Author) -> Bool {
  not visit.has_typed_time
    and visit.happened_at == visit.uploaded.at
    and visit.uploaded.id == uploading.id
    and uploading.at - visit.uploaded.at <= 1h
}

// A `now` stands for each time that the clock has just given to such an upload of its sender's.
spec fn stands_for(
  state: State,
  intersection: Text,
  new: NewVisit,
  by: Author,
  at: Moment,
) -> Bool {
  if new.happened_at is some(typed) { return at == typed }

  any id: Text {
    state.visits.row(id) is some(first)
      and has_facts_of(first, intersection, new)
      and was_just_sent(first, by)
      and first.happened_at == at
  }
}

spec fn is_record_of(
  state: State,
  visit: Visit,
  intersection: Text,
  new: NewVisit,
  by: Author,
) -> Bool {
  visit.withdrawn is none
    and has_facts_of(visit, intersection, new)
    and stands_for(state, intersection, new, by, visit.happened_at)
}

spec fn is_at(visit: Visit, intersection: Text, at: Moment) -> Bool {
  visit.withdrawn is none and visit.intersection == intersection and visit.happened_at == at
}

// Returns the visit's id. If this very visit is already recorded, that's the id that it has.
// `role` is the sender's.
pub fn record(
  edit state: State,
  new_id: Str,
  intersection: Str,
  new: NewVisit,
  uploaded: Author,
  role: Role,
) -> Text {
  spec at = new.happened_at else uploaded.at
  spec is_taken = any id: Text {
    (old state.visits).row(id) is some(other) and is_at(other, intersection, at)
  }

  spec is_repeat = any id: Text {
    (old state.visits).row(id) is some(other)
      and is_record_of(old state, other, intersection, new, uploaded)
  }

  spec has_same_files = any id: Text {
    (old state.visits).row(id) is some(other) and has_facts_of(other, intersection, new)
  }

  spec was_withdrawn = any id: Text {
    (old state.visits).row(id) is some(other)
      and other.withdrawn is not none
      and has_facts_of(other, intersection, new)
      and other.happened_at == at
  }

  // The visit that's acknowledged says what was sent, so sending that again is a repeat.
  claim if succeeds {
    state.visits.row(result) is some(saved)
      and is_record_of(state, saved, intersection, new, uploaded)
  }

  // A new one has the very bytes that were sent, and no other visit changes, but for its mark.
  claim if succeeds and not is_repeat {
    result == new_id
      and (every id: Text { id == new_id or strays.is_only_marked(old state, state, id) })
      and validity.content_of(state, new_id, :before) == some(new.before.content)
      and validity.content_of(state, new_id, :after) == some(new.after.content)
  }

  // It has the time that was typed, or else the upload's own, and no other visit there had that.
  claim if succeeds and not is_repeat {
    state.visits.row(new_id)?.happened_at == some(at) and not is_taken
  }

  // It says who sent it and how, and nothing in it is approved, even if they're an engineer.
  claim if succeeds and not is_repeat {
    state.visits.row(new_id) is some(saved)
      and saved.uploaded == uploaded
      and saved.has_typed_time == (new.happened_at is not none)
      and saved.before.approval is none
      and saved.after.approval is none
  }

  // Sending it again adds no visit and changes none, and nor does a refusal.
  claim if is_repeat or is_taken or fails { identical(state.visits, old state.visits) }

  // Whoever is told that their `now` is saved can rely on its date. The clock gave that to an
  // upload of their own, no more than an hour ago.
  claim if succeeds and new.happened_at is none {
    any id: Text {
      state.visits.row(id) is some(first)
        and has_facts_of(first, intersection, new)
        and first.uploaded.id == uploaded.id
        and uploaded.at - first.uploaded.at <= 1h
        and state.visits.row(result)?.happened_at == some(first.uploaded.at)
    }
  }

  // However a visit was first sent, sending it again with `now` never records another.
  claim if new.happened_at is none and has_same_files { identical(state.visits, old state.visits) }

  // Nor is a `now` recorded while the clock is behind a visit there.
  spec is_behind = any id: Text {
    (old state.visits).row(id) is some(other)
      and chain.is_ahead_of(other, intersection, uploaded.at)
  }

  claim if new.happened_at is none and is_behind { identical(state.visits, old state.visits) }

  // Whatever the clock reads, a new `now` comes after each visit there that was already over when
  // it was uploaded.
  claim every id: Text {
    if succeeds
        and new.happened_at is none
        and not is_repeat
        and (old state.visits).row(id) is some(other)
        and chain.is_there(other, intersection)
        and other.happened_at <= other.uploaded.at {
      state.visits.row(result) is some(saved) and chain.leads_to(other, saved)
    }
  }

  // A withdrawn visit comes back only if an engineer asks for that.
  spec stays_withdrawn = was_withdrawn and (role is :technician or not new.restores)
  claim if stays_withdrawn { identical(state.visits, old state.visits) }

  // Nor may anyone else ask, even where it would make no difference.
  spec is_forbidden = new.restores and role is :technician
  claim if is_forbidden { fails }

  // Otherwise it's accepted if its names are registered and its time is possible, unless another
  // has that time.
  claim if (old state.intersections).has(intersection)
      and (old state.models).has(new.before.model)
      and (old state.models).has(new.after.model)
      and at <= uploaded.at + 5m
      and not is_forbidden
      and (is_repeat
        or not (is_taken
          or stays_withdrawn
          or (new.happened_at is none and (has_same_files or is_behind)))) {
    succeeds
  }

  // A typo can't start a new history, or date a visit after all the repairs that are still to come.
  claim if succeeds {
    (old state.intersections).has(intersection) and at <= uploaded.at + 5m
  }

  claim if validity.is_valid(old state) { validity.is_valid(state) }

  if new.restores and role is :technician {
    fail error.forbidden("only an engineer may restore a visit")
  }

  history.check_intersection(state, intersection)
  happened_at = new.happened_at else uploaded.at
  if happened_at > uploaded.at + clock_slack {
    fail error.bad_request("the visit is dated in the future", code: "in_future")
  }

  visit = Visit {
    intersection,
    happened_at,
    uploaded,
    note: new.note,
    before: describe(state, new.before),
    after: describe(state, new.after),
    has_typed_time: new.happened_at is not none,
  }

  if new.happened_at is none {
    if find_resent(state, visit) is some(id) { return id }
    if chain.is_clock_behind(state, intersection, uploaded.at) {
      fail error.conflict("the server's clock is behind a visit there", code: "clock_behind")
    }
  }

  if state.visits.find(it => it.chain, (intersection, happened_at)) is some((id, recorded)) {
    if recorded.has_same_facts(visit) { return id }

    // Nothing could say which of the two came first.
    fail error.conflict("another visit there has the same time", code: "same_time")
  }

  if not new.restores and state.has_withdrawn(visit) { fail withdrawn_error() }

  state.visits.insert(new_id, visit)
  state.contents.insert((new_id, Side.before.name), new.before.content)
  state.contents.insert((new_id, Side.after.name), new.after.content)
  prove if validity.is_valid(old state) { validity.is_valid_but_for_marks(state) }
  _ = swaps.save_before(edit state, visit)
  swaps.save_after(edit state, visit)
  proof if validity.is_valid(old state) {
    strays.only_next_is_upset(old state, state, new_id, visit)
  }

  strays.update_after(edit state, visit)
  strays.update(edit state, new_id)
  new_id
}

fn withdrawn_error() -> error.Error {
  error.conflict("an engineer withdrew that visit", code: "withdrawn")
}

spec fn is_resent(state: State, recorded: Visit, visit: Visit) -> Bool {
  recorded.withdrawn is none and recorded.is_same_but_for_time(visit) and any id: Text {
    state.visits.row(id) is some(first)
      and first.is_same_but_for_time(visit)
      and was_just_sent(first, visit.uploaded)
      and first.happened_at == recorded.happened_at
  }
}

// Returns the id of the visit that this `now` is a resend of, or none if its files are new there.
// Otherwise it fails, since a controller that resets twice gives two visits the same files.
fn find_resent(state: State, visit: Visit) -> Text? {
  claim if succeeds and result is some(id) {
    state.visits.row(id) is some(recorded) and is_resent(state, recorded, visit)
  }

  claim every id: Text {
    if state.visits.row(id) is some(recorded) and is_resent(state, recorded, visit) { succeeds }
  }

  claim (succeeds and result is none) == not any id: Text {
    state.visits.row(id) is some(other) and other.is_same_but_for_time(visit)
  }

  same = with_same_files(state, visit)
  latest = try same.max_by(other => other.happened_at)
  just_sent = same.filter(other => {
    other.said_now()
      and other.uploaded.id == visit.uploaded.id
      and visit.uploaded.at - other.uploaded.at <= resend_window
  })

  if just_sent.is_empty() {
    at = latest.happened_at
    fail error.conflict(
      "the visit there at {at} has the same files, so if this is a new one, type its time",
      code: "same_files",
    )
  }

  // If it was withdrawn and brought back, another visit has its place.
  for done, first in just_sent {
    invariant every id: Text {
      if state.visits.row(id) is some(other) and is_resent(state, other, visit) {
        every tried in just_sent[..done] { tried.happened_at != other.happened_at }
      }
    }

    place = (visit.intersection, first.happened_at)
    (id, recorded) = state.visits.find(it => it.chain, place) else continue
    if recorded.is_same_but_for_time(visit) { return id }
  }

  fail withdrawn_error()
}

// Returns the visits that are the same as this one but for their times, even withdrawn ones.
fn with_same_files(state: State, visit: Visit) -> List<Visit> {
  claim every other in result {
    other.is_same_but_for_time(visit) and any id: Text { state.visits.row(id) == some(other) }
  }

  claim every id: Text {
    if state.visits.row(id) is some(other) and other.is_same_but_for_time(visit) {
      result.has(other)
    }
  }

  state.visits
    .all_with_key(it => it.resend, visit.resend_key())
    .values()
    .filter(other => other.is_same_but_for_time(visit))
}

// A visit that's withdrawn twice keeps its first author.
pub fn withdraw(edit state: State, id: Str, author: Author) {
  claim if validity.is_valid(old state) { validity.is_valid(state) }

  var row = history.visit(state, id)
  if row.withdrawn is none { row.withdrawn = author }
  state.visits.put(id, row)
  prove if validity.is_valid(old state) { validity.is_valid_but_for_marks(state) }
  swaps.save_after(edit state, row)
  proof if validity.is_valid(old state) { strays.only_next_is_upset(old state, state, id, row) }
  strays.update_after(edit state, row)
}

fn describe(state: State, file: NewFile) -> SettingsFile {
  model = state.models.get(file.model)
    else fail error.bad_request("no engineer has defined that model", code: "unknown_model")

  SettingsFile {
    model: file.model,
    size: file.content.size,
    sha256: codec.hex(sha256.sha256(file.content)),
    fingerprint: model.fingerprint(file.content),
  }
}
