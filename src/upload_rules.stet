// What an upload means, in terms of the visits that are saved, for the claims in uploads.stet.
part of uploads

spec fn describes_upload(file: SettingsFile, new: NewFile) -> Bool {
  file.model == new.model and validity.describes(file, new.content)
}

spec fn is_as_sent_but_for_time(visit: Visit, intersection: Text, new: NewVisit) -> Bool {
  visit.intersection == intersection
    and visit.note == new.note
    and describes_upload(visit.before, new.before)
    and describes_upload(visit.after, new.after)
}

// Says that whoever is `uploading` sent this visit with `now`, no more than an hour ago.
spec fn was_just_sent(visit: Visit, uploading: Author) -> Bool {
  not visit.has_typed_time
    and visit.happened_at == visit.uploaded.at
    and visit.uploaded.id == uploading.id
    and uploading.at - visit.uploaded.at <= 1h
}

// Says that the upload means the time `at`. A `now` means each time that the clock has just given
// to such an upload of its sender's.
spec fn is_time_meant(
  state: State,
  intersection: Text,
  new: NewVisit,
  by: Author,
  at: Moment,
) -> Bool {
  if new.happened_at is some(typed) { return at == typed }

  any id: Text {
    state.visits.row(id) is some(first)
      and is_as_sent_but_for_time(first, intersection, new)
      and was_just_sent(first, by)
      and first.happened_at == at
  }
}

spec fn is_record_of(
  state: State,
  visit: Visit,
  intersection: Text,
  new: NewVisit,
  by: Author,
) -> Bool {
  visit.withdrawn is none
    and is_as_sent_but_for_time(visit, intersection, new)
    and is_time_meant(state, intersection, new, by, visit.happened_at)
}

// Says that the upload is of a visit that's already recorded, and isn't withdrawn.
spec fn repeats_a_visit(state: State, intersection: Text, new: NewVisit, by: Author) -> Bool {
  any id: Text {
    state.visits.row(id) is some(other) and is_record_of(state, other, intersection, new, by)
  }
}

spec fn is_taken(state: State, intersection: Text, at: Moment) -> Bool {
  any id: Text {
    state.visits.row(id) is some(other)
      and chain.is_there(other, intersection)
      and other.happened_at == at
  }
}

// Says that the visits that are there leave no room for the upload to be a new one.
spec fn clashes(state: State, intersection: Text, new: NewVisit, by: Author, role: Role) -> Bool {
  at = new.happened_at else by.at

  // However a visit was first sent, sending it again with `now` never records another.
  is_known_but_for_time = any id: Text {
    state.visits.row(id) is some(other) and is_as_sent_but_for_time(other, intersection, new)
  }

  // Nor is a `now` recorded while the clock is behind a visit there.
  is_behind = any id: Text {
    state.visits.row(id) is some(other) and chain.is_ahead_of(other, intersection, by.at)
  }

  // A withdrawn visit comes back only if an engineer asks for that.
  was_withdrawn = any id: Text {
    state.visits.row(id) is some(other)
      and other.withdrawn is not none
      and is_as_sent_but_for_time(other, intersection, new)
      and other.happened_at == at
  }

  (new.happened_at is none and (is_known_but_for_time or is_behind))
    or is_taken(state, intersection, at)
    or (was_withdrawn and (role is :technician or not new.restores))
}

// Says that a visit has just what was sent, down to its bytes, and says who sent it and how. It has
// the time that was typed, or else the upload's own. Nothing in it is approved, whoever sent it.
spec fn is_saved_as_sent(state: State, id: Text, new: NewVisit, by: Author) -> Bool {
  state.visits.row(id) is some(saved)
    and saved.happened_at == (new.happened_at else by.at)
    and saved.has_typed_time == (new.happened_at is not none)
    and saved.uploaded == by
    and saved.before.approval is none
    and saved.after.approval is none
    and validity.content_of(state, id, :before) == some(new.before.content)
    and validity.content_of(state, id, :after) == some(new.after.content)
}

spec fn is_resent(state: State, recorded: Visit, visit: Visit) -> Bool {
  recorded.withdrawn is none and recorded.is_same_but_for_time(visit) and any id: Text {
    state.visits.row(id) is some(first)
      and first.is_same_but_for_time(visit)
      and was_just_sent(first, visit.uploaded)
      and first.happened_at == recorded.happened_at
  }
}
