// What's true of the saved data at all times. A new server starts out this way, and `State.rules`
// proves that no route or job can change that, so a claim about a read may suppose it.
//
// None of this runs, since it would read and hash each file again.
import codec
import sha256
import ./compare
import ./findings
import ./state { SettingsFile, Side, State, Visit }

pub spec fn is_valid(state: State) -> Bool {
  is_valid_but_for_marks(state) and every id: Text { has_true_mark(state, id) }
}

// This much is true when a change comes to update its visits' marks.
pub spec fn is_valid_but_for_marks(state: State) -> Bool {
  has_no_ties(state)
    and has_all_files(state)
    and has_closings_files(state)
    and has_true_fingerprints(state)
    and has_true_swaps(state)
    and has_true_coverage(state)
    and has_refreshed_fingerprints(state)
}

pub proof fn new_state_is_valid() { claim is_valid(State {}) }

pub spec fn file_of(visit: Visit, side: Side) -> SettingsFile {
  if side is :before { visit.before } else { visit.after }
}

pub spec fn content_of(state: State, id: Text, side: Side) -> List<u8>? {
  state.contents.row((id, side.name))
}

pub spec fn describes(file: SettingsFile, content: [u8]) -> Bool {
  file.size == content.size and file.sha256 == codec.hex_of(sha256.sha256_of(content))
}

// Two visits to one intersection never have the same time, so they have only one order.
pub spec fn has_no_ties(state: State) -> Bool {
  every id: Text, other_id: Text {
    if state.visits.row(id) is some(visit)
        and state.visits.row(other_id) is some(other)
        and visit.withdrawn is none
        and other.withdrawn is none
        and visit.intersection == other.intersection
        and visit.happened_at == other.happened_at {
      id == other_id
    }
  }
}

// Each visit has both of its files, of the size and hash that it shows.
pub spec fn has_all_files(state: State) -> Bool {
  every id: Text, side: Side {
    if state.visits.row(id) is some(visit) {
      content_of(state, id, side) is some(content) and describes(file_of(visit, side), content)
    }
  }
}

// The file that a closing says was left is still there.
pub spec fn has_closings_files(state: State) -> Bool {
  every id: Text, number: Int {
    if state.entries.row((id, number))?.closing is some(closing) {
      content_of(state, closing.left, :after) is not none
    }
  }
}

// Each file's model is defined. A fingerprint at that model's version is the digest of the file's
// bytes under that model's regions, and no fingerprint is from a version that's still to come.
pub spec fn has_true_fingerprints(state: State) -> Bool {
  every id: Text, side: Side {
    if state.visits.row(id) is some(visit) {
      file = file_of(visit, side)
      state.models.row(file.model) is some(model)
        and content_of(state, id, side) is some(content)
        and (file.fingerprint.version < model.version
          or (file.fingerprint.version == model.version
            and file.fingerprint.digest == compare.digest(content, model.ignored)))
    }
  }
}

// The same goes for an "after" file's fingerprint under another model.
pub spec fn has_true_swaps(state: State) -> Bool {
  every id: Text, code: Text {
    if state.swaps.row((id, code)) is some(fingerprint) {
      state.models.row(code) is some(model)
        and content_of(state, id, :after) is some(content)
        and (fingerprint.version < model.version
          or (fingerprint.version == model.version
            and fingerprint.digest == compare.digest(content, model.ignored)))
    }
  }
}

// And for whether a closing covers the bytes where its two files differ.
pub spec fn has_true_coverage(state: State) -> Bool {
  every id: Text, number: Int {
    if state.coverage.row((id, number)) is some(coverage) {
      state.entries.row((id, number))?.closing is some(closing)
        and state.visits.row(id) is some(visit)
        and state.models.row(visit.before.model) is some(model)
        and content_of(state, closing.left, :after) is some(left)
        and content_of(state, id, :before) is some(found)
        and (coverage.version < model.version
          or (coverage.version == model.version
            and coverage.is_whole == compare.covers(left, found, closing.ignored, model.ignored)))
    }
  }
}

// A visit that's marked at its model's version really has a finding that isn't closed as intended.
pub spec fn has_true_mark(state: State, id: Text) -> Bool {
  if state.visits.row(id) is some(visit)
      and visit.withdrawn is none
      and visit.stray_version is some(version) {
    state.models.row(visit.before.model) is some(model)
      and (version < model.version
        or (version == model.version and findings.has_stray_change(state, id)))
  }
}

// Once a model's `refresh_step` is cleared, only a withdrawn visit has an older fingerprint.
pub spec fn has_refreshed_fingerprints(state: State) -> Bool {
  every id: Text, side: Side {
    if state.visits.row(id) is some(visit)
        and visit.withdrawn is none
        and state.models.row(file_of(visit, side).model) is some(model)
        and model.refresh_step is none {
      file_of(visit, side).fingerprint.version >= model.version
    }
  }
}

// This is supposed, and not proved: SHA-256 tells apart the blanked files of each model.
pub spec fn has_no_collisions(state: State) -> Bool {
  every id: Text, side: Side, other_id: Text, other_side: Side {
    if state.visits.row(id) is some(visit)
        and state.models.row(file_of(visit, side).model) is some(model)
        and content_of(state, id, side) is some(content)
        and content_of(state, other_id, other_side) is some(other) {
      not compare.collide(
        compare.blanked(other, model.ignored),
        compare.blanked(content, model.ignored),
      )
    }
  }
}

pub spec fn is_sound(state: State) -> Bool { is_valid(state) and has_no_collisions(state) }

// Says whether a file has the settings that a visit found, going by their bytes.
pub spec fn has_settings_found(state: State, id: Text, side: Side, found_id: Text) -> Bool {
  state.visits.row(id) is some(visit)
    and state.visits.row(found_id) is some(finder)
    and file_of(visit, side).model == finder.before.model
    and state.models.row(finder.before.model) is some(model)
    and content_of(state, id, side) is some(content)
    and content_of(state, found_id, :before) is some(found)
    and compare.are_alike(content, found, model.ignored)
}

// So fingerprints that are up to date can stand in for the files.
pub proof fn fingerprints_tell(state: State, id: Text, side: Side, found_id: Text) {
  require is_sound(state)
  claim if state.visits.row(id) is some(visit)
      and state.visits.row(found_id) is some(finder)
      and state.models.row(finder.before.model) is some(model)
      and file_of(visit, side).model == finder.before.model
      and file_of(visit, side).fingerprint.version == model.version
      and finder.before.fingerprint.version == model.version {
    (file_of(visit, side).fingerprint.digest == finder.before.fingerprint.digest)
      == has_settings_found(state, id, side, found_id)
  }

  if state.visits.row(found_id) is some(finder)
      and state.models.row(finder.before.model) is some(model)
      and content_of(state, id, side) is some(content)
      and content_of(state, found_id, :before) is some(found) {
    compare.digests_match_if_nothing_differs(content, found, model.ignored)
  }
}
