// The stored data, and the rules that every change to it has to follow.
import error
import json { Json }
import server/saved_state { Tx }
import server/store
import ./compare { Region }
import ./roles { Role }
import ./validity

const code_characters = ascii_set("abcdefghijklmnopqrstuvwxyz0123456789-_")

// What the city calls an intersection or a controller model. Capitals aren't allowed, so that one
// place can't end up with two histories.
pub type Code = Text where 1 <= it.size <= 64 and it.skip(0, code_characters) == it.size

pub fn parse_code(field: Str, text: Str) -> Code {
  error.check_field(field, Code.of(text), "must be 1 to 64 of a-z, 0-9, - and _")
}

pub type Name = Text where 1 <= it.size <= 200

pub data Intersection { name: Name }

// Stands for all of a file but its ignored regions, as they were at this version of its model. It
// finds files with the same settings, without reading any.
pub data Fingerprint { version: Int, digest: [u8; 32] }

// `refresh_step` is set for as long as any file may have an older version's fingerprint. It counts
// the steps that the refresh has taken.
pub data Model { ignored: List<Region>, version: Int = 0, refresh_step: Int? = none }

pub Model is store.Row {
  version = 2
  fn upgrade(take old: ModelV1) -> Model {
    Model { ignored: old.ignored, version: old.version, refresh_step: old.refresh_at.map(_ => 0) }
  }
}

// This is how earlier releases saved a model.
data ModelV1 { ignored: List<Region>, version: Int = 0, refresh_at: Moment? = none }
pub ModelV1 is store.Row

pub fn Model.set_ignored(edit self, regions: [Region]) {
  claim @ignored == regions

  if @ignored == regions { return }

  @ignored = regions
  @version += 1
  @refresh_step = 0
}

pub fn Model.fingerprint(self, content: [u8]) -> Fingerprint {
  Fingerprint { version: @version, digest: compare.digest(content, @ignored) }
}

pub data ModelIndexes { refresh: store.Due }

pub ModelIndexes is store.Indexes<Text, Model> {
  // Each step needs a time of its own. These are long past, so that none waits for the clock.
  fn add_keys(edit self, _code: Text, model: Model) {
    @refresh.add(model.refresh_step.map(step => Moment.epoch() + 1ms * step))
  }
}

// Who did something, and when by the server's clock.
pub data Author is Json { id: Text, name: Text, at: Moment }

pub fn Author.of(tx: Tx) -> Author {
  member = tx.members.get(tx.user_id) else panic("only a member is an author")
  Author { id: member.id, name: member.name, at: tx.now }
}

// Whether a file has the settings that a technician found, or the ones that they left.
pub type Side = before | after
pub Side is Json

// A visit's two files have different models if the controller was replaced with another kind.
pub data SettingsFile {
  model: Text,
  size: Size,
  sha256: Text,
  fingerprint: Fingerprint,
  approval: Author? = none,
}

// Files with the same settings have the same key, once their fingerprints are up to date.
pub fn SettingsFile.settings(self) -> (Text, [u8; 32]) { (@model, @fingerprint.digest) }

pub type Note = Text where it.size <= 4_000

pub data Visit {
  intersection: Text,
  happened_at: Moment,
  uploaded: Author,
  note: Note,
  before: SettingsFile,
  after: SettingsFile,

  // Set if an engineer found that it was uploaded by mistake. It's kept, but counts for nothing.
  withdrawn: Author? = none,

  // Earlier releases didn't save this, so ask `said_now`.
  has_typed_time: Bool = false,

  // Set if `before` is known to be a stray, at this version of its model (src/strays.stet).
  stray_version: Int? = none,
}

pub fn Visit.said_now(self) -> Bool { not @has_typed_time and @happened_at == @uploaded.at }

pub fn Visit.is_marked_stray(self) -> Bool { @stray_version == some(@before.fingerprint.version) }

pub fn Visit.file(self, side: Side) -> edit SettingsFile {
  match side {
    :before => @before
    :after => @after
  }
}

// A visit's facts are all that the technician reported: its place, time, note, models and files.
pub fn Visit.has_same_facts(self, other: Visit) -> Bool {
  @happened_at == other.happened_at and @is_same_but_for_time(other)
}

pub fn Visit.is_same_but_for_time(self, other: Visit) -> Bool {
  @intersection == other.intersection
    and @note == other.note
    and @before.is_same_file(other.before)
    and @after.is_same_file(other.after)
}

fn SettingsFile.is_same_file(self, other: SettingsFile) -> Bool {
  @model == other.model and @size == other.size and @sha256 == other.sha256
}

// Visits that are the same but for their times have the same key.
pub fn Visit.resend_key(self) -> (Text, Text, Text, Text) {
  (@intersection, @before.sha256, @after.sha256, @note)
}

// Whether to look for a file at a visit's own intersection, or at all of them.
pub type Scope = here | city

// A sighting's key begins with this. It's empty for the city, which is one place, so that all four
// indexes of sightings have one type of key, and one function can search any of them.
pub fn Visit.place(self, scope: Scope) -> Text {
  if scope is :here { @intersection } else { "" }
}

// A file's place and settings, and then its time and its intersection.
pub type SightingKey = (Text, Text, [u8; 32], Moment, Text)

pub fn Visit.sighting_key(self, side: Side, scope: Scope) -> SightingKey {
  (model, digest) = @file(side).settings()
  (@place(scope), model, digest, @happened_at, @intersection)
}

// How many rows to take from an index: just the one nearest to a bound, or all that are in range.
pub type Extent = nearest | all

// Only `listed` and `resend` have the withdrawn visits.
pub data VisitIndexes {
  listed: store.Index<(Text, Moment)>,
  chain: store.Index<(Text, Moment)>,  // each intersection's visits, in the order they happened
  timeline: store.Index<(Moment, Text)>,  // the whole city's
  version: store.Index<(Text, Int)>,  // by each file's model, and its fingerprint's version
  approved: store.Index<(Text, Text)>,  // by intersection, and each approved file's model
  resend: store.Index<(Text, Text, Text, Text)>,  // by `resend_key`

  // These have each side's `sighting_key` in each scope, but for the files that are marked as
  // strays. A cause needs the latest sighting both here and in the city, and either side may be
  // that. They could share an index, but the prover follows an index's order only if each row has
  // one key in it.
  left_here: store.Index<SightingKey>,
  left_in_city: store.Index<SightingKey>,
  found_here: store.Index<SightingKey>,
  found_in_city: store.Index<SightingKey>,
}

pub VisitIndexes is store.Indexes<Text, Visit> {
  fn add_keys(edit self, _id: Text, visit: Visit) {
    @listed.add((visit.intersection, visit.happened_at))
    @resend.add(visit.resend_key())
    if visit.withdrawn is not none { return }

    @chain.add_unique((visit.intersection, visit.happened_at))
    @timeline.add((visit.happened_at, visit.intersection))
    @version.add((visit.before.model, visit.before.fingerprint.version))
    @version.add((visit.after.model, visit.after.fingerprint.version))
    @left_here.add(visit.sighting_key(:after, :here))
    @left_in_city.add(visit.sighting_key(:after, :city))
    if not visit.is_marked_stray() {
      @found_here.add(visit.sighting_key(:before, :here))
      @found_in_city.add(visit.sighting_key(:before, :city))
    }

    if visit.before.approval is not none { @approved.add((visit.intersection, visit.before.model)) }
    if visit.after.approval is not none { @approved.add((visit.intersection, visit.after.model)) }
  }
}

pub type Verdict = intended | unintended
pub Verdict is Json

pub type Reason = Note where not it.is_blank(), "can't be blank"

// What an engineer decided about the finding that has this key.
pub data Decision is Json { key: Text, verdict: Verdict, note: Reason }

// `left` is the finding's earlier visit, and `ignored` is its model's regions at the time. Files
// never change, so those two say which bytes were reported, without saving millions of ranges.
pub data Closing { decision: Decision, left: Text, ignored: Frozen<List<Region>> }

// An entry with no closing is a reopening.
pub data Entry { closing: Closing?, by: Author }

// Whether a closing covers all the bytes that differ, at this version of the found file's model.
pub data Coverage { version: Int, is_whole: Bool }

pub type State {
  pub intersections: store.Table<Text, Intersection> = store.Table(),
  pub models: store.Table<Text, Model, store.InMemory, ModelIndexes> = store.Table(),
  pub visits: store.Table<Text, Visit, store.InMemory, VisitIndexes> = store.Table(),

  // The files' bytes, by visit and side. They're saved in the same change as their visit.
  pub contents: store.Table<(Text, Text), List<u8>, store.OnDisk> = store.Table(),

  // Fingerprints of "after" files under another model than their own, by visit and that model.
  pub swaps: store.Table<(Text, Text), Fingerprint> = store.Table(),

  // By the visit that found the change, and a number that rises with each of its entries.
  pub entries: store.Table<(Text, Int), Entry> = store.Table(),

  // By the closing's key in `entries`.
  pub coverage: store.Table<(Text, Int), Coverage> = store.Table(),
}

pub State is store.Tables

// Says whether a visit with these very facts has been withdrawn.
pub fn State.has_withdrawn(self, visit: Visit) -> Bool {
  claim result == any id: Text {
    @visits.row(id) is some(other) and other.withdrawn is not none and other.has_same_facts(visit)
  }

  @visits
    .all_with_key(it => it.listed, (visit.intersection, visit.happened_at))
    .to_list()
    .any(((_, other)) => other.withdrawn is not none and other.has_same_facts(visit))
}

pub const database = saved_state.Database<State>.new()

pub State is saved_state.Stored {
  keeps_members = true

  // Each rule is proved for every route and job, and also guards each change as it's made.
  fn rules(before: State, after: State, edit tx: Tx) {
    // A new table won't compile until it's listed here.
    State { intersections, models, visits, contents, swaps: _, entries, coverage: _ } = after
    is_engineer = tx.role >= Int(Role.engineer)

    intersections_ok = intersections.all_changes(
      before.intersections,
      (_, _, new) => is_engineer and new is not none,
    )
    kept_intersections = tx.keeps_rule(
      "only an engineer saves an intersection, and nobody removes one",
      intersections_ok,
    )
    proved require kept_intersections

    models_ok = models.all_changes(before.models, (_, was, now) => {
      now is some(model) and (is_engineer or was?.ignored == some(model.ignored))
    })

    kept_models =
      tx.keeps_rule("only an engineer says what's ignored, and nobody removes a model", models_ok)
    proved require kept_models

    fingerprints_expire = models.all_changes(before.models, (_, was, now) => {
      (some(earlier), some(model)) = (was, now) else return true
      model.ignored == earlier.ignored
        or (model.version > earlier.version and model.refresh_step is not none)
    })

    kept_expiry = tx.keeps_rule("new regions call for new fingerprints", fingerprints_expire)
    proved require kept_expiry

    visits_fixed = visits.all_changes(before.visits, (_, was, now) => {
      earlier = was else return true
      now is some(visit)
        and visit.has_same_facts(earlier)
        and visit.uploaded == earlier.uploaded
        and visit.has_typed_time == earlier.has_typed_time
    })

    kept_visits = tx.keeps_rule("a visit is never rewritten or removed", visits_fixed)
    proved require kept_visits

    approvals_ok = visits.all_changes(before.visits, (_, was, now) => {
      is_engineer
        or (was?.before.approval == now?.before.approval
          and was?.after.approval == now?.after.approval)
    })

    kept_approvals = tx.keeps_rule("only an engineer gives or revokes an approval", approvals_ok)
    proved require kept_approvals

    withdrawals_ok = visits.all_changes(before.visits, (_, was, now) => {
      was?.withdrawn == now?.withdrawn or (is_engineer and was?.withdrawn is none)
    })

    kept_withdrawals =
      tx.keeps_rule("only an engineer withdraws a visit, and that's final", withdrawals_ok)
    proved require kept_withdrawals

    resends_ok = visits.all_changes(before.visits, (_, was, now) => {
      (none, some(visit)) = (was, now) else return true
      is_engineer or not before.has_withdrawn(visit)
    })

    kept_resends = tx.keeps_rule("only an engineer brings back a withdrawn visit", resends_ok)
    proved require kept_resends

    contents_fixed = contents.all_old_rows(before.contents, _ => false)
    kept_contents = tx.keeps_rule("a file is never rewritten or removed", contents_fixed)
    proved require kept_contents

    entries_fixed = entries.all_old_rows(before.entries, _ => false)
    kept_entries = tx.keeps_rule("an entry is never rewritten or removed", entries_fixed)
    proved require kept_entries

    authors_ok = entries.all_new_values(
      before.entries,
      entry => entry.by.id,
      author => is_engineer and author == tx.user_id,
    )
    kept_authors = tx.keeps_rule("only an engineer adds an entry, in their own name", authors_ok)
    proved require kept_authors

    // Only tests skip a proof, to break a rule on purpose (package.stet).
    if not tx.skips_proof {
      proved require if validity.is_valid(before) { validity.is_valid(after) }
    }
  }
}
