// The stored data, and the rules that every change to it has to follow.
import error
import json { Json }
import server/saved_state { Tx }
import server/store
import ./compare { Region }
import ./roles { Role }

const code_characters = ascii_set("abcdefghijklmnopqrstuvwxyz0123456789-_")

// What the city calls an intersection or a controller model. Capitals aren't allowed, so that one
// place can't end up with two histories.
pub type Code = Text where 1 <= it.size <= 64 and it.skip(0, code_characters) == it.size

pub fn parse_code(field: Str, text: Str) -> Code {
  error.check_field(field, Code.of(text), "must be 1 to 64 of a-z, 0-9, - and _")
}

pub type Name = Text where 1 <= it.size <= 200

pub data Intersection { name: Name }

pub data Model { ignored: List<Region> }

// Who did something, and when by the server's clock.
pub data Author is Json { id: Text, name: Text, at: Moment }

pub fn Author.of(tx: Tx) -> Author {
  member = tx.members.get(tx.user_id) else panic("only a member is an author")
  Author { id: member.id, name: member.name, at: tx.now }
}

// Whether a file has the settings that a technician found, or the ones that they left.
pub type Side = before | after
pub Side is Json

// A visit's two files have different models if the controller was replaced with another kind.
pub data SettingsFile { model: Text, size: Size, sha256: Text }

pub type Note = Text where it.size <= 4_000

pub data Visit {
  intersection: Text,
  happened_at: Moment,
  uploaded: Author,
  note: Note,
  before: SettingsFile,
  after: SettingsFile,
}

pub fn Visit.file(self, side: Side) -> edit SettingsFile {
  match side {
    :before => @before
    :after => @after
  }
}

// Compares all that the technician reported.
pub fn Visit.has_same_facts(self, other: Visit) -> Bool {
  @intersection == other.intersection
    and @happened_at == other.happened_at
    and @note == other.note
    and @before.is_same_file(other.before)
    and @after.is_same_file(other.after)
}

fn SettingsFile.is_same_file(self, other: SettingsFile) -> Bool {
  @model == other.model and @size == other.size and @sha256 == other.sha256
}

// `chain` has each intersection's visits in the order that they happened, and `timeline` has the
// whole city's.
pub data VisitIndexes { chain: store.Index<(Text, Moment)>, timeline: store.Index<(Moment, Text)> }

pub VisitIndexes is store.Indexes<Text, Visit> {
  fn add_keys(edit self, _id: Text, visit: Visit) {
    @chain.add_unique((visit.intersection, visit.happened_at))
    @timeline.add((visit.happened_at, visit.intersection))
  }
}

pub type State {
  pub intersections: store.Table<Text, Intersection> = store.Table(),
  pub models: store.Table<Text, Model> = store.Table(),
  pub visits: store.Table<Text, Visit, store.InMemory, VisitIndexes> = store.Table(),

  // The files' bytes, by visit and side. They're saved in the same change as their visit.
  pub contents: store.Table<(Text, Text), List<u8>, store.OnDisk> = store.Table(),
}

pub State is store.Tables

pub const database = saved_state.Database<State>.new()

pub State is saved_state.Stored {
  keeps_members = true

  fn rules(before: State, after: State, edit tx: Tx) {
    // A new table won't compile until it's listed here.
    State { intersections, models, visits, contents } = after
    is_engineer = tx.role >= Int(Role.engineer)

    intersections_ok = intersections.all_changes(
      before.intersections,
      (_, _, new) => is_engineer and new is not none,
    )
    tx.guard_rule(
      "only an engineer saves an intersection, and nobody removes one",
      intersections_ok,
    )

    models_ok = models.all_changes(before.models, (_, _, new) => is_engineer and new is not none)
    tx.guard_rule("only an engineer says what's ignored, and nobody removes a model", models_ok)

    visits_kept = visits.all_changes(before.visits, (_, was, now) => {
      earlier = was else return true
      now is some(visit) and visit.has_same_facts(earlier) and visit.uploaded == earlier.uploaded
    })

    tx.guard_rule("a visit is never rewritten or removed", visits_kept)

    contents_kept = contents.all_old_rows(before.contents, _ => false)
    tx.guard_rule("a file is never rewritten or removed", contents_kept)
  }
}
