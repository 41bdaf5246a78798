// The stored data, and the rules that every change to it has to follow.
import error
import server/saved_state { Tx }
import server/store
import ./compare { Region }
import ./roles { Role }

const code_characters = ascii_set("abcdefghijklmnopqrstuvwxyz0123456789-_")

// What the city calls an intersection or a controller model. Capitals aren't allowed, so that one
// place can't end up with two histories.
pub type Code = Text where 1 <= it.size <= 64 and it.skip(0, code_characters) == it.size

pub fn parse_code(field: Str, text: Str) -> Code {
  error.check_field(field, Code.of(text), "must be 1 to 64 of a-z, 0-9, - and _")
}

pub type Name = Text where 1 <= it.size <= 200

pub data Intersection { name: Name }

pub data Model { ignored: List<Region> }

pub type State {
  pub intersections: store.Table<Text, Intersection> = store.Table(),
  pub models: store.Table<Text, Model> = store.Table(),
}

pub State is store.Tables

pub const database = saved_state.Database<State>.new()

pub State is saved_state.Stored {
  keeps_members = true

  fn rules(before: State, after: State, edit tx: Tx) {
    // A new table won't compile until it's listed here.
    State { intersections, models } = after
    is_engineer = tx.role >= Int(Role.engineer)

    intersections_ok = intersections.all_changes(
      before.intersections,
      (_, _, new) => is_engineer and new is not none,
    )
    tx.guard_rule(
      "only an engineer saves an intersection, and nobody removes one",
      intersections_ok,
    )

    models_ok = models.all_changes(before.models, (_, _, new) => is_engineer and new is not none)
    tx.guard_rule("only an engineer says what's ignored, and nobody removes a model", models_ok)
  }
}
