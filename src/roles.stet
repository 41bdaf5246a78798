// Who may do what. A handler names the least role that may call it as its first parameter.
import error
import json { Json }
import server/http
import server/saved_state { Tx }
import server/verbs

// Each role includes those before it. An account stores its role's position, so keep this order.
pub type Role = technician | engineer | admin
pub Role is Json

// Returns the role of whoever a change is made for.
pub fn role_of(tx: Tx) -> Role {
  claim Int(result) == tx.role

  Role.all[tx.role]
}

pub type Technician = http.SignedIn<Text>
pub type Engineer = verbs.HasRole<Text, 1>
pub type Admin = http.Staff<Text>

// An Engineer route has already turned the others away. A change calls this too, since the proof of
// `State.rules` only knows what the change itself has tested.
pub fn check_engineer(tx: Tx) {
  if tx.role < Int(Role.engineer) { fail error.forbidden() }
}
