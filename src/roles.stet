// Who may do what. A handler names the least role that may call it as its first parameter.
import json { Json }
import server/http
import server/verbs

// Each role includes those before it. An account stores its role's position, so keep this order.
pub type Role = technician | engineer | admin
pub Role is Json

pub type Technician = http.SignedIn<Text>
pub type Engineer = verbs.HasRole<Text, 1>
pub type Admin = http.Staff<Text>
