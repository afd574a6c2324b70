// Who may do what. A handler's first parameter names the lowest role that may call it.
import server/verbs

// Each role includes the ones before it. A member's saved role is the position in this list, so
// changing the order would change what existing accounts may do.
pub type Role = observer | clerk | supervisor | admin

pub fn Role.rank(self) -> Int { Int(self) }

pub type Supervisor = verbs.HasRole<Text, 2>
