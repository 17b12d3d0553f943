// Who may do what. A handler says who may call it by taking one of the callers below.
import json { Json }
import server/verbs

// A role may do all that those of a lower rank may, apart from driving a route. The ranks are
// saved with the accounts, so they can't change.
pub table Role | rank: Int {
  courier      | 0
  dispatcher   | 1
  manager      | 2
  admin        | 3
}

pub Role is Json

pub type Manager = verbs.HasRole<Text, 2>
