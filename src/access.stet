// Who may do what. A handler says who may call it by taking one of the callers below.
import json { Json }
import server/http
import server/members
import server/verbs

// A role may do all that those of a lower rank may, apart from driving a route. The ranks are
// saved with the accounts, so they can't change.
pub table Role | rank: Int {
  courier      | 0
  dispatcher   | 1
  manager      | 2
  admin        | 3
}

pub Role is Json

pub type Dispatcher = verbs.HasRole<Text, 1>
pub type Manager = http.Staff<Text>  // main sets the staff role to a manager's rank.

pub fn role_of(member: members.Member) -> Role {
  Role.all.first_where(role => role.rank == member.role)
    else panic("every account has a known role")
}
