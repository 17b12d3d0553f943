// Who may do what. A handler says who may call it by taking one of the callers below.
import error
import json { Json }
import server/http
import server/members
import server/private_rows { Private }
import server/saved_state { Tx }
import server/verbs
import ./route { Route }
import ./state { State }

// A role may do all that those of a lower rank may, apart from driving a route. The ranks are
// saved with the accounts, so they can't change.
pub table Role | rank: Int {
  courier      | 0
  dispatcher   | 1
  manager      | 2
  admin        | 3
}

pub Role is Json

pub type Dispatcher = verbs.HasRole<Text, 1>
pub type Manager = http.Staff<Text>  // main sets the staff role to a manager's rank.

pub fn role_of(member: members.Member) -> Role {
  Role.all.first_where(role => role.rank == member.role)
    else panic("every account has a known role")
}

pub fn can_drive(accounts: members.Members, id: Str) -> Bool {
  accounts.get(id) is some(member) and member.role == Role.courier.rank and not member.disabled
}

// Staff may disable and enable those below them, and an admin may do so for any other admin too.
// The store refuses the change of a caller who was disabled while it waited its turn. So of two
// admins who disable each other, only the first succeeds.
pub fn permission_to_disable(tx: Tx, manager: Manager, id: Str) -> members.Permission {
  is_fellow_admin =
    tx.role == Role.admin.rank and tx.members.get(id)?.role == Role.admin.rank and id != tx.user_id
  if is_fellow_admin { members.allowed_by_app() } else { members.as_staff(manager) }
}

pub fn sees_every_route(caller: http.SignedIn<Text>) -> Bool { caller.role >= Role.dispatcher.rank }

// The only way for a handler to look inside a stored route, whose owner is its courier.
pub fn read_route(caller: http.SignedIn<Text>, stored: Private<Route>) -> Route? {
  claim if result is not none and caller.role == Role.courier.rank { stored.owner == caller.id }

  if not sees_every_route(caller) and stored.owner != caller.id { return none }
  stored.read(private_rows.read_as(stored.owner))
}

// Returns the route's courier too. Another courier's route gets 404, as if it didn't exist.
pub fn find_route(state: State, caller: http.SignedIn<Text>, id: Str) -> (Text, Route) {
  stored = error.found(state.routes.get(id))
  (stored.owner, error.found(read_route(caller, stored)))
}

// A route that the caller may report on. A dispatcher sees every route, but drives none.
pub fn find_own_route(state: State, caller: http.SignedIn<Text>, id: Str) -> Route {
  claim if succeeds { state.routes.row(id)?.owner == caller.id }

  (courier, route) = find_route(state, caller, id)
  if courier != caller.id {
    fail error.forbidden("Only its courier reports on a route.", code: "not_your_route")
  }

  route
}
