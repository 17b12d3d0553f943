// Accounts, and logging in and out. Nobody signs up: a manager makes each account.
import error
import json { Json }
import server/account
import server/http { Anyone, Created, NoLimit, Request, Response, SignedIn }
import server/members
import server/verbs { Verbs }
import /src/access { Dispatcher, Manager, Role }
import /src/state { database }
import ./paging { Listing, Paging }

pub fn add_routes(edit router: http.Router<Text>) {
  router.write("POST /logout", log_out)
  router.read("GET /users", list)
  router.write("POST /users/:id/disable", disable)
  router.write("POST /users/:id/enable", enable)

  // These hash a password, so they get a longer time limit.
  router.with(members.slow, group => {
    group.write("POST /login", log_in)
    group.write("POST /password", change_password)
    group.write("POST /users", add)
  })
}

data UserView is Json { id: Text, name: Text, role: Role, is_disabled: Bool }

fn view(member: members.Member) -> UserView {
  UserView {
    id: member.id,
    name: member.name,
    role: access.role_of(member),
    is_disabled: member.disabled,
  }
}

// server/members limits the rate of logins itself.
fn log_in(_: Anyone<NoLimit>, request: Request) -> Response {
  members.log_in(request, members.login_in(request, "name"), database, (_, member) => {
    http.json_of(200, view(member))
  })
}

fn log_out(caller: SignedIn<Text>, request: Request) -> Response {
  members.log_out(request, caller, database)
}

data NewPassword is Json { old_password: account.Password, password: account.Password }

// This ends the caller's sessions, and replies with a new token.
fn change_password(caller: SignedIn<Text>, request: Request, new: NewPassword) -> Response {
  members.new_password(request, caller, new.old_password, new.password, database, (_, member) => {
    http.json_of(200, view(member))
  })
}

fn list(_: Dispatcher, paging: Paging) -> Listing<UserView> {
  page = database.members().list(paging.cursor, paging.limit)
  Listing { items: page.items.map(view), next: page.next }
}

data NewUser is Json { name: Text, password: Text, role: Role }

fn add(manager: Manager, request: Request, new: NewUser) -> Response {
  password = members.hash_password(new.password, database)
  database.write(request, manager, (_, tx) => {
    member = members.add_account(edit tx, new.name, password, database)

    // This refuses a role that's above the caller's own.
    members.set_role(edit tx, member.id, new.role.rank, members.as_staff(manager), database)
    Created(view(error.found(tx.members.get(member.id)))).respond()
  })
}

fn disable(manager: Manager, request: Request, id: Str) -> Response {
  database.write(request, manager, (_, tx) => {
    permission = access.permission_to_disable(tx, manager, id)
    members.disable(edit tx, id, permission, database)
    http.empty(204)
  })
}

fn enable(manager: Manager, request: Request, id: Str) -> Response {
  database.write(request, manager, (_, tx) => {
    permission = access.permission_to_disable(tx, manager, id)
    members.enable(edit tx, id, permission, database)
    http.empty(204)
  })
}
