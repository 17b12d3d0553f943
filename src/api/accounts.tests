import tasks
import server/scenarios { anonymous, as_user, power_loss, start }
import /src/scenes { User, add_user, signed_in, user_body, with_server }

test "a manager adds users, up to their own role" with scenarios {
  with_server(() => {
    meg = add_user(signed_in("root"), "meg", "manager").client
    dan = add_user(meg, "dan", "dispatcher").client
    cat = add_user(meg, "cat", "courier").client
    expect meg.post("/users", user_body("eve", "admin")).status() == 403
    expect meg.post("/users", user_body("dan", "courier")).status() == 409
    expect dan.post("/users", user_body("eve", "courier")).status() == 403
    expect dan.get("/users").int_at("items.size") == 4
    expect cat.get("/users").status() == 403
  })
}

test "a disabled user is shut out until they're enabled" with scenarios {
  with_server(() => {
    root = signed_in("root")
    dan = add_user(root, "dan", "dispatcher")
    expect root.post("/users/{dan.id}/disable", "").status() == 204
    expect dan.client.get("/users").status() == 401
    expect anonymous().post("/login", "name=dan&password=dan+password", :form).status() == 403
    expect root.post("/users/{dan.id}/enable", "").status() == 204
    expect signed_in("dan").get("/users").status() == 200
  })
}

test "a token ends with a logout or a new password" with scenarios {
  with_server(() => {
    root = signed_in("root")
    changed = root.post("/password", `{"old_password":"root password","password":"a better one"}`)
    expect root.get("/users").status() == 401

    again = as_user("root").with_login(changed)
    expect again.post("/logout", "").status() == 204
    expect again.get("/users").status() == 401
  })
}

fn login_status(name: Str) -> Int {
  anonymous().post("/login", "name={name}&password={name}+password", :form).status()
}

fn first_admin() -> User {
  client = signed_in("root")
  User { id: client.get("/users").text_at("items.0.id"), client }
}

// `step` is "disable" or "enable". Returns the reply's status.
fn manage(caller: User, step: Str, user: User) -> Int {
  caller.client.post("/users/{user.id}/{step}", "").status()
}

test "an admin shuts another out, even through a crash, and lets them back in" with scenarios {
  with_server(() => {
    root = first_admin()
    (ann, meg) = (add_user(root.client, "ann", "admin"), add_user(root.client, "meg", "manager"))
    expect [meg, ann, root].map(caller => manage(caller, "disable", ann)) == [403, 403, 204]
    for _ in 0..2 {
      expect ann.client.get("/users").status() == 401 and login_status("ann") == 403
      power_loss()
      start([])
    }

    expect [meg, root].map(caller => manage(caller, "enable", ann)) == [403, 204]
    expect ann.client.get("/users").status() == 401 and login_status("ann") == 200
  })
}

test "of two admins who disable each other at once, just one succeeds" with scenarios {
  with_server(() => {
    root = first_admin()
    (names, admins) = (["root", "ann"], [root, add_user(root.client, "ann", "admin")])
    statuses = simulate(only: [], () => tasks.map_index(2, i => {
      manage(admins[i], "disable", admins[1 - i])
    }))

    // The loser's token may have ended before their request began, or while it waited its turn.
    loser = if statuses[0] == 204 { 1 } else { 0 }
    expect statuses[1 - loser] == 204 and statuses[loser] is 401 | 403
    expect login_status(names[1 - loser]) == 200 and login_status(names[loser]) == 403
  })
}

test "an admin who's added at startup can shut out the first, whom no restart brings back"
    with scenarios {
  with_server(() => {
    root = first_admin()
    start(["ADMIN_NAME=rescue", "ADMIN_PASSWORD=rescue password"])
    expect signed_in("rescue").post("/users/{root.id}/disable", "").status() == 204
    start(["ADMIN_NAME=root", "ADMIN_PASSWORD=root password"])
    expect login_status("root") == 403 and login_status("rescue") == 200
  })
}

table may_manage(caller: Role, user: Role) -> Bool {
  :admin   | _                       => true
  :manager | :courier or :dispatcher => true
  _        | _                       => false
}

test "each role can disable and enable just whom it should, and never itself" with scenarios {
  (caller_role, role) = (each(Role.all), each(Role.all))
  with_server(() => {
    root = first_admin()
    caller = add_user(root.client, "caller", caller_role.name)
    user = add_user(root.client, "user", role.name)
    is_allowed = may_manage(caller_role, role)
    status = if is_allowed { 204 } else { 403 }
    for step in ["disable", "enable"] { expect manage(caller, step, caller) == 403 }

    expect manage(caller, "disable", user) == status
    expect login_status("user") == if is_allowed { 403 } else { 200 }

    // Whoever they are, someone can shut them out.
    expect manage(root, "disable", user) == 204
    expect manage(caller, "enable", user) == status
    expect login_status("user") == if is_allowed { 200 } else { 403 }
  })
}

test "whomever three admins disable at once, one of them is left" with scenarios {
  set_time_limit(5m)
  targets = [each(0..3), each(0..3), each(0..3)]
  with_server(() => {
    (root, names) = (first_admin(), ["root", "ann", "abe"])
    admins = [root, add_user(root.client, "ann", "admin"), add_user(root.client, "abe", "admin")]
    statuses = simulate(only: [], () => tasks.map_index(3, i => {
      manage(admins[i], "disable", admins[targets[i]])
    }))

    is_out = List.filled_by(3, n => [0, 1, 2].any(i => targets[i] == n and statuses[i] == 204))
    expect is_out.has(false)
    for i, name in names {
      expect login_status(name) == if is_out[i] { 403 } else { 200 }
      if not is_out[i] {
        expect statuses[i] == if targets[i] == i { 403 } else { 204 }
      }
    }
  })
}

test "the users that an admin added keep their access when that admin is disabled" with scenarios {
  with_server(() => {
    root = first_admin()
    ann = add_user(root.client, "ann", "admin")
    meg = add_user(ann.client, "meg", "manager")
    expect manage(root, "disable", ann) == 204
    expect meg.client.get("/users").status() == 200 and login_status("meg") == 200
  })
}
