import tasks
import server/scenarios { anonymous, as_user, power_loss, start }
import /src/scenes { User, add_user, signed_in, user_body, with_server }

test "a manager adds users, up to their own role" with scenarios {
  with_server(() => {
    meg = add_user(signed_in("root"), "meg", "manager").client
    dan = add_user(meg, "dan", "dispatcher").client
    cat = add_user(meg, "cat", "courier").client
    expect meg.post("/users", user_body("eve", "admin")).status() == 403
    expect meg.post("/users", user_body("dan", "courier")).status() == 409
    expect dan.post("/users", user_body("eve", "courier")).status() == 403
    expect dan.get("/users").int_at("items.size") == 4
    expect cat.get("/users").status() == 403
  })
}

test "a disabled user is shut out until they're enabled" with scenarios {
  with_server(() => {
    root = signed_in("root")
    dan = add_user(root, "dan", "dispatcher")
    expect root.post("/users/{dan.id}/disable", "").status() == 204
    expect dan.client.get("/users").status() == 401
    expect anonymous().post("/login", "name=dan&password=dan+password", :form).status() == 403
    expect root.post("/users/{dan.id}/enable", "").status() == 204
    expect signed_in("dan").get("/users").status() == 200
  })
}

test "a token ends with a logout or a new password" with scenarios {
  with_server(() => {
    root = signed_in("root")
    changed = root.post("/password", `{"old_password":"root password","password":"a better one"}`)
    expect root.get("/users").status() == 401

    again = as_user("root").with_login(changed)
    expect again.post("/logout", "").status() == 204
    expect again.get("/users").status() == 401
  })
}

fn login_status(name: Str) -> Int {
  anonymous().post("/login", "name={name}&password={name}+password", :form).status()
}

fn first_admin() -> User {
  client = signed_in("root")
  User { id: client.get("/users").text_at("items.0.id"), client }
}

// `step` is "disable" or "enable". Returns the reply's status.
fn manage(caller: User, step: Str, user: User) -> Int {
  caller.client.post("/users/{user.id}/{step}", "").status()
}

test "an admin shuts another out, even through a crash, and lets them back in" with scenarios {
  with_server(() => {
    root = first_admin()
    (ann, meg) = (add_user(root.client, "ann", "admin"), add_user(root.client, "meg", "manager"))
    expect [meg, ann, root].map(caller => manage(caller, "disable", ann)) == [403, 403, 204]
    for _ in 0..2 {
      expect ann.client.get("/users").status() == 401 and login_status("ann") == 403
      power_loss()
      start([])
    }

    expect [meg, root].map(caller => manage(caller, "enable", ann)) == [403, 204]
    expect ann.client.get("/users").status() == 401 and login_status("ann") == 200
  })
}

test "of two admins who disable each other at once, just one succeeds" with scenarios {
  with_server(() => {
    root = first_admin()
    (names, admins) = (["root", "ann"], [root, add_user(root.client, "ann", "admin")])
    statuses = simulate(only: [], () => tasks.map_index(2, i => {
      manage(admins[i], "disable", admins[1 - i])
    }))

    // The loser's token may have ended before their request began, or while it waited its turn.
    loser = if statuses[0] == 204 { 1 } else { 0 }
    expect statuses[1 - loser] == 204 and statuses[loser] is 401 | 403
    expect login_status(names[1 - loser]) == 200 and login_status(names[loser]) == 403
  })
}

test "an admin who's added at startup can shut out the first, whom no restart brings back"
    with scenarios {
  with_server(() => {
    root = first_admin()
    start(["ADMIN_NAME=rescue", "ADMIN_PASSWORD=rescue password"])
    expect signed_in("rescue").post("/users/{root.id}/disable", "").status() == 204
    start(["ADMIN_NAME=root", "ADMIN_PASSWORD=root password"])
    expect login_status("root") == 403 and login_status("rescue") == 200
  })
}
