import server/scenarios { anonymous, as_user }
import /src/scenes { add_user, signed_in, user_body, with_server }

test "a manager adds users, up to their own role" with scenarios {
  with_server(() => {
    meg = add_user(signed_in("root"), "meg", "manager").client
    dan = add_user(meg, "dan", "dispatcher").client
    cat = add_user(meg, "cat", "courier").client
    expect meg.post("/users", user_body("eve", "admin")).status() == 403
    expect meg.post("/users", user_body("dan", "courier")).status() == 409
    expect dan.post("/users", user_body("eve", "courier")).status() == 403
    expect dan.get("/users").int_at("items.size") == 4
    expect cat.get("/users").status() == 403
  })
}

test "a disabled user is shut out until they're enabled" with scenarios {
  with_server(() => {
    root = signed_in("root")
    dan = add_user(root, "dan", "dispatcher")
    expect root.post("/users/{dan.id}/disable", "").status() == 204
    expect dan.client.get("/users").status() == 401
    expect anonymous().post("/login", "name=dan&password=dan+password", :form).status() == 403
    expect root.post("/users/{dan.id}/enable", "").status() == 204
    expect signed_in("dan").get("/users").status() == 200
  })
}

test "a token ends with a logout or a new password" with scenarios {
  with_server(() => {
    root = signed_in("root")
    changed = root.post("/password", `{"old_password":"root password","password":"a better one"}`)
    expect root.get("/users").status() == 401

    again = as_user("root").with_login(changed)
    expect again.post("/logout", "").status() == 204
    expect again.get("/users").status() == 401
  })
}
