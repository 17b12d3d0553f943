// Helpers for the tests that run the real server, on a simulated network, disk and clock.
import json
import server/scenarios { TestClient, anonymous, as_user }
import ./main

pub fn with_server(scene: fn()) {
  scenarios.run(main.main, settings: ["ADMIN_NAME=root", "ADMIN_PASSWORD=root password"], scene)
}

pub fn signed_in(name: Str) -> TestClient {
  as_user(name)
    .with_login(anonymous().post("/login", "name={name}&password={name}+password", :form))
}

pub fn user_body(name: Str, role: Str) -> Text {
  json.object().put("name", name).put("password", "{name} password").put("role", role).finish()
}

pub data User { id: Text, client: TestClient }

pub fn add_user(manager: TestClient, name: Str, role: Str) -> User {
  id = manager.post("/users", user_body(name, role)).text_at("id")
  User { id, client: signed_in(name) }
}
