// Steps that the scenes share. A scene runs the real server on a simulated network, disk and clock.
import json
import server/scenarios { TestClient, anonymous, as_user }
import ./main
import ./roles { Role }

pub fn with_server(scene: fn()) {
  scenarios.run(main.main, settings: ["ADMIN_NAME=root", "ADMIN_PASSWORD=root password"], scene)
}

pub fn log_in(name: Str) -> TestClient {
  as_user(name)
    .with_login(anonymous().post("/login", "name={name}&password={name}+password", :form))
}

// Has the admin add an account, and returns its id.
pub fn add_member(name: Str, role: Role) -> Text {
  body = json.object().put("name", name).put("password", "{name} password").put("role", role.name)
  log_in("root").post("/members", body.finish()).text_at("id")
}

pub fn hire(name: Str, role: Role) -> TestClient {
  _ = add_member(name, role)
  log_in(name)
}
