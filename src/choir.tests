// What the scenes share: the server's settings, and the steps that people take.
import json
import server/scenarios { TestClient, anonymous, as_user }

pub const test_settings: List<Text> = [
  "DIRECTOR_NAME=director",
  "DIRECTOR_PASSWORD=director password",
]

pub fn sign_up(name: Str) -> TestClient {
  body = json.object().put("name", name).put("password", "{name} password").finish()
  as_user(name).with_login(anonymous().post("/join", body))
}

pub fn log_in(name: Str) -> TestClient {
  body = json.object().put("name", name).put("password", "{name} password").finish()
  as_user(name).with_login(anonymous().post("/login", body))
}
