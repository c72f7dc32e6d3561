// What the scenes share: the server's settings, and the steps that people take.
import json
import server/scenarios { Reply, TestClient, anonymous, as_user }

pub const test_settings: List<Text> = [
  "DIRECTOR_NAME=director",
  "DIRECTOR_PASSWORD=director password",
  "JOIN_CODE=sing unto the Lord",
]

pub fn sign_up(name: Str) -> TestClient {
  as_user(name).with_login(join(name, "sing unto the Lord"))
}

pub fn join(name: Str, code: Str) -> Reply {
  body = json.object().put("name", name).put("password", "{name} password").put("code", code)
  anonymous().post("/join", body.finish())
}

pub fn log_in(name: Str) -> TestClient {
  body = json.object().put("name", name).put("password", "{name} password").finish()
  as_user(name).with_login(anonymous().post("/login", body))
}
