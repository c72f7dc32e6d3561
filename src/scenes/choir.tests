// What the scenes share: the server, and the steps that people take. A scene runs the real server
// on a simulated network, disk and clock.
import json
import server/scenarios { Reply, TestClient, anonymous, as_user }
import ../main
import ../shorthand { notes_json, part_body }

pub const test_settings: List<Text> = [
  "DIRECTOR_NAME=director",
  "DIRECTOR_PASSWORD=director password",
  "JOIN_CODE=sing unto the Lord",
]

pub fn with_server(scene: fn()) {
  scenarios.run(main.main, settings: test_settings.map(it => it[..]), scene)
}

// The field that a reply says is at fault, if it's a 400.
pub fn bad_field(reply: Reply) -> Text? {
  if reply.status() == 400 { json.parse(reply.body).at("field").opt_text() } else { none }
}

// ## Accounts

pub fn join(name: Str, password: Str, code: Str = "sing unto the Lord") -> Reply {
  body = json.object().put("name", name).put("password", password).put("code", code)
  anonymous().post("/join", body.finish())
}

pub fn sign_up(name: Str) -> TestClient { as_user(name).with_login(join(name, "{name} password")) }

pub fn try_password(name: Str, password: Str) -> Reply {
  anonymous().post("/login", json.object().put("name", name).put("password", password).finish())
}

pub fn log_in(name: Str) -> TestClient {
  as_user(name).with_login(try_password(name, "{name} password"))
}

pub fn change_password(member: TestClient, from: Str, to: Str) -> Reply {
  body = json.object().put("old_password", from).put("new_password", to)
  member.put("/me/password", body.finish())
}

// Changes a member's first password to "a fresh secret", and returns them with their new token.
pub fn renew(member: TestClient, name: Str) -> TestClient {
  changed = change_password(member, "{name} password", "a fresh secret")
  expect changed.status() == 200
  as_user(name).with_login(changed)
}

// The id that the director's list of singers has for this name.
pub fn id_of(director: TestClient, name: Str) -> Text {
  everyone = director.get("/singers")
  for at in 0..everyone.int_at("singers.size") {
    if everyone.text_at("singers.{at}.name") == name { return everyone.text_at("singers.{at}.id") }
  }

  panic("no such singer")
}

// ## Music

pub fn post_piece(director: TestClient, title: Str, tempo: Int = 60) -> Reply {
  director.post("/pieces", json.object().put("title", title).put("tempo", tempo).finish())
}

// Adds a piece, by default at a beat a second, and returns its path.
pub fn add_piece(director: TestClient, title: Str, tempo: Int = 60) -> Text {
  "/pieces/{post_piece(director, title, tempo).text_at("id")}"
}

// Enters a part from shorthand, and returns its path.
pub fn put_part(director: TestClient, piece: Str, voice: Str, written: Str) -> Text {
  path = "{piece}/parts/{voice}"
  expect director.put(path, part_body(written)).status() == 200
  path
}

// Enters an alto part with verses in a new piece, and returns its path.
pub fn put_hymn(director: TestClient, written: Str, verses: Int) -> Text {
  path = "{add_piece(director, "Hymn")}/parts/alto"
  expect director.put(path, part_body(written, verses)).status() == 200
  path
}

// ## Offers

pub fn offer(singer: TestClient, lowest: Str, highest: Str, minutes: Int) -> Reply {
  ends = json.object().put("lowest", lowest).put("highest", highest)
  singer.put("/me/offer", json.object().object("range", ends).put("minutes", minutes).finish())
}

// Signs up a singer who offers ten minutes.
pub fn volunteer(name: Str, lowest: Str, highest: Str) -> TestClient {
  singer = sign_up(name)
  expect offer(singer, lowest, highest, 10).status() == 200
  singer
}

pub fn ms_left(singer: TestClient) -> Int { singer.get("/me/offer").int_at("ms_left") }

// ## Passages

pub fn ask(singer: TestClient) -> Reply { singer.post("/passages", "") }

pub fn ask_with_key(singer: TestClient, key: Int) -> Reply {
  ask(singer.with_header("idempotency-key", "key-{key}"))
}

// Asks for work, and returns the passage's voice, or else the refusal's status and code.
pub fn ask_for(singer: TestClient, query: Str) -> Text {
  reply = singer.post("/passages?{query}", "")
  if reply.status() == 201 { return reply.text_at("voice") }
  "{reply.status()} {reply.text_at("error")}"
}

// Asks for work, expects this music, and returns the passage's path.
pub fn ask_and_get(singer: TestClient, written: Str) -> Text {
  passage = ask(singer)
  expect passage.json_at("notes") == notes_json(written)
  "/passages/{passage.text_at("id")}"
}

pub fn passages_of(member: TestClient) -> List<Text> {
  list = member.get("/passages")
  List.filled_by(list.int_at("passages.size"), at => "/passages/{list.text_at("passages.{at}.id")}")
}

pub fn move(director: TestClient, passage: Str, singer: Str) -> Reply {
  director.put("{passage}/singer", json.object().put("singer", singer).finish())
}

// ## Takes and edit lists

pub fn accept(director: TestClient, passage: Str, reference: Str, lead_in_ms: Int = 0) -> Reply {
  body = json.object().put("reference", reference).put("lead_in_ms", lead_in_ms)
  director.put("{passage}/take", body.finish())
}

// A number from each of an edit list's clips.
pub fn of_clips(list: Reply, field: Str) -> List<Int> {
  List.filled_by(list.int_at("clips.size"), clip => list.int_at("clips.{clip}.{field}"))
}

// Accepts a take with no lead-in, and returns where each clip of the finished track begins in it.
pub fn finish_track(director: TestClient, part: Str, passage: Str) -> List<Int> {
  expect accept(director, passage, "a.wav").status() == 200
  list = director.get("{part}/edit-list")
  expect list.json_at("finished") == "true"
  of_clips(list, "take_from_ms")
}
