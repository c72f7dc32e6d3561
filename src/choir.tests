// What the scenes share: the server's settings, and the steps that people take.
import json
import server/scenarios { Reply, TestClient, anonymous, as_user }
import ./shorthand { notes }

pub const test_settings: List<Text> = [
  "DIRECTOR_NAME=director",
  "DIRECTOR_PASSWORD=director password",
  "JOIN_CODE=sing unto the Lord",
]

pub fn sign_up(name: Str) -> TestClient {
  as_user(name).with_login(join(name, "sing unto the Lord"))
}

pub fn join(name: Str, code: Str) -> Reply {
  body = json.object().put("name", name).put("password", "{name} password").put("code", code)
  anonymous().post("/join", body.finish())
}

pub fn log_in(name: Str) -> TestClient {
  as_user(name).with_login(try_password(name, "{name} password"))
}

pub fn try_password(name: Str, password: Str) -> Reply {
  anonymous().post("/login", json.object().put("name", name).put("password", password).finish())
}

pub fn change_password(member: TestClient, from: Str, to: Str) -> Reply {
  body = json.object().put("old_password", from).put("new_password", to)
  member.put("/me/password", body.finish())
}

// Adds a piece, by default at a beat a second, and returns its path.
pub fn add_piece(director: TestClient, title: Str, tempo: Int = 60) -> Text {
  added = director.post("/pieces", json.object().put("title", title).put("tempo", tempo).finish())
  "/pieces/{added.text_at("id")}"
}

fn notes_json(written: Str) -> Text { json.encode(notes(written).map(note => note.view())) }

pub fn part_body(written: Str) -> Text { `{"notes":` + notes_json(written) + "}" }

// A part with verses. Words such as "one|two" are a list, with a text for each verse.
pub fn hymn_body(written: Str, verses: Int?) -> Text {
  entries = written.words().map(word => {
    fields = word.trim_suffix("'").split(':').list()
    texts = (fields.get(2) else "").split('|').map(text => copy text)
    var entry = json.object().put("pitch", fields[0]).put("beats", fields.get(1) else "1")
    entry = if texts.size == 1 { entry.put("words", texts[0]) } else { entry.put("words", texts) }
    if word.ends_with("'") { entry = entry.put("breath", true) }
    entry.finish_raw()
  })

  body = if verses is some(count) { json.object().put("verses", count) } else { json.object() }
  body.put("notes", entries).finish()
}

// Enters an alto part with verses in a new piece, and returns its path.
pub fn put_hymn(director: TestClient, written: Str, verses: Int) -> Text {
  path = "{add_piece(director, "Hymn")}/parts/alto"
  expect director.put(path, hymn_body(written, verses)).status() == 200
  path
}

// A part of one-beat notes and rests, each with any words at all, or with `words` left out.
pub fn typed_body(typed: [(Text, Text?)]) -> Text {
  entries = typed.map(((pitch, words)) => {
    field = if words is some(text) { `,"words":` + json.quote(text) } else { "" }
    `{"pitch":` + json.quote(pitch) + `,"beats":1` + field + "}"
  })

  `{"notes":[` + entries.join(",") + "]}"
}

// Enters a part from shorthand, and returns its path.
pub fn put_part(director: TestClient, piece: Str, voice: Str, written: Str) -> Text {
  path = "{piece}/parts/{voice}"
  expect director.put(path, part_body(written)).status() == 200
  path
}

pub fn offer(singer: TestClient, lowest: Str, highest: Str, minutes: Int) -> Reply {
  ends = json.object().put("lowest", lowest).put("highest", highest)
  singer.put("/me/offer", json.object().object("range", ends).put("minutes", minutes).finish())
}

// Signs up a singer who offers ten minutes.
pub fn volunteer(name: Str, lowest: Str, highest: Str) -> TestClient {
  singer = sign_up(name)
  expect offer(singer, lowest, highest, 10).status() == 200
  singer
}

pub fn ask(singer: TestClient) -> Reply { singer.post("/passages", "") }

// Asks for work, expects this music, and returns the passage's path.
pub fn ask_and_get(singer: TestClient, written: Str) -> Text {
  passage = ask(singer)
  expect passage.json_at("notes") == notes_json(written)
  "/passages/{passage.text_at("id")}"
}

pub fn accept(director: TestClient, passage: Str, reference: Str, lead_in_ms: Int = 0) -> Reply {
  body = json.object().put("reference", reference).put("lead_in_ms", lead_in_ms)
  director.put("{passage}/take", body.finish())
}

// The id that the director's list of singers has for this name.
pub fn id_of(director: TestClient, name: Str) -> Text {
  everyone = director.get("/singers")
  for at in 0..everyone.int_at("singers.size") {
    if everyone.text_at("singers.{at}.name") == name { return everyone.text_at("singers.{at}.id") }
  }

  panic("no such singer")
}

pub fn move(director: TestClient, passage: Str, singer: Str) -> Reply {
  director.put("{passage}/singer", json.object().put("singer", singer).finish())
}
