// These scenes run the real server on a simulated network, disk and clock.
import json
import tasks
import server/access_test { Customer }
import server/request_search
import server/scenarios { anonymous, as_user, kill, Reply, start, TestClient, wait }
import server/two_worlds
import ./shorthand { part_body, part_with_words }
import ./scenes/choir {
  accept, add_piece, ask, ask_and_get, ask_for, ask_with_key, finish_track, id_of, join, log_in,
  move, ms_left, of_clips, offer, passages_of, put_hymn, put_part, renew, sign_up, volunteer,
  with_server,
}

with scenarios

// ## Words

test "a run that carries one syllable on after a rest doesn't share a take with another's" {
  with_server(() => {
    (director, ann) = (log_in("director"), volunteer("ann", "C4", "C5"))
    music = "C4:1:Glo rest E4 F4 rest:8 D4:1:A rest E4 F4 rest:8 G4:1:Glo rest E4 F4"
    alto = put_part(director, add_piece(director, "Hymn"), "alto", music)
    for reference in ["glo.wav", "a.wav", "high.wav"] {
      expect accept(director, "/passages/{ask(ann).text_at("id")}", reference).status() == 200
    }

    list = ann.get("{alto}/edit-list")
    expect [1, 3, 5].map(run => list.text_at("clips.{run}.reference"))
      == ["glo.wav", "a.wav", "glo.wav"]
  })
}

test "a passage that begins part way through a syllable says which it is" {
  with_server(() => {
    (director, ann) = (log_in("director"), volunteer("ann", "C4", "C5"))
    _ = put_part(director, add_piece(director, "Hymn"), "alto", "G5:1:Glo rest E4 F4 G4:1:ri")
    _ = ask_and_get(ann, "E4:1::Glo F4 G4:1:ri")
  })
}

test "correcting a syllable asks again for the run that carries it on" {
  with_server(() => {
    (director, ann) = (log_in("director"), volunteer("ann", "C4", "C5"))
    alto = put_part(director, add_piece(director, "Hymn"), "alto", "G5:1:Glo rest E4")
    _ = ask_and_get(ann, "E4:1::Glo")

    // She edits the part as it was shown to her, and changes only the words.
    shown = director.get(alto).body
    corrected = director.put(alto, shown.replace(`"words":"Glo"`, `"words":"A"`))
    expect corrected.int_at("withdrawn.size") == 1
    _ = ask_and_get(ann, "E4:1::A")
  })
}

test "runs that are written with extender marks each keep their own syllable" {
  with_server(() => {
    (director, ann) = (log_in("director"), volunteer("ann", "C3", "C6"))
    music = "C4:1:Glo rest E4:1:_ F4:1:_ rest D4:1:A rest E4:1:_ F4:1:_"
    alto = put_part(director, add_piece(director, "Hymn"), "alto", music)
    passage = ask_and_get(ann, "C4:1:Glo rest E4:1::Glo F4 rest D4:1:A rest E4:1::A F4")
    expect ann.get(passage).int_at("duration_ms") == 9_000
    expect finish_track(director, alto, passage) == [0, 2_000, 5_000, 7_000]
  })
}

test "a run with extender marks is a repeat of the same run without them" {
  with_server(() => {
    (director, ann) = (log_in("director"), volunteer("ann", "C3", "C6"))
    alto = "{add_piece(director, "Hymn")}/parts/alto"
    with_marks: List<(Text, Text?)> = [("C4", "A"), ("rest", none), ("E4", "-"), ("F4", " _")]
    without: List<(Text, Text?)> = [("C4", "A"), ("rest", none), ("E4", none), ("F4", none)]
    expect director.put(alto, part_with_words(with_marks + [("rest", none)] + without)).status()
      == 200

    passage = ask_and_get(ann, "C4:1:A rest E4:1::A F4")
    expect ann.get(passage).int_at("duration_ms") == 4_000
    again = ask(ann)
    expect again.status() == 409 and again.text_at("error") == "no_work"
    expect finish_track(director, alto, passage) == [0, 2_000, 0, 2_000]
  })
}

test "extender marks read back as no words, even on a rest, but a syllable keeps its hyphen" {
  with_server(() => {
    director = log_in("director")
    alto = "{add_piece(director, "Hymn")}/parts/alto"
    body = part_with_words([("C4", "Glo-"), ("D4", "-ri"), ("E4", "—"), ("rest", "_")])
    expect director.put(alto, body).status() == 200
    shown = director.get(alto)
    expect List.filled_by(4, at => shown.text_at("notes.{at}.words")) == ["Glo-", "-ri", "", ""]
  })
}

test "the limit on words is for syllables, and a rest still can't have one" {
  with_server(() => {
    director = log_in("director")
    alto = "{add_piece(director, "Hymn")}/parts/alto"
    line = "—".repeat(40)
    expect director.put(alto, part_with_words([("C4", line), ("rest", line)])).status() == 200
    expect director.get(alto).body == part_body("C4 rest")

    expect director.put(alto, part_with_words([("C4", "a".repeat(100))])).status() == 200
    too_long = director.put(alto, part_with_words([("C4", "a" + "_".repeat(100))]))
    expect too_long.text_at("field") == "notes[0].words"
    expect director.put(alto, part_with_words([("C4", none), ("rest", "a_")])).text_at("field")
      == "notes[1]"
  })
}

table Mark   | written: Str {
  underscore | "_"
  hyphen     | "-"
  en_dash    | "–"
  em_dash    | "—"
  space      | " "
}

// Some of these look like marks, or share bytes with one.
const not_marks: List<Text> = ["A", "é", ".", "~", "\t", "\u{a0}", "−", "―", "…", "＿"]

type Marks = List<Mark> where it.size <= 6
type NotMark = Int where 0 <= it < 10

// What's typed on a note or a rest: only marks, or marks on each side of something else.
type Typed = rest(Marks) | held(Marks) | syllable(Marks, NotMark, Marks)

fn written(marks: [Mark]) -> Text { marks.map(mark => copy mark.written).join("") }

test "a part with any extender marks is the same as the part without them" (typed: [Typed; 12]) {
  var with_marks: List<(Text, Text?)> = [("C4", "Glo")], without = copy with_marks
  for entry in typed {
    (pitch, words) = match entry {
      :rest(marks) => ("rest", written(marks))
      :held(marks) => ("E4", written(marks))
      :syllable(before, other, after) => ("E4", written(before) + not_marks[other] + written(after))
    }

    with_marks.push((pitch, words))
    without.push((pitch, if entry is :syllable(_, _, _) { some(words) } else { none }))
  }

  with_server(() => {
    director = log_in("director")
    hymn = add_piece(director, "Hymn")
    expect director.put("{hymn}/parts/marked", part_with_words(with_marks)).status() == 200
    expect director.put("{hymn}/parts/plain", part_with_words(without)).status() == 200
    shown = director.get("{hymn}/parts/marked")
    expect shown.body == director.get("{hymn}/parts/plain").body
    for at, (_, words) in without { expect shown.text_at("notes.{at}.words") == (words else "") }
  })
}

// ## Breaths

test "a breath is only shown where it's true, and a rest can't have one" {
  with_server(() => {
    director = log_in("director")
    alto = "{add_piece(director, "Hymn")}/parts/alto"
    typed = `{"notes":[{"pitch":"C4","beats":1,"breath":true},`
      + `{"pitch":"D4","beats":1,"breath":false},{"pitch":"rest","beats":1,"breath":false}]}`
    expect director.put(alto, typed).status() == 200

    refusal = director.put(alto, part_body("C4 rest'"))
    expect refusal.status() == 400 and refusal.text_at("field") == "notes[1]"
    expect director.get(alto).body
      == `{"notes":[{"pitch":"C4","beats":"1","words":"","breath":true},`
        + `{"pitch":"D4","beats":"1","words":""},{"pitch":"rest","beats":"1","words":""}]}`
  })
}

test "a high line between two breaths is left for someone else" {
  with_server(() => {
    (director, ann) = (log_in("director"), volunteer("ann", "C4", "C5"))
    music = "C4:1:a D4:1:b' A5:1:c G5:1:d' E4:1:e"
    alto = put_part(director, add_piece(director, "Hymn"), "alto", music)
    expect ann.get(ask_and_get(ann, "C4:1:a D4:1:b'")).int_at("duration_ms") == 2_000
    expect ann.get(ask_and_get(ann, "E4:1:e")).int_at("duration_ms") == 1_000
    expect ask_for(ann, "") == "409 no_work"

    list = ann.get("{alto}/edit-list")
    expect list.int_at("duration_ms") == 5_000 and list.int_at("missing.size") == 3
    expect list.json_at("missing.1.notes") == `{"from":2,"to":4}`
    expect list.json_at("missing.1.range") == `{"lowest":"G5","highest":"A5"}`
    expect not list.json_at("missing.1").contains("passage")
  })
}

test "a syllable is held over a breath, and the clips on either side meet exactly" {
  with_server(() => {
    (director, ann) = (log_in("director"), volunteer("ann", "C3", "C6"))
    hymn = add_piece(director, "Hymn", 70)
    alto = put_part(director, hymn, "alto", "C4:1:Glo' E4:1:_' D4:1:A' E4")
    passage = ask_and_get(ann, "C4:1:Glo' E4:1::Glo' D4:1:A' E4:1::A")
    expect accept(director, passage, "a.wav").int_at("duration_ms") == 3_429

    list = ann.get("{alto}/edit-list")
    expect of_clips(list, "at_ms") == [0, 858, 1_715, 2_572]
    expect of_clips(list, "duration_ms") == [858, 857, 857, 857]
  })
}

test "a line is asked for once, whether it ends at a breath, a rest or the end of any voice" {
  with_server(() => {
    (director, ann) = (log_in("director"), volunteer("ann", "C3", "C6"))
    (hymn, amen) = (add_piece(director, "Hymn"), "C4:1:A D4:1:men")
    alto = put_part(director, hymn, "alto", "{amen}' {amen} rest {amen}")
    tenor = put_part(director, hymn, "tenor", amen)
    passage = ask_and_get(ann, "{amen}'")
    expect ask_for(ann, "") == "409 no_work"
    expect accept(director, passage, "a.wav", 500).int_at("duration_ms") == 2_000

    list = ann.get("{alto}/edit-list")
    expect list.json_at("finished") == "true" and of_clips(list, "at_ms") == [0, 2_000, 5_000]
    expect of_clips(list, "take_from_ms") == [500, 500, 500]
    expect ann.get("{tenor}/edit-list").json_at("finished") == "true"
  })
}

test "changing a breath withdraws a passage only if that changes its phrases" {
  with_server(() => {
    (director, ann) = (log_in("director"), volunteer("ann", "C3", "C6"))
    alto = put_part(director, add_piece(director, "Hymn"), "alto", "C4' D4 E4")
    passage = ask_and_get(ann, "C4' D4 E4")
    expect director.put(alto, part_body("C4 rest D4 E4'")).json_at("withdrawn") == "[]"
    expect ann.get(passage).json_at("notes.0.breath") == "true"
    expect director.put(alto, part_body(each("C4' D4' E4", "C4 D4 E4"))).int_at("withdrawn.size")
      == 1
  })
}

// ## Verses

const three_verses = "C4:1:one|two|three D4' G4:1:A E4:1:men"

test "a part reads back with its verses written out, and a breath between them" {
  with_server(() => {
    director = log_in("director")
    expect director.get(put_hymn(director, three_verses, 3)).body == part_body(
      "C4:1:one D4' G4:1:A E4:1:men' C4:1:two D4' G4:1:A E4:1:men' C4:1:three D4' G4:1:A E4:1:men"
    )
    expect director.get(put_hymn(director, "C4:1:a|b rest", 2)).body
      == part_body("C4:1:a rest C4:1:b rest")
  })
}

test "each verse has its own extender marks, and may carry on from the verse before" {
  with_server(() => {
    director = log_in("director")
    expect director.get(put_hymn(director, "C4:1:a|_ rest:1:-| D4:1:—|b E4:1:c-|", 2)).body
      == part_body("C4:1:a rest D4:1::a E4:1:c-' C4:1::c- rest D4:1:b E4")
  })
}

test "verses that don't suit the notes are refused, and change nothing" {
  with_server(() => {
    (director, ann) = (log_in("director"), volunteer("ann", "C3", "C6"))
    alto = put_part(director, add_piece(director, "Hymn"), "alto", "G4")
    passage = ask_and_get(ann, "G4")
    one_note = `{"notes":[{"pitch":"C4","beats":1,"words":WORDS}]}`
    mistakes: List<(Text, Text)> = [
      (part_body("C4 rest'", 2), "notes[1]"),
      (part_body("C4", 0), "verses"),
      (part_body("C4", 21), "verses"),
      (part_body("C4 D4:1:a|b", 3), "notes[1].words"),
      (part_body("C4:1:a|b"), "notes[0].words"),
      (part_body("C4 rest:1:|", 3), "notes[1].words"),
      (part_body("C4 rest:1:|la", 2), "notes[1]"),
      (part_body("C4 ".repeat(251), 20), "notes"),
      (one_note.replace("WORDS", "[]"), "notes[0].words"),
      (one_note.replace("WORDS", "[null]"), "notes[0].words[0]"),
      (one_note.replace("WORDS", json.encode(["a".repeat(101)])), "notes[0].words[0]"),
    ]

    for (body, field) in mistakes {
      refusal = director.put(alto, body)
      expect refusal.status() == 400 and refusal.text_at("field") == field
    }

    expect director.get(alto).body == part_body("G4") and ann.get(passage).status() == 200
    expect director.put(alto, one_note.replace("WORDS", `["a"]`)).status() == 200
    expect director.put(alto, part_body("C4 ".repeat(250), 20)).status() == 200
    expect director.get(alto).int_at("notes.size") == 5_000
  })
}

// Asks for work, expects this verse and duration, and returns the passage's path.
fn ask_for_verse(singer: TestClient, verse: Int, duration_ms: Int) -> Text {
  passage = ask(singer)
  expect passage.int_at("verse") == verse and passage.int_at("duration_ms") == duration_ms
  "/passages/{passage.text_at("id")}"
}

// The passages of `three_verses`. Only the first has the refrain.
fn ask_for_three_verses(singer: TestClient) -> List<Text> {
  [
    ask_for_verse(singer, 1, 4_000),
    ask_for_verse(singer, 2, 2_000),
    ask_for_verse(singer, 3, 2_000),
  ]
}

test "a hymn is shared out by verses, and its refrain is sung once" {
  with_server(() => {
    (director, ann) = (log_in("director"), volunteer("ann", "C3", "C6"))
    alto = put_hymn(director, three_verses, 3)
    passages = ask_for_three_verses(ann)
    expect ask_for(ann, "") == "409 no_work"
    expect ann.get(passages[0]).json_at("notes.3.breath") == "true"
    for at, passage in passages { expect accept(director, passage, "{at}.wav").status() == 200 }

    list = ann.get("{alto}/edit-list")
    expect list.json_at("finished") == "true" and list.int_at("duration_ms") == 12_000
    expect List.filled_by(6, clip => list.text_at("clips.{clip}.reference"))
      == ["0.wav", "0.wav", "1.wav", "0.wav", "2.wav", "0.wav"]
    expect of_clips(list, "take_from_ms") == [0, 2_000, 0, 2_000, 0, 2_000]
    expect of_clips(list, "verse") == [1, 1, 2, 2, 3, 3]
    expect list.json_at("clips.5.notes") == `{"from":10,"to":12}`
  })
}

test "a passage never runs into the next verse, as it would if they were entered as one" {
  with_server(() => {
    (director, ann) = (log_in("director"), volunteer("ann", "C3", "C6"))
    _ = put_hymn(director, "C4:1:a|b rest", 2)
    for verse in [1, 2] { _ = ask_for_verse(ann, verse, 1_000) }

    _ = put_part(director, add_piece(director, "Psalm"), "alto", "C4:1:a rest C4:1:b rest")
    _ = ask_for_verse(ann, 1, 3_000)
    expect ask_for(ann, "") == "409 no_work"
  })
}

test "when a verse is dropped, a later one's passage keeps its number, and its phrase moves up" {
  with_server(() => {
    (director, ann) = (log_in("director"), volunteer("ann", "C3", "C6"))
    alto = put_hymn(director, three_verses, 3)
    passages = ask_for_three_verses(ann)
    corrected = director.put(alto, part_body(three_verses.replace("two|", ""), 2))
    expect corrected.int_at("withdrawn.size") == 1
    expect passages[1].ends_with(corrected.text_at("withdrawn.0"))

    if each(false, true) {
      kill()
      start([])
    }

    expect passages.map(path => ann.get(path).status()) == [200, 404, 200]
    expect ann.get(passages[2]).int_at("verse") == 3
    list = ann.get("{alto}/edit-list")
    expect list.json_at("missing.2.notes") == `{"from":4,"to":6}`
    expect list.int_at("missing.2.verse") == 2
    expect passages[2].ends_with(list.text_at("missing.2.passage"))
  })
}

test "a part reads back short, and sending that again changes nothing" {
  with_server(() => {
    (director, ann) = (log_in("director"), volunteer("ann", "C3", "C6"))
    alto = put_hymn(director, three_verses, 3)
    _ = ask_for_three_verses(ann)
    (full, short) = (ann.get(alto).body, ann.get("{alto}?short=true").body)
    expect short
      == `{"verses":3,"notes":[{"pitch":"C4","beats":"1","words":["one","two","three"]},`
        + `{"pitch":"D4","beats":"1","words":"","breath":true},`
        + `{"pitch":"G4","beats":"1","words":"A"},{"pitch":"E4","beats":"1","words":"men"}]}`

    expect director.put(alto, short).json_at("withdrawn") == "[]"
    expect ann.get(alto).body == full and ann.get("{alto}?short=false").body == full
    expect ann.get("{alto}?short=true").body == short
  })
}

test "the short form has the breaths that were entered, and lists only the words that differ" {
  with_server(() => {
    director = log_in("director")
    alto = put_hymn(director, "C4:1:a|a|a' D4:1:_||- rest:1:|_| E4:1:b|_|b'", 3)
    expect director.get("{alto}?short=true").body == part_body("C4:1:a' D4 rest E4:1:b||b'", 3)

    plain = put_part(director, add_piece(director, "Psalm"), "alto", "C4:1:Glo rest E4")
    expect director.get("{plain}?short=true").body == part_body("C4:1:Glo rest E4", 1)
  })
}

test "a hymn that's read in full and sent back keeps its verses, unless their number is sent" {
  with_server(() => {
    (director, ann) = (log_in("director"), volunteer("ann", "C3", "C6"))
    alto = put_hymn(director, three_verses, 3)
    passages = ask_for_three_verses(ann)
    full = director.get(alto).body
    for body in [copy full, part_body(three_verses), part_body("G4")] {
      refusal = director.put(alto, body)
      expect refusal.status() == 409 and refusal.text_at("error") == "has_verses"
      expect refusal.text_at("message").contains("?short=true")
    }

    expect director.put(alto, full.replace(`{"notes"`, `{"verses":null,"notes"`)).text_at("field")
      == "verses"
    kept = director.get("{alto}?short=true")
    expect kept.int_at("verses") == 3 and kept.int_at("notes.size") == 4
    expect passages_of(ann) == passages

    as_one = director.put(alto, full.replace(`{"notes"`, `{"verses":1,"notes"`))
    expect as_one.status() == 200 and as_one.json_at("withdrawn") == "[]"
    joined = director.get("{alto}?short=true")
    expect joined.int_at("verses") == 1 and joined.int_at("notes.size") == 12
    expect director.put(alto, full).status() == 200
  })
}

// ## Moving a passage

// Ann has the passage "a b", which lasts three seconds, and "c" hasn't been requested.
data Rehearsal {
  director: TestClient,
  ann: TestClient,
  bob: TestClient,
  ann_id: Text,
  bob_id: Text,
  alto: Text,
  passage: Text,
}

fn rehearse() -> Rehearsal {
  director = log_in("director")
  (ann, bob) = (volunteer("ann", "C3", "C6"), volunteer("bob", "C3", "C6"))
  (ann_id, bob_id) = (id_of(director, "ann"), id_of(director, "bob"))
  alto = put_part(director, add_piece(director, "Hymn"), "alto", "C4:2:a D4:1:b rest:5 E4:4:c")
  passage = ask_and_get(ann, "C4:2:a D4:1:b")
  Rehearsal { director, ann, bob, ann_id, bob_id, alto, passage }
}

fn Rehearsal.move_to_bob(self) -> Reply {
  moved = move(@director, @passage, @bob_id)
  expect moved.status() == 200
  moved
}

// Expects a move to be refused with this status and code, and to change nothing. Returns why.
fn Rehearsal.expect_refusal(self, refusal: Str, send: fn() -> Reply) -> Text {
  before = ["/passages", "/singers"].map(path => @director.get(path).body)
  reply = send()
  expect "{reply.status()} {reply.text_at("error")}" == refusal
  expect ["/passages", "/singers"].map(path => @director.get(path).body) == before
  reply.text_at("message")
}

test "a move changes only the passage's singer, and its time goes with it" {
  with_server(() => {
    it = rehearse()
    (before, edit_list) = (it.ann.get(it.passage).body, it.ann.get("{it.alto}/edit-list").body)
    wait(1m)
    moved = it.move_to_bob()
    expect moved.text_at("singer") == it.bob_id
    expect moved.body == before.replace(it.ann_id, it.bob_id)

    if each(false, true) {
      kill()
      start([])
    }

    expect ms_left(it.ann) == 600_000 and ms_left(it.bob) == 597_000
    expect passages_of(it.ann) == []
    expect it.ann.get(it.passage).status() == 404 and it.ann.delete(it.passage).status() == 404
    expect passages_of(it.bob) == [it.passage] and it.bob.get(it.passage).body == moved.body
    expect it.ann.get("{it.alto}/edit-list").body == edit_list
  })
}

test "a moved passage's take counts for its new singer, and then it can't be moved" {
  with_server(() => {
    it = rehearse()
    _ = it.move_to_bob()
    expect accept(it.director, it.passage, "bob.wav").status() == 200
    expect [it.ann, it.bob].map(singer => singer.get("/me/offer").int_at("sung_ms")) == [0, 3_000]

    // The director has no offer, but the take comes first. An unknown singer comes before it.
    for singer in [it.ann_id, it.bob_id, id_of(it.director, "director")] {
      why = it.expect_refusal("409 already_accepted", () => move(it.director, it.passage, singer))
      expect why.contains("has a take")
    }

    _ = it.expect_refusal("404 no_such_singer", () => move(it.director, it.passage, "nobody"))
  })
}

test "a moved passage stays requested until its new singer hands it back" {
  with_server(() => {
    it = rehearse()
    _ = it.move_to_bob()
    expect it.ann.get(ask_and_get(it.ann, "E4:4:c")).int_at("duration_ms") == 4_000
    expect ask_for(it.ann, "") == "409 no_work"
    expect it.bob.delete(it.passage).status() == 204 and ms_left(it.bob) == 600_000
    _ = ask_and_get(it.ann, "C4:2:a D4:1:b")
  })
}

test "a moved passage outlasts its first singer's offer and account" {
  with_server(() => {
    it = rehearse()
    moved = it.move_to_bob()
    expect offer(it.ann, "C3", "C6", 0).json_at("withdrawn") == "[]"
    expect it.director.delete("/singers/{it.ann_id}").status() == 204
    wait(each(0s, 1m))  // Her rows are deleted in the background.
    expect it.bob.get("/passages?open=true").json_at("passages.0") == moved.body
    _ = it.expect_refusal("404 no_such_singer", () => move(it.director, it.passage, it.ann_id))
  })
}

test "a moved passage keeps its place in lists, and moving it again changes nothing" {
  with_server(() => {
    it = rehearse()
    later = ask_and_get(it.bob, "E4:4:c")
    for _ in 0..2 {
      _ = it.move_to_bob()
      expect passages_of(it.bob) == [it.passage, later] and ms_left(it.bob) == 593_000
      expect passages_of(it.director) == [it.passage, later]
    }
  })
}

test "a move takes the director, a passage and a singer, in that order" {
  with_server(() => {
    it = rehearse()
    for singer in [it.ann, it.bob] {
      _ = it.expect_refusal("403 forbidden", () => move(singer, it.passage, it.bob_id))
    }

    expect move(anonymous(), it.passage, it.bob_id).status() == 401
    no_singer = it.director.put("{it.passage}/singer", "\{}")
    expect no_singer.status() == 400 and no_singer.text_at("field") == "singer"
    for id in ["nobody", "", "bob", "{it.bob_id} ", "b".repeat(60_000)] {
      why = it.expect_refusal("404 no_such_singer", () => move(it.director, it.passage, id))
      expect why.contains("nobody in the choir")
    }

    why = it.expect_refusal("404 not_found", () => move(it.director, "/passages/unknown", "nobody"))
    expect why.contains("no such passage")
    expect passages_of(it.ann) == [it.passage]
  })
}

test "a passage is only moved to a singer who has made an offer, and has its notes in range" {
  with_server(() => {
    it = rehearse()
    (cy, cy_id) = (sign_up("cy"), id_of(it.director, "cy"))
    why = it.expect_refusal("409 no_offer", () => move(it.director, it.passage, cy_id))
    expect why.contains("hasn't given a range")

    for (lowest, highest, minutes) in [("C#4", "C6", 10), ("C3", "Db4", 10), ("C3", "C4", 0)] {
      _ = offer(cy, lowest, highest, minutes)
      expect it
        .expect_refusal("409 out_of_range", () => move(it.director, it.passage, cy_id))
        .contains("outside that singer's range")
    }

    _ = offer(cy, "C4", "D4", 1)
    expect move(it.director, it.passage, cy_id).status() == 200
  })
}

test "a passage is only moved to a singer who has the time, beside what they hold and have sung" {
  with_server(() => {
    it = rehearse()
    _ = put_part(it.director, add_piece(it.director, "Psalm"), "alto", "G4:30 rest:8 A4:27")
    _ = put_part(it.director, add_piece(it.director, "Amen"), "alto", "B4:1/64")
    _ = ask_and_get(it.ann, "E4:4:c")
    _ = offer(it.bob, "C3", "C6", 1)
    _ = accept(it.director, ask_and_get(it.bob, "G4:30"), "bob.wav")
    (_, short) = (ask_and_get(it.bob, "A4:27"), ask_and_get(it.bob, "B4:1/64"))
    expect it
      .expect_refusal("409 not_enough_minutes", () => move(it.director, it.passage, it.bob_id))
      .contains("longer than the time")

    // It now fits exactly, and he needs no more time to be given it again.
    _ = it.bob.delete(short)
    for _ in 0..2 {
      _ = it.move_to_bob()
      expect ms_left(it.bob) == 0
    }
  })
}

test "a smaller offer keeps a moved passage before one that was requested later" {
  with_server(() => {
    it = rehearse()
    _ = put_part(it.director, add_piece(it.director, "Psalm"), "alto", "G4:58")
    _ = ask_and_get(it.ann, "E4:4:c")
    later = ask_and_get(it.bob, "G4:58")
    _ = it.move_to_bob()
    expect later.ends_with(offer(it.bob, "C3", "C6", 1).text_at("withdrawn.0"))
    expect passages_of(it.bob) == [it.passage]
  })
}

test "a request that's repeated after a move gets its first reply, and doesn't undo the move" {
  with_server(() => {
    it = rehearse()
    first = ask_with_key(it.ann, 1)
    passage = "/passages/{first.text_at("id")}"
    expect move(it.director, passage, it.bob_id).status() == 200
    expect ask_with_key(it.ann, 1).body == first.body
    expect passages_of(it.ann) == [it.passage] and passages_of(it.bob) == [passage]
  })
}

test "a passage that's handed back as it's moved is either gone or the new singer's" {
  with_server(() => {
    it = rehearse()
    (moved, handed_back) = simulate(only: [], () => {
      tasks.all(() => move(it.director, it.passage, it.bob_id), () => it.ann.delete(it.passage))
    })

    outcome = (moved.status(), handed_back.status(), passages_of(it.director), ms_left(it.bob))
    expect outcome == (200, 404, [it.passage], 597_000) or outcome == (404, 204, [], 600_000)
  })
}

test "a passage that's moved as its take is accepted counts for whoever ends up with it" {
  with_server(() => {
    it = rehearse()
    (moved, _) = simulate(only: [], () => {
      tasks.all(
        () => move(it.director, it.passage, it.bob_id),
        () => accept(it.director, it.passage, "a.wav"),
      )
    })

    sung = [it.ann, it.bob].map(singer => singer.get("/me/offer").int_at("sung_ms"))
    outcome = (moved.status(), copy it.director.get(it.passage).text_at("singer"), sung)
    expect outcome == (200, it.bob_id, [0, 3_000]) or outcome == (409, it.ann_id, [3_000, 0])
  })
}

test "a singer who narrows their range or leaves during a move doesn't end up with the passage" {
  with_server(() => {
    it = rehearse()
    is_leaving = each(false, true)
    (moved, _) = simulate(only: [], () => {
      tasks.all(
        () => move(it.director, it.passage, it.bob_id),
        () => if is_leaving { it.bob.delete("/me") } else { offer(it.bob, "C3", "C4", 10) },
      )
    })

    wait(1m)
    if moved.status() == 200 {
      expect passages_of(it.director) == []
    } else {
      expect moved.text_at("error") == if is_leaving { "no_such_singer" } else { "out_of_range" }
      expect passages_of(it.ann) == [it.passage]
    }
  })
}

test "a singer who asks during a move isn't given more than their minutes" {
  with_server(() => {
    it = rehearse()
    _ = put_part(it.director, add_piece(it.director, "Psalm"), "alto", "G4:58")
    _ = ask_and_get(it.ann, "E4:4:c")
    _ = offer(it.bob, "C3", "C6", 1)
    (moved, asked) = simulate(only: [], () => {
      tasks.all(() => move(it.director, it.passage, it.bob_id), () => ask(it.bob))
    })

    outcome = (moved.status(), asked.status(), ms_left(it.bob))
    expect outcome == (200, 409, 57_000) or outcome == (409, 201, 2_000)
  })
}

test "whatever fails, just one singer has a passage that was being moved" {
  with_server(() => {
    it = rehearse()
    reply = simulate(() => move(it.director, it.passage, it.bob_id))

    is_moved = it.director.get(it.passage).text_at("singer") == it.bob_id
    if reply.end is :status(200) { expect is_moved }
    (holder, other) = if is_moved { (it.bob, it.ann) } else { (it.ann, it.bob) }
    expect passages_of(holder) == [it.passage] and ms_left(holder) == 597_000
    expect passages_of(other) == [] and ms_left(other) == 600_000
  })
}

// ## Privacy

test "a singer can't tell what another has offered, or whether they have" {
  set_time_limit(120s)
  two_worlds.run(with_server, worlds => {
    (director, ann, bo) = (log_in("director"), sign_up("ann"), volunteer("bo", "C4", "C5"))
    _ = put_part(director, add_piece(director, "Hymn"), "alto", "C4 rest:8 D4 rest:8 G5")
    _ = worlds.secretly(owner: ann, outsiders: [bo, anonymous()], () => offer(ann, "D4", "A5", 7))
    _ = ask_and_get(bo, "C4")
    _ = ask_and_get(bo, "D4")
    expect ask(bo).text_at("error") == "no_work"
  })
}

test "a refusal to show another singer's passage says nothing of their offer" {
  set_time_limit(120s)
  two_worlds.run(with_server, worlds => {
    (ann, bo) = (volunteer("ann", "C4", "C5"), volunteer("bo", "C4", "C5"))
    director = log_in("director")
    _ = put_part(director, add_piece(director, "Hymn"), "alto", "C4 rest:8 D4")
    hers = ask_and_get(ann, "C4")
    _ = worlds.secretly_either(
      ann,
      [bo],
      () => offer(ann, "C4", "C4", 1),
      () => offer(ann, "C2", "C6", 90),
    )
    expect bo.get(hers).status() == 404 and bo.delete(hers).status() == 404
  })
}

test "a singer can tell that a passage has been requested, but not of whom" {
  set_time_limit(120s)
  two_worlds.run(with_server, worlds => {
    director = log_in("director")
    alto = put_part(director, add_piece(director, "Hymn"), "alto", "C4 rest:8 D4 rest:8 E4")
    (ann, cy) = (volunteer("ann", "C4", "C5"), volunteer("cy", "C4", "C5"))
    bo = volunteer("bo", "C4", "C5")
    _ = ask_and_get(bo, "C4")
    _ = worlds.secretly_either(director, [bo, anonymous()], () => ask(ann), () => ask(cy))
    _ = ask_and_get(bo, "E4")

    theirs = "/passages/{bo.get("{alto}/edit-list").text_at("missing.1.passage")}"
    expect bo.get(theirs).status() == 404 and bo.delete(theirs).status() == 404
    worlds.also_get(["/passages?limit=1", "/passages?open=true"])
  })
}

test "a singer whose passage is moved can't tell to whom" {
  set_time_limit(120s)
  two_worlds.run(with_server, worlds => {
    it = rehearse()
    _ = volunteer("cy", "C3", "C6")
    cy_id = id_of(it.director, "cy")
    _ = worlds.secretly_either(
      it.director,
      [it.ann, anonymous()],
      () => move(it.director, it.passage, it.bob_id),
      () => move(it.director, it.passage, cy_id),
    )
    expect it.ann.get(it.passage).status() == 404 and it.ann.delete(it.passage).status() == 404
  })
}

// ## Failures, and every route

// Each singer is a customer, with one accepted take and one open passage.
fn set_up_singer(name: Str) -> Customer {
  (director, singer) = (log_in("director"), volunteer(name, "C4", "C5"))
  _ = put_hymn(director, "G5:1:a|b' A5:1:c", 2)  // This shows the tests a list of words.

  // Each verse is a passage, so there's still work however often the tests ask for it.
  verses = List.filled_by(60, verse => "C4:1:{verse} rest:8").join(" ")
  _ = put_part(director, add_piece(director, "Hymn"), "alto", verses)
  _ = accept(director, "/passages/{ask(singer).text_at("id")}", "{name}.wav")
  _ = move(director, "/passages/{ask(singer).text_at("id")}", id_of(director, name))
  visitor = join("{name}-visitor", "{name}-visitor password")
  _ = renew(as_user("{name}-visitor").with_login(visitor), "{name}-visitor")
  _ = director.delete("/singers/{visitor.text_at("id")}")
  spare = log_in(name)
  Customer {
    people: [singer],
    staff: [director],
    staff_only: [
      "POST PUT DELETE /pieces/*",
      "/singers/*",
      "/passages/:id/take",
      "/passages/:id/singer",
    ],
    leavers: [(spare, spare.new_request("POST", "/logout", ""))],
  }
}

test "no route lets a singer act as the director, or reach another's offer or passages" {
  set_time_limit(5m)

  // The whole choir shares the music and its edit lists, and anyone may ask to sing in any piece.
  access_test.run(with_server, set_up_singer, [
    :shared("/pieces/*"),
    :shared_input("POST /passages", "piece"),
  ])
}

test "no sequence of requests breaks a rule or causes a panic" (seed: request_search.Seed) {
  request_search.run(with_server, seed, set_up_singer)
}
