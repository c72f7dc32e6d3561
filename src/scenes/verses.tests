// Parts that are entered once and sung several times.
import json
import server/scenarios { kill, start, TestClient }
import ../shorthand { part_body }
import ./choir {
  accept, add_piece, ask, ask_and_get, ask_for, log_in, of_clips, passages_of, put_hymn, put_part,
  volunteer, with_server,
}

with scenarios

const three_verses = "C4:1:one|two|three D4' G4:1:A E4:1:men"

test "a part reads back with its verses written out, and a breath between them" {
  with_server(() => {
    director = log_in("director")
    expect director.get(put_hymn(director, three_verses, 3)).body == part_body(
      "C4:1:one D4' G4:1:A E4:1:men' C4:1:two D4' G4:1:A E4:1:men' C4:1:three D4' G4:1:A E4:1:men"
    )
    expect director.get(put_hymn(director, "C4:1:a|b rest", 2)).body
      == part_body("C4:1:a rest C4:1:b rest")
  })
}

test "each verse has its own extender marks, and may carry on from the verse before" {
  with_server(() => {
    director = log_in("director")
    expect director.get(put_hymn(director, "C4:1:a|_ rest:1:-| D4:1:—|b E4:1:c-|", 2)).body
      == part_body("C4:1:a rest D4:1::a E4:1:c-' C4:1::c- rest D4:1:b E4")
  })
}

test "verses that don't suit the notes are refused, and change nothing" {
  with_server(() => {
    (director, ann) = (log_in("director"), volunteer("ann", "C3", "C6"))
    alto = put_part(director, add_piece(director, "Hymn"), "alto", "G4")
    passage = ask_and_get(ann, "G4")
    one_note = `{"notes":[{"pitch":"C4","beats":1,"words":WORDS}]}`
    mistakes: List<(Text, Text)> = [
      (part_body("C4 rest'", 2), "notes[1]"),
      (part_body("C4", 0), "verses"),
      (part_body("C4", 21), "verses"),
      (part_body("C4 D4:1:a|b", 3), "notes[1].words"),
      (part_body("C4:1:a|b"), "notes[0].words"),
      (part_body("C4 rest:1:|", 3), "notes[1].words"),
      (part_body("C4 rest:1:|la", 2), "notes[1]"),
      (part_body("C4 ".repeat(251), 20), "notes"),
      (one_note.replace("WORDS", "[]"), "notes[0].words"),
      (one_note.replace("WORDS", "[null]"), "notes[0].words[0]"),
      (one_note.replace("WORDS", json.encode(["a".repeat(101)])), "notes[0].words[0]"),
    ]

    for (body, field) in mistakes {
      refusal = director.put(alto, body)
      expect refusal.status() == 400 and refusal.text_at("field") == field
    }

    expect director.get(alto).body == part_body("G4") and ann.get(passage).status() == 200
    expect director.put(alto, one_note.replace("WORDS", `["a"]`)).status() == 200
    expect director.put(alto, part_body("C4 ".repeat(250), 20)).status() == 200
    expect director.get(alto).int_at("notes.size") == 5_000
  })
}

// Asks for work, expects this verse and duration, and returns the passage's path.
fn ask_for_verse(singer: TestClient, verse: Int, duration_ms: Int) -> Text {
  passage = ask(singer)
  expect passage.int_at("verse") == verse and passage.int_at("duration_ms") == duration_ms
  "/passages/{passage.text_at("id")}"
}

// The passages of `three_verses`. Only the first has the refrain.
fn ask_for_three_verses(singer: TestClient) -> List<Text> {
  [
    ask_for_verse(singer, 1, 4_000),
    ask_for_verse(singer, 2, 2_000),
    ask_for_verse(singer, 3, 2_000),
  ]
}

test "a hymn is shared out by verses, and its refrain is sung once" {
  with_server(() => {
    (director, ann) = (log_in("director"), volunteer("ann", "C3", "C6"))
    alto = put_hymn(director, three_verses, 3)
    passages = ask_for_three_verses(ann)
    expect ask_for(ann, "") == "409 no_work"
    expect ann.get(passages[0]).json_at("notes.3.breath") == "true"
    for at, passage in passages { expect accept(director, passage, "{at}.wav").status() == 200 }

    list = ann.get("{alto}/edit-list")
    expect list.json_at("finished") == "true" and list.int_at("duration_ms") == 12_000
    expect List.filled_by(6, clip => list.text_at("clips.{clip}.reference"))
      == ["0.wav", "0.wav", "1.wav", "0.wav", "2.wav", "0.wav"]
    expect of_clips(list, "take_from_ms") == [0, 2_000, 0, 2_000, 0, 2_000]
    expect of_clips(list, "verse") == [1, 1, 2, 2, 3, 3]
    expect list.json_at("clips.5.notes") == `{"from":10,"to":12}`
  })
}

test "a passage never runs into the next verse, as it would if they were entered as one" {
  with_server(() => {
    (director, ann) = (log_in("director"), volunteer("ann", "C3", "C6"))
    _ = put_hymn(director, "C4:1:a|b rest", 2)
    for verse in [1, 2] { _ = ask_for_verse(ann, verse, 1_000) }

    _ = put_part(director, add_piece(director, "Psalm"), "alto", "C4:1:a rest C4:1:b rest")
    _ = ask_for_verse(ann, 1, 3_000)
    expect ask_for(ann, "") == "409 no_work"
  })
}

test "when a verse is dropped, a later one's passage keeps its number, and its phrase moves up" {
  with_server(() => {
    (director, ann) = (log_in("director"), volunteer("ann", "C3", "C6"))
    alto = put_hymn(director, three_verses, 3)
    passages = ask_for_three_verses(ann)
    corrected = director.put(alto, part_body(three_verses.replace("two|", ""), 2))
    expect corrected.int_at("withdrawn.size") == 1
    expect passages[1].ends_with(corrected.text_at("withdrawn.0"))

    if each(false, true) {
      kill()
      start([])
    }

    expect passages.map(path => ann.get(path).status()) == [200, 404, 200]
    expect ann.get(passages[2]).int_at("verse") == 3
    list = ann.get("{alto}/edit-list")
    expect list.json_at("missing.2.notes") == `{"from":4,"to":6}`
    expect list.int_at("missing.2.verse") == 2
    expect passages[2].ends_with(list.text_at("missing.2.passage"))
  })
}

test "a part reads back short, and sending that again changes nothing" {
  with_server(() => {
    (director, ann) = (log_in("director"), volunteer("ann", "C3", "C6"))
    alto = put_hymn(director, three_verses, 3)
    _ = ask_for_three_verses(ann)
    (full, short) = (ann.get(alto).body, ann.get("{alto}?short=true").body)
    expect short
      == `{"verses":3,"notes":[{"pitch":"C4","beats":"1","words":["one","two","three"]},`
        + `{"pitch":"D4","beats":"1","words":"","breath":true},`
        + `{"pitch":"G4","beats":"1","words":"A"},{"pitch":"E4","beats":"1","words":"men"}]}`

    expect director.put(alto, short).json_at("withdrawn") == "[]"
    expect ann.get(alto).body == full and ann.get("{alto}?short=false").body == full
    expect ann.get("{alto}?short=true").body == short
  })
}

test "the short form has the breaths that were entered, and lists only the words that differ" {
  with_server(() => {
    director = log_in("director")
    alto = put_hymn(director, "C4:1:a|a|a' D4:1:_||- rest:1:|_| E4:1:b|_|b'", 3)
    expect director.get("{alto}?short=true").body == part_body("C4:1:a' D4 rest E4:1:b||b'", 3)

    plain = put_part(director, add_piece(director, "Psalm"), "alto", "C4:1:Glo rest E4")
    expect director.get("{plain}?short=true").body == part_body("C4:1:Glo rest E4", 1)
  })
}

test "a hymn that's read in full and sent back keeps its verses, unless their number is sent" {
  with_server(() => {
    (director, ann) = (log_in("director"), volunteer("ann", "C3", "C6"))
    alto = put_hymn(director, three_verses, 3)
    passages = ask_for_three_verses(ann)
    full = director.get(alto).body
    for body in [copy full, part_body(three_verses), part_body("G4")] {
      refusal = director.put(alto, body)
      expect refusal.status() == 409 and refusal.text_at("error") == "has_verses"
      expect refusal.text_at("message").contains("?short=true")
    }

    expect director.put(alto, full.replace(`{"notes"`, `{"verses":null,"notes"`)).text_at("field")
      == "verses"
    kept = director.get("{alto}?short=true")
    expect kept.int_at("verses") == 3 and kept.int_at("notes.size") == 4
    expect passages_of(ann) == passages

    as_one = director.put(alto, full.replace(`{"notes"`, `{"verses":1,"notes"`))
    expect as_one.status() == 200 and as_one.json_at("withdrawn") == "[]"
    joined = director.get("{alto}?short=true")
    expect joined.int_at("verses") == 1 and joined.int_at("notes.size") == 12
    expect director.put(alto, full).status() == 200
  })
}
