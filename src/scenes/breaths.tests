// Breaths, which end a phrase and take no time.
import server/scenarios
import ../shorthand { part_body }
import ./choir {
  accept, add_piece, ask_and_get, ask_for, log_in, of_clips, put_part, volunteer, with_server,
}

with scenarios

test "a breath is only shown where it's true, and a rest can't have one" {
  with_server(() => {
    director = log_in("director")
    alto = "{add_piece(director, "Hymn")}/parts/alto"
    typed = `{"notes":[{"pitch":"C4","beats":1,"breath":true},`
      + `{"pitch":"D4","beats":1,"breath":false},{"pitch":"rest","beats":1,"breath":false}]}`
    expect director.put(alto, typed).status() == 200

    refusal = director.put(alto, part_body("C4 rest'"))
    expect refusal.status() == 400 and refusal.text_at("field") == "notes[1]"
    expect director.get(alto).body
      == `{"notes":[{"pitch":"C4","beats":"1","words":"","breath":true},`
        + `{"pitch":"D4","beats":"1","words":""},{"pitch":"rest","beats":"1","words":""}]}`
  })
}

test "a high line between two breaths is left for someone else" {
  with_server(() => {
    (director, ann) = (log_in("director"), volunteer("ann", "C4", "C5"))
    music = "C4:1:a D4:1:b' A5:1:c G5:1:d' E4:1:e"
    alto = put_part(director, add_piece(director, "Hymn"), "alto", music)
    expect ann.get(ask_and_get(ann, "C4:1:a D4:1:b'")).int_at("duration_ms") == 2_000
    expect ann.get(ask_and_get(ann, "E4:1:e")).int_at("duration_ms") == 1_000
    expect ask_for(ann, "") == "409 no_work"

    list = ann.get("{alto}/edit-list")
    expect list.int_at("duration_ms") == 5_000 and list.int_at("missing.size") == 3
    expect list.json_at("missing.1.notes") == `{"from":2,"to":4}`
    expect list.json_at("missing.1.range") == `{"lowest":"G5","highest":"A5"}`
    expect not list.json_at("missing.1").contains("passage")
  })
}

test "a syllable is held over a breath, and the clips on either side meet exactly" {
  with_server(() => {
    (director, ann) = (log_in("director"), volunteer("ann", "C3", "C6"))
    hymn = add_piece(director, "Hymn", 70)
    alto = put_part(director, hymn, "alto", "C4:1:Glo' E4:1:_' D4:1:A' E4")
    passage = ask_and_get(ann, "C4:1:Glo' E4:1::Glo' D4:1:A' E4:1::A")
    expect accept(director, passage, "a.wav").int_at("duration_ms") == 3_429

    list = ann.get("{alto}/edit-list")
    expect of_clips(list, "at_ms") == [0, 858, 1_715, 2_572]
    expect of_clips(list, "duration_ms") == [858, 857, 857, 857]
  })
}

test "a line is asked for once, whether it ends at a breath, a rest or the end of any voice" {
  with_server(() => {
    (director, ann) = (log_in("director"), volunteer("ann", "C3", "C6"))
    (hymn, amen) = (add_piece(director, "Hymn"), "C4:1:A D4:1:men")
    alto = put_part(director, hymn, "alto", "{amen}' {amen} rest {amen}")
    tenor = put_part(director, hymn, "tenor", amen)
    passage = ask_and_get(ann, "{amen}'")
    expect ask_for(ann, "") == "409 no_work"
    expect accept(director, passage, "a.wav", 500).int_at("duration_ms") == 2_000

    list = ann.get("{alto}/edit-list")
    expect list.json_at("finished") == "true" and of_clips(list, "at_ms") == [0, 2_000, 5_000]
    expect of_clips(list, "take_from_ms") == [500, 500, 500]
    expect ann.get("{tenor}/edit-list").json_at("finished") == "true"
  })
}

test "changing a breath withdraws a passage only if that changes its phrases" {
  with_server(() => {
    (director, ann) = (log_in("director"), volunteer("ann", "C3", "C6"))
    alto = put_part(director, add_piece(director, "Hymn"), "alto", "C4' D4 E4")
    passage = ask_and_get(ann, "C4' D4 E4")
    expect director.put(alto, part_body("C4 rest D4 E4'")).json_at("withdrawn") == "[]"
    expect ann.get(passage).json_at("notes.0.breath") == "true"
    expect director.put(alto, part_body(each("C4' D4' E4", "C4 D4 E4"))).int_at("withdrawn.size")
      == 1
  })
}
