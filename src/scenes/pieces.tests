// Adding pieces, and entering, correcting and deleting their parts.
import server/scenarios { anonymous }
import ../shorthand { part_body }
import ./choir {
  accept, add_piece, ask_and_get, bad_field, log_in, post_piece, put_part, sign_up, volunteer,
  with_server,
}

with scenarios

test "only the director adds a piece, and it needs a title and a tempo" {
  with_server(() => {
    director = log_in("director")
    hymn = `{"title":"Hymn","tempo":60}`
    expect director.post("/pieces", hymn).text_at("title") == "Hymn"
    expect sign_up("ann").post("/pieces", hymn).status() == 403
    expect anonymous().post("/pieces", hymn).status() == 401
    expect director.post("/pieces", `{"title":"","tempo":60}`).text_at("field") == "title"
    expect director.post("/pieces", `{"title":"Hymn","tempo":0}`).text_at("field") == "tempo"
  })
}

test "a part is entered, corrected and deleted" {
  with_server(() => {
    (director, ann) = (log_in("director"), sign_up("ann"))
    hymn = add_piece(director, "Hymn")
    alto = put_part(director, hymn, "alto", "Bb3:3/2:A C4:1/2 rest D4:2:men")
    expect ann.get(alto).body == part_body("Bb3:3/2:A C4:1/2 rest D4:2:men")
    expect ann.get("/pieces").json_at("pieces.0.voices") == `["alto"]`

    _ = put_part(director, hymn, "alto", "B3")
    expect ann.get(alto).body == part_body("B3")

    expect director.delete(alto).status() == 200 and director.delete(alto).status() == 404
    expect ann.get(hymn).int_at("voices.size") == 0
  })
}

test "a voice's name may have a slash, as a shared line's often does" {
  with_server(() => {
    (director, ann) = (log_in("director"), volunteer("ann", "C3", "C4"))
    hymn = add_piece(director, "Hymn")
    men = put_part(director, hymn, "Tenor%2FBass", "G3")
    expect ann.get(hymn).json_at("voices") == `["Tenor/Bass"]`
    expect ann.get(men).body == part_body("G3")
    expect ann.post("/passages?voice=Tenor%2FBass", "").text_at("voice") == "Tenor/Bass"
    expect ann.get("{men}/edit-list").int_at("missing.size") == 1
    expect director.delete(men).int_at("withdrawn.size") == 1
  })
}

test "a deleted piece takes its parts with it" {
  with_server(() => {
    director = log_in("director")
    hymn = add_piece(director, "Hymn")
    alto = put_part(director, hymn, "alto", "C4")
    expect director.delete(hymn).status() == 204
    expect director.get(hymn).status() == 404 and director.get(alto).status() == 404
    expect director.put(alto, part_body("C4")).status() == 404
  })
}

test "deleting a piece leaves another's parts, takes and open passages alone" {
  with_server(() => {
    (director, ann) = (log_in("director"), volunteer("ann", "C4", "C5"))
    alto = put_part(director, add_piece(director, "Hymn"), "alto", "C4 rest:8 D4")
    _ = accept(director, ask_and_get(ann, "C4"), "a.wav")
    _ = ask_and_get(ann, "D4")
    before = ann.get("{alto}/edit-list").body

    psalm = add_piece(director, "Psalm")
    _ = put_part(director, psalm, "alto", "C4 rest:8 D4")
    _ = ask_and_get(ann, "C4")
    expect director.delete(psalm).status() == 204
    expect ann.get("{alto}/edit-list").body == before
  })
}

test "a mistake in a part is refused, and the reply says where it is" {
  with_server(() => {
    director = log_in("director")
    alto = "{add_piece(director, "Hymn")}/parts/alto"
    typo = director.put(alto, `{"notes":[{"pitch":"C4","beats":1},{"pitch":"H4","beats":1}]}`)
    expect typo.status() == 400 and typo.text_at("field") == "notes[1].pitch"
    expect director.put(alto, part_body("")).contains("must have a sung note")
    expect director.put(alto, part_body("rest:4")).contains("must have a sung note")
    expect director.put(alto, part_body("C4 ".repeat(5_001))).contains("more than 5,000")
    expect director.put("{alto}{"o".repeat(40)}", part_body("C4")).text_at("field") == "voice"
  })
}

test "a length that ends in a dot is refused, and isn't read without it" {
  with_server(() => {
    director = log_in("director")
    hymn = add_piece(director, "Hymn")
    alto = "{hymn}/parts/alto"
    for dotted in ["2.", "1.", "4.", "1/4."] {
      for at, written in ["C4:{dotted}:a", "C4:1:a rest:{dotted}"] {
        refusal = director.put(alto, part_body(written))
        expect refusal.status() == 400 and refusal.text_at("field") == "notes[{at}].beats"
      }
    }

    expect director.get(hymn).json_at("voices") == "[]"
    expect director.put(alto, part_body("C4:2 C4:2.0 C4:2.5 C4:.5 C4:3/2")).status() == 200
    shown = director.get(alto)
    expect List.filled_by(5, at => shown.text_at("notes.{at}.beats"))
      == ["2", "2", "5/2", "1/2", "3/2"]
  })
}

test "a correction keeps the takes that are still right, and asks only for what changed" {
  with_server(() => {
    (director, ann) = (log_in("director"), volunteer("ann", "C4", "C5"))
    hymn = add_piece(director, "Hymn")
    alto = put_part(director, hymn, "alto", "C4 rest D4 rest:8 E4 rest F4 rest:8 G4")
    _ = accept(director, ask_and_get(ann, "C4 rest D4"), "a.wav")
    (outdated, unaffected) = (ask_and_get(ann, "E4 rest F4"), ask_and_get(ann, "G4"))

    corrected = director.put(alto, part_body("C4 rest Db4 rest:8 E4 rest F#4 rest:8 G4"))
    expect corrected.int_at("withdrawn.size") == 1
      and outdated.ends_with(corrected.text_at("withdrawn.0"))
    expect ann.get(unaffected).status() == 200
    expect ann.get("{alto}/edit-list").int_at("clips.size") == 1
    _ = ask_and_get(ann, "Db4")
    _ = ask_and_get(ann, "E4 rest F#4")

    // Even deleting the part loses no accepted take.
    expect director.delete(alto).int_at("withdrawn.size") == 3
    _ = put_part(director, hymn, "alto", "C4 rest D4")
    expect ann.get("{alto}/edit-list").json_at("finished") == "true"
  })
}

test "a title may have 200 bytes, and a tempo is from 20 to 400" {
  with_server(() => {
    director = log_in("director")
    expect post_piece(director, "é".repeat(100)).status() == 201
    expect bad_field(post_piece(director, "é".repeat(100) + "a")) == "title"
    for tempo in [20, 400] { expect post_piece(director, "Hymn", tempo).status() == 201 }
    for tempo in [19, 401] {
      expect bad_field(post_piece(director, "Hymn", tempo)) == "tempo"
    }
  })
}

test "a part is refused for its voice, then for its words, and only then for its piece" {
  with_server(() => {
    director = log_in("director")
    (alto, music) = ("/pieces/unknown/parts/alto", "C4:1:a|b")
    expect bad_field(director.put("{alto}%20", part_body(music))) == "voice"
    expect bad_field(director.put(alto, part_body(music))) == "notes[0].words"
    refusal = director.put(alto, part_body(music, 2))
    expect refusal.status() == 404 and refusal.text_at("error") == "not_found"
  })
}
