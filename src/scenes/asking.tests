// Asking for work, and seeing or handing back the passages that are given.
import tasks
import server/scenarios
import ./choir {
  accept, add_piece, ask, ask_and_get, ask_for, ask_with_key, log_in, offer, put_part, sign_up,
  volunteer, with_server,
}

with scenarios

test "each singer gets what's in their range, and a unison phrase is asked for once" {
  with_server(() => {
    director = log_in("director")
    hymn = add_piece(director, "Hymn")
    _ = put_part(director, hymn, "alto", "C4:1:Sing rest G3:1:low")
    _ = put_part(director, hymn, "soprano", "C4:1:Sing rest G5:1:high")
    (high, low) = (volunteer("ann", "C4", "A5"), volunteer("bo", "F3", "D5"))

    _ = ask_and_get(high, "C4:1:Sing")
    _ = ask_and_get(high, "G5:1:high")
    expect ask(high).text_at("error") == "no_work"
    _ = ask_and_get(low, "G3:1:low")
    expect ask(low).text_at("error") == "no_work"
    expect ask(director).text_at("error") == "no_offer"
  })
}

test "a singer's minutes are shared between all their passages" {
  with_server(() => {
    (director, ann) = (log_in("director"), sign_up("ann"))
    _ = put_part(director, add_piece(director, "First"), "alto", "C4:40")
    _ = put_part(director, add_piece(director, "Second"), "alto", "D4:21 rest E4:20")
    _ = offer(ann, "C4", "C5", 1)
    _ = ask_and_get(ann, "C4:40")
    _ = ask_and_get(ann, "E4:20")
    expect ask(ann).text_at("error") == "no_work"
  })
}

test "a singer may ask for one piece or one voice" {
  with_server(() => {
    (director, ann) = (log_in("director"), volunteer("ann", "C3", "C5"))
    (hymn, psalm) = (add_piece(director, "Hymn"), add_piece(director, "Psalm"))
    for piece in [hymn, psalm] {
      _ = put_part(director, piece, "alto", "C4")
      _ = put_part(director, piece, "tenor", "G3")
    }

    tenor = ann.post("/passages?voice=tenor", "")
    expect tenor.text_at("title") == "Hymn" and tenor.text_at("voice") == "tenor"
    expect ann.post("/passages?piece={psalm.trim_prefix("/pieces/")}", "").text_at("title")
      == "Psalm"
    expect ann.post("/passages?piece=unknown", "").status() == 404
  })
}

test "a voice is asked for in any capitals, and one that no piece has isn't found" {
  with_server(() => {
    (director, ann) = (log_in("director"), volunteer("ann", "C3", "C6"))
    hymn = add_piece(director, "Hymn")
    _ = put_part(director, hymn, "Tenor", "C4:1:t")
    _ = put_part(director, hymn, "alto", "C4:1:a")
    expect ask_for(ann, "voice=TENOR") == "Tenor"
    expect ask_for(ann, "voice=tenor") == "409 no_work"
    expect ask_for(ann, "voice=tenner") == "404 no_such_voice"
    expect ask_for(ann, "voice=") == "alto"
  })
}

test "a voice's name has to match exactly, but for the case of A to Z" {
  with_server(() => {
    (director, ann) = (log_in("director"), volunteer("ann", "C3", "C6"))
    _ = put_part(director, add_piece(director, "Hymn"), "T%C3%A9nor%5B", "C4")
    for other in ["T%C3%89NOR%5B", "Tenor%5B", "T%C3%A9nor%7B", "T%C3%A9nor", "T%C3%A9nor%5B%20"] {
      expect ask_for(ann, "voice={other}") == "404 no_such_voice"
    }

    expect ask_for(ann, "voice=t%C3%A9NOR%5B") == "Ténor["
  })
}

test "a voice is only looked for in the piece that's named, after the piece and before the offer" {
  with_server(() => {
    (director, ann) = (log_in("director"), volunteer("ann", "C3", "C6"))
    expect ask_for(ann, "voice=bass") == "404 no_such_voice"
    expect ask_for(ann, "voice=") == "409 no_work"

    hymn = add_piece(director, "Hymn")
    _ = put_part(director, hymn, "alto", "C4:1:a")
    _ = put_part(director, add_piece(director, "Psalm"), "Bass", "C3:1:b")
    in_hymn = "piece={hymn.trim_prefix("/pieces/")}"
    for singer in [ann, director] {
      expect ask_for(singer, "voice=bass&piece=unknown") == "404 not_found"
      expect ask_for(singer, "voice=bass&{in_hymn}") == "404 no_such_voice"
    }

    expect ask_for(director, "voice=bass") == "409 no_offer"
    expect ask_for(ann, "voice=bass") == "Bass"
  })
}

test "two voices that differ only in case are two parts, and asking for one covers both" {
  with_server(() => {
    (director, ann) = (log_in("director"), volunteer("ann", "C3", "C6"))
    hymn = add_piece(director, "Hymn")
    _ = put_part(director, hymn, "alto", "C4:1:a")
    _ = put_part(director, hymn, "Alto", "D4:1:b")
    expect ann.get("{hymn}/parts/ALTO").status() == 404
    expect List.filled_by(3, _ => ask_for(ann, "voice=alto")) == ["Alto", "alto", "409 no_work"]
  })
}

test "work comes in the alphabetical order of the voices, though they're listed capitals first" {
  with_server(() => {
    (director, ann) = (log_in("director"), volunteer("ann", "C3", "C6"))
    hymn = add_piece(director, "Hymn")
    _ = put_part(director, hymn, "Tenor", "C4:1:t")
    _ = put_part(director, hymn, "alto", "C4:1:a")
    expect List.filled_by(2, _ => ask(ann).text_at("voice")) == ["alto", "Tenor"]
    expect ann.get(hymn).json_at("voices") == `["Tenor","alto"]`
  })
}

test "singers who ask at the same time never get the same music, or more than they offered" {
  with_server(() => {
    (director, ann, bo) = (log_in("director"), sign_up("ann"), sign_up("bo"))
    _ = put_part(
      director,
      add_piece(director, "Hymn"),
      "alto",
      "C4:40 rest C4:40 rest D4:40 rest E4:40",
    )
    for singer in [ann, bo] { _ = offer(singer, "C4", "C5", 1) }

    replies = simulate(only: [], () => tasks.map([ann, ann, bo, bo], singer => ask(singer)))
    given = replies.filter(reply => reply.status() == 201)
    expect given.map(reply => reply.text_at("notes.0.pitch")).sorted() == ["C4", "D4"]
    expect given[0].text_at("singer") != given[1].text_at("singer")
    expect replies.count(reply => reply.contains("no_work")) == 2
  })
}

test "a passage is seen by its singer and the director, and nobody else" {
  with_server(() => {
    director = log_in("director")
    hymn = add_piece(director, "Hymn")
    _ = put_part(director, hymn, "alto", "C4 rest:8 D4")
    (ann, bo) = (volunteer("ann", "C4", "C5"), volunteer("bo", "C4", "C5"))
    (hers, _) = (ask_and_get(ann, "C4"), ask_and_get(bo, "D4"))
    expect ann.get(hers).int_at("duration_ms") == 1_000 and director.get(hers).status() == 200
    expect bo.get(hers).status() == 404 and bo.delete(hers).status() == 404
    expect bo.get("/passages").int_at("passages.size") == 1

    first_page = director.get("/passages?limit=1")
    second_page = director.get("/passages?from={first_page.text_at("next")}")
    expect first_page.text_at("passages.0.notes.0.pitch") == "C4"
    expect second_page.text_at("passages.0.notes.0.pitch") == "D4"

    expect director.delete(hymn).status() == 204
    expect director.get("/passages").int_at("passages.size") == 0
  })
}

test "a passage that's handed back or withdrawn frees its music and its minutes" {
  with_server(() => {
    (director, ann) = (log_in("director"), sign_up("ann"))
    _ = put_part(director, add_piece(director, "Hymn"), "alto", "C4:60")
    _ = offer(ann, "C4", "C5", 1)
    expect ann.delete(ask_and_get(ann, "C4:60")).status() == 204
    expect director.delete(ask_and_get(ann, "C4:60")).status() == 204
    _ = ask_and_get(volunteer("bo", "C4", "C5"), "C4:60")
  })
}

test "a singer's minutes are counted at each piece's own tempo" {
  with_server(() => {
    (director, ann) = (log_in("director"), sign_up("ann"))
    _ = put_part(director, add_piece(director, "Slow", 30), "alto", "C4:31 rest:8 D4:10")
    _ = put_part(director, add_piece(director, "Fast", 150), "alto", "E4:101 rest:8 F4:100")
    _ = offer(ann, "C4", "C5", 1)

    // At a beat a second, the C would fit and the F wouldn't.
    (slow, fast) = (ask_and_get(ann, "D4:10"), ask_and_get(ann, "F4:100"))
    expect ann.get(slow).int_at("tempo") == 30 and ann.get(slow).int_at("duration_ms") == 20_000
    expect ann.get(fast).int_at("tempo") == 150 and ann.get(fast).int_at("duration_ms") == 40_000
    expect ask(ann).text_at("error") == "no_work"

    _ = accept(director, slow, "slow.wav")
    expect ann.get("/me/offer").int_at("sung_ms") == 20_000
  })
}

test "whatever fails, a passage that was given is kept, and a retry doesn't give another" {
  with_server(() => {
    (director, ann) = (log_in("director"), volunteer("ann", "C4", "C5"))
    _ = put_part(director, add_piece(director, "Hymn"), "alto", "C4 rest:8 D4 rest:8 E4")
    replies = simulate(() => tasks.map_index(2, key => ask_with_key(ann, key)))

    saved = ann.get("/passages")
    for reply in replies {
      if reply.end is :status(201) { expect saved.contains(reply.text_at("id")) }
    }

    expect tasks.map_index(2, key => ask_with_key(ann, key)).all(reply => reply.status() == 201)
    expect ann.get("/passages").int_at("passages.size") == 2
  })
}

test "a request for work ignores a body, and any other query field" {
  with_server(() => {
    (director, ann) = (log_in("director"), volunteer("ann", "C3", "C6"))
    hymn = add_piece(director, "Hymn")
    _ = put_part(director, hymn, "alto", "C4 rest:8 D4")
    _ = put_part(director, hymn, "bass", "C3")
    expect ann.post("/passages", `{"voice": "bass"}`).text_at("voice") == "alto"
    expect ask_for(ann, "Voice=bass") == "alto"
  })
}
