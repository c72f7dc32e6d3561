// Accepting, replacing and discarding takes.
import json
import tasks
import server/scenarios
import ./choir {
  accept, add_piece, ask, ask_and_get, bad_field, log_in, offer, put_part, sign_up, volunteer,
  with_server,
}

with scenarios

test "only the director accepts, replaces and discards a take" {
  with_server(() => {
    (director, ann) = (log_in("director"), volunteer("ann", "C4", "C5"))
    _ = put_part(director, add_piece(director, "Hymn"), "alto", "C4")
    passage = ask_and_get(ann, "C4")
    expect accept(ann, passage, "first.wav").status() == 403
    expect director.get("/passages?open=true").int_at("passages.size") == 1

    expect accept(director, passage, "first.wav").status() == 200
    expect accept(director, passage, "second.wav", 250).status() == 200
    expect ann.get(passage).json_at("take") == `{"reference":"second.wav","lead_in_ms":250}`
    expect director.get("/passages?open=true").int_at("passages.size") == 0
    expect ask(ann).text_at("error") == "no_work"

    expect ann.delete(passage).text_at("error") == "already_accepted"
    expect director.delete(passage).status() == 204
    expect accept(director, passage, "third.wav").status() == 404
    _ = ask_and_get(ann, "C4")
  })
}

test "one reference can't be the take of two passages, even if both are sent at once" {
  with_server(() => {
    (director, ann) = (log_in("director"), volunteer("ann", "C4", "C5"))
    _ = put_part(director, add_piece(director, "Hymn"), "alto", "C4 rest:8 D4")
    both = [ask_and_get(ann, "C4"), ask_and_get(ann, "D4")]
    replies =
      simulate(only: [], () => tasks.map(both, passage => accept(director, passage, "a.wav")))
    expect replies.count(reply => reply.status() == 200) == 1
    expect replies.count(reply => reply.contains("reference_in_use")) == 1
    expect accept(director, both[0], "a.wav ").text_at("field") == "reference"
  })
}

test "sung time is counted once, and stays spent" {
  with_server(() => {
    (director, ann) = (log_in("director"), sign_up("ann"))
    hymn = add_piece(director, "Hymn")
    _ = put_part(director, hymn, "alto", "C4:45")
    _ = offer(ann, "C4", "C5", 1)
    passage = ask_and_get(ann, "C4:45")
    for _ in 0..2 { expect accept(director, passage, "a.wav").status() == 200 }

    expect director.delete(hymn).status() == 204
    expect ann.get("/me/offer").int_at("ms_left") == 15_000
    expect offer(ann, "C4", "C5", 2).int_at("offer.ms_left") == 75_000
    expect offer(ann, "C4", "C5", 0).int_at("offer.ms_left") == 0
  })
}

test "whatever fails, a take and its singer's time are saved together" {
  with_server(() => {
    (director, ann) = (log_in("director"), volunteer("ann", "C4", "C5"))
    alto = put_part(director, add_piece(director, "Hymn"), "alto", "C4")
    passage = ask_and_get(ann, "C4")
    reply = simulate(() => accept(director, passage, "a.wav"))

    is_finished = ann.get("{alto}/edit-list").json_at("finished") == "true"
    if reply.end is :status(200) { expect is_finished }
    expect ann.get("/me/offer").int_at("sung_ms") == if is_finished { 1_000 } else { 0 }
  })
}

test "a reference is in use in every piece, just as it's spelled, until its take has gone" {
  with_server(() => {
    (director, ann) = (log_in("director"), volunteer("ann", "C3", "C6"))
    (hymn, psalm) = (add_piece(director, "Hymn"), add_piece(director, "Psalm"))
    for piece in [hymn, psalm] { _ = put_part(director, piece, "alto", "C4:1:a") }
    (first, second) = (ask_and_get(ann, "C4:1:a"), ask_and_get(ann, "C4:1:a"))

    expect accept(director, first, "a.wav").status() == 200
    refusal = accept(director, second, "a.wav")
    expect refusal.status() == 409 and refusal.text_at("error") == "reference_in_use"
    expect accept(director, second, "A.wav").status() == 200

    expect accept(director, first, "b.wav").status() == 200
    expect accept(director, second, "a.wav").status() == 200
    expect accept(director, second, "b.wav").status() == 409

    expect director.delete(hymn).status() == 204
    expect accept(director, second, "b.wav").status() == 200
  })
}

test "the passages that have takes are listed a page at a time" {
  with_server(() => {
    (director, ann) = (log_in("director"), volunteer("ann", "C3", "C6"))
    _ = put_part(director, add_piece(director, "Hymn"), "alto", "C4 rest:8 D4 rest:8 E4")
    passages = ["C4", "D4", "E4"].map(music => ask_and_get(ann, music))
    for at in [0, 2] {
      expect accept(director, passages[at], "{at}.wav").status() == 200
    }

    first = director.get("/passages?open=false&limit=1")
    last = director.get("/passages?open=false&limit=1&from={first.text_at("next")}")
    for (page, at) in [(first, 0), (last, 2)] {
      expect page.json_at("passages") == "[{director.get(passages[at]).body}]"
    }

    expect json.parse(last.body).at("next").opt_text() is none
    for limit in [0, 201] {
      expect bad_field(director.get("/passages?limit={limit}")) == "limit"
    }
  })
}

test "a reference may have 2,000 bytes, and a lead-in may last a day" {
  with_server(() => {
    (director, ann) = (log_in("director"), volunteer("ann", "C3", "C6"))
    _ = put_part(director, add_piece(director, "Hymn"), "alto", "C4")
    passage = ask_and_get(ann, "C4")
    expect accept(director, passage, "a".repeat(2_000)).status() == 200
    expect bad_field(accept(director, passage, "a".repeat(2_001))) == "reference"
    expect accept(director, passage, "a.wav", 86_400_000).status() == 200
    expect bad_field(accept(director, passage, "a.wav", 86_400_001)) == "lead_in_ms"
  })
}
