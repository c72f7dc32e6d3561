// A singer's range and minutes, and changing them.
import tasks
import server/scenarios
import ./choir {
  accept, add_piece, ask, ask_and_get, ask_with_key, bad_field, log_in, offer, passages_of,
  put_part, sign_up, volunteer, with_server,
}

with scenarios

test "a singer's offer is seen by them and the director" {
  with_server(() => {
    (director, ann, bo) = (log_in("director"), sign_up("ann"), sign_up("bo"))
    expect offer(ann, "G3", "Eb5", 10).status() == 200
    expect ann.get("/me/offer").text_at("range.highest") == "Eb5"
    expect bo.get("/me/offer").status() == 404 and bo.get("/singers").status() == 403

    singers = director.get("/singers")
    expect singers.int_at("singers.size") == 3 and singers.text_at("singers.1.name") == "ann"
    expect singers.int_at("singers.1.offer.minutes") == 10
  })
}

test "an offer needs a range that's the right way up, and minutes that aren't negative" {
  with_server(() => {
    ann = sign_up("ann")
    expect offer(ann, "C5", "C4", 10).text_at("field") == "range"
    expect offer(ann, "C4", "C5", -1).text_at("field") == "minutes"
    expect offer(ann, "C4", "C4", 0).status() == 200
  })
}

test "a smaller offer withdraws the open passages that no longer fit" {
  with_server(() => {
    (director, ann) = (log_in("director"), volunteer("ann", "C4", "A5"))
    _ = put_part(
      director,
      add_piece(director, "Hymn"),
      "alto",
      "A5:40 rest G5:40 rest C4:40 rest D4:40",
    )
    passages = ["A5:40", "G5:40", "C4:40", "D4:40"].map(music => ask_and_get(ann, music))
    expect accept(director, passages[0], "a.wav").status() == 200

    lower = offer(ann, "C4", "E5", 2)
    expect lower.int_at("withdrawn.size") == 1
      and passages[1].ends_with(lower.text_at("withdrawn.0"))

    expect offer(ann, "C4", "A5", 2).int_at("withdrawn.size") == 0
    expect ask(ann).text_at("error") == "no_work"

    expect offer(ann, "C4", "A5", 1).int_at("withdrawn.size") == 2
    expect passages.map(path => ann.get(path).status()) == [200, 404, 404, 404]
  })
}

test "a singer who asks while narrowing their range ends with nothing outside it" {
  with_server(() => {
    (director, ann) = (log_in("director"), volunteer("ann", "C4", "A5"))
    _ = put_part(director, add_piece(director, "Hymn"), "alto", "A5")
    (_, lower) =
      simulate(only: [], () => tasks.all(() => ask(ann), () => offer(ann, "C4", "C5", 10)))
    expect lower.status() == 200 and ann.get("/passages").int_at("passages.size") == 0
  })
}

test "an offer may have 10,000 minutes" {
  with_server(() => {
    ann = sign_up("ann")
    expect offer(ann, "C3", "C6", 10_000).status() == 200
    expect bad_field(offer(ann, "C3", "C6", 10_001)) == "minutes"
  })
}

test "a request that's repeated gets its first reply, though a new range withdrew that passage" {
  with_server(() => {
    (director, ann) = (log_in("director"), volunteer("ann", "C3", "C6"))
    _ = put_part(director, add_piece(director, "Hymn"), "alto", "C4")
    first = ask_with_key(ann, 1)
    expect offer(ann, "D4", "C6", 10).text_at("withdrawn.0") == first.text_at("id")

    again = ask_with_key(ann, 1)
    expect again.status() == 201 and again.body == first.body
    expect ann.get("/passages/{first.text_at("id")}").status() == 404 and passages_of(ann) == []
  })
}
