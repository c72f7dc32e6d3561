// Each scene is played twice, with different secrets, and outsiders have to be told the same.
import server/scenarios { anonymous }
import server/two_worlds
import ./choir {
  add_piece, ask, ask_and_get, log_in, offer, put_part, sign_up, volunteer, with_server,
}

with scenarios

test "a singer can't tell what another has offered, or whether they have" {
  set_time_limit(120s)
  two_worlds.run(with_server, worlds => {
    (director, ann, bo) = (log_in("director"), sign_up("ann"), volunteer("bo", "C4", "C5"))
    _ = put_part(director, add_piece(director, "Hymn"), "alto", "C4 rest:8 D4 rest:8 G5")
    _ = worlds.secretly(owner: ann, outsiders: [bo, anonymous()], () => offer(ann, "D4", "A5", 7))
    _ = ask_and_get(bo, "C4")
    _ = ask_and_get(bo, "D4")
    expect ask(bo).text_at("error") == "no_work"
  })
}

test "a refusal to show another singer's passage says nothing of their offer" {
  set_time_limit(120s)
  two_worlds.run(with_server, worlds => {
    (ann, bo) = (volunteer("ann", "C4", "C5"), volunteer("bo", "C4", "C5"))
    director = log_in("director")
    _ = put_part(director, add_piece(director, "Hymn"), "alto", "C4 rest:8 D4")
    hers = ask_and_get(ann, "C4")
    _ = worlds.secretly_either(
      ann,
      [bo],
      () => offer(ann, "C4", "C4", 1),
      () => offer(ann, "C2", "C6", 90),
    )
    expect bo.get(hers).status() == 404 and bo.delete(hers).status() == 404
  })
}

test "a singer can tell that a passage has been requested, but not of whom" {
  set_time_limit(120s)
  two_worlds.run(with_server, worlds => {
    director = log_in("director")
    alto = put_part(director, add_piece(director, "Hymn"), "alto", "C4 rest:8 D4 rest:8 E4")
    (ann, cy) = (volunteer("ann", "C4", "C5"), volunteer("cy", "C4", "C5"))
    bo = volunteer("bo", "C4", "C5")
    _ = ask_and_get(bo, "C4")
    _ = worlds.secretly_either(director, [bo, anonymous()], () => ask(ann), () => ask(cy))
    _ = ask_and_get(bo, "E4")

    theirs = "/passages/{bo.get("{alto}/edit-list").text_at("missing.1.passage")}"
    expect bo.get(theirs).status() == 404 and bo.delete(theirs).status() == 404
    worlds.also_get(["/passages?limit=1", "/passages?open=true"])
  })
}
