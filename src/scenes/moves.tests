// The director moves a passage to another singer.
import tasks
import server/scenarios { anonymous, kill, Reply, start, TestClient, wait }
import server/two_worlds
import ./choir {
  accept, add_piece, ask, ask_and_get, ask_for, ask_with_key, id_of, log_in, move, ms_left, offer,
  passages_of, put_part, sign_up, volunteer, with_server,
}

with scenarios

// Ann has the passage "a b", which lasts three seconds, and "c" hasn't been requested.
data Rehearsal {
  director: TestClient,
  ann: TestClient,
  bob: TestClient,
  ann_id: Text,
  bob_id: Text,
  alto: Text,
  passage: Text,
}

fn rehearse() -> Rehearsal {
  director = log_in("director")
  (ann, bob) = (volunteer("ann", "C3", "C6"), volunteer("bob", "C3", "C6"))
  (ann_id, bob_id) = (id_of(director, "ann"), id_of(director, "bob"))
  alto = put_part(director, add_piece(director, "Hymn"), "alto", "C4:2:a D4:1:b rest:5 E4:4:c")
  passage = ask_and_get(ann, "C4:2:a D4:1:b")
  Rehearsal { director, ann, bob, ann_id, bob_id, alto, passage }
}

fn Rehearsal.move_to_bob(self) -> Reply {
  moved = move(@director, @passage, @bob_id)
  expect moved.status() == 200
  moved
}

// Expects a move to be refused with this status and code, and to change nothing. Returns why.
fn Rehearsal.expect_refusal(self, refusal: Str, send: fn() -> Reply) -> Text {
  before = ["/passages", "/singers"].map(path => @director.get(path).body)
  reply = send()
  expect "{reply.status()} {reply.text_at("error")}" == refusal
  expect ["/passages", "/singers"].map(path => @director.get(path).body) == before
  reply.text_at("message")
}

test "a move changes only the passage's singer, and its time goes with it" {
  with_server(() => {
    it = rehearse()
    (before, edit_list) = (it.ann.get(it.passage).body, it.ann.get("{it.alto}/edit-list").body)
    wait(1m)
    moved = it.move_to_bob()
    expect moved.text_at("singer") == it.bob_id
    expect moved.body == before.replace(it.ann_id, it.bob_id)

    if each(false, true) {
      kill()
      start([])
    }

    expect ms_left(it.ann) == 600_000 and ms_left(it.bob) == 597_000
    expect passages_of(it.ann) == []
    expect it.ann.get(it.passage).status() == 404 and it.ann.delete(it.passage).status() == 404
    expect passages_of(it.bob) == [it.passage] and it.bob.get(it.passage).body == moved.body
    expect it.ann.get("{it.alto}/edit-list").body == edit_list
  })
}

test "a moved passage's take counts for its new singer, and then it can't be moved" {
  with_server(() => {
    it = rehearse()
    _ = it.move_to_bob()
    expect accept(it.director, it.passage, "bob.wav").status() == 200
    expect [it.ann, it.bob].map(singer => singer.get("/me/offer").int_at("sung_ms")) == [0, 3_000]

    // The director has no offer, but the take comes first. An unknown singer comes before it.
    for singer in [it.ann_id, it.bob_id, id_of(it.director, "director")] {
      why = it.expect_refusal("409 already_accepted", () => move(it.director, it.passage, singer))
      expect why.contains("has a take")
    }

    _ = it.expect_refusal("404 no_such_singer", () => move(it.director, it.passage, "nobody"))
  })
}

test "a moved passage stays requested until its new singer hands it back" {
  with_server(() => {
    it = rehearse()
    _ = it.move_to_bob()
    expect it.ann.get(ask_and_get(it.ann, "E4:4:c")).int_at("duration_ms") == 4_000
    expect ask_for(it.ann, "") == "409 no_work"
    expect it.bob.delete(it.passage).status() == 204 and ms_left(it.bob) == 600_000
    _ = ask_and_get(it.ann, "C4:2:a D4:1:b")
  })
}

test "a moved passage outlasts its first singer's offer and account" {
  with_server(() => {
    it = rehearse()
    moved = it.move_to_bob()
    expect offer(it.ann, "C3", "C6", 0).json_at("withdrawn") == "[]"
    expect it.director.delete("/singers/{it.ann_id}").status() == 204
    wait(each(0s, 1m))  // Her rows are deleted in the background.
    expect it.bob.get("/passages?open=true").json_at("passages.0") == moved.body
    _ = it.expect_refusal("404 no_such_singer", () => move(it.director, it.passage, it.ann_id))
  })
}

test "a moved passage keeps its place in lists, and moving it again changes nothing" {
  with_server(() => {
    it = rehearse()
    later = ask_and_get(it.bob, "E4:4:c")
    for _ in 0..2 {
      _ = it.move_to_bob()
      expect passages_of(it.bob) == [it.passage, later] and ms_left(it.bob) == 593_000
      expect passages_of(it.director) == [it.passage, later]
    }
  })
}

test "a move takes the director, a passage and a singer, in that order" {
  with_server(() => {
    it = rehearse()
    for singer in [it.ann, it.bob] {
      _ = it.expect_refusal("403 forbidden", () => move(singer, it.passage, it.bob_id))
    }

    expect move(anonymous(), it.passage, it.bob_id).status() == 401
    no_singer = it.director.put("{it.passage}/singer", "\{}")
    expect no_singer.status() == 400 and no_singer.text_at("field") == "singer"
    for id in ["nobody", "", "bob", "{it.bob_id} ", "b".repeat(60_000)] {
      why = it.expect_refusal("404 no_such_singer", () => move(it.director, it.passage, id))
      expect why.contains("nobody in the choir")
    }

    why = it.expect_refusal("404 not_found", () => move(it.director, "/passages/unknown", "nobody"))
    expect why.contains("no such passage")
    expect passages_of(it.ann) == [it.passage]
  })
}

test "a passage is only moved to a singer who has made an offer, and has its notes in range" {
  with_server(() => {
    it = rehearse()
    (cy, cy_id) = (sign_up("cy"), id_of(it.director, "cy"))
    why = it.expect_refusal("409 no_offer", () => move(it.director, it.passage, cy_id))
    expect why.contains("hasn't given a range")

    for (lowest, highest, minutes) in [("C#4", "C6", 10), ("C3", "Db4", 10), ("C3", "C4", 0)] {
      _ = offer(cy, lowest, highest, minutes)
      expect it
        .expect_refusal("409 out_of_range", () => move(it.director, it.passage, cy_id))
        .contains("outside that singer's range")
    }

    _ = offer(cy, "C4", "D4", 1)
    expect move(it.director, it.passage, cy_id).status() == 200
  })
}

test "a passage is only moved to a singer who has the time, beside what they hold and have sung" {
  with_server(() => {
    it = rehearse()
    _ = put_part(it.director, add_piece(it.director, "Psalm"), "alto", "G4:30 rest:8 A4:27")
    _ = put_part(it.director, add_piece(it.director, "Amen"), "alto", "B4:1/64")
    _ = ask_and_get(it.ann, "E4:4:c")
    _ = offer(it.bob, "C3", "C6", 1)
    _ = accept(it.director, ask_and_get(it.bob, "G4:30"), "bob.wav")
    (_, short) = (ask_and_get(it.bob, "A4:27"), ask_and_get(it.bob, "B4:1/64"))
    expect it
      .expect_refusal("409 not_enough_minutes", () => move(it.director, it.passage, it.bob_id))
      .contains("longer than the time")

    // It now fits exactly, and he needs no more time to be given it again.
    _ = it.bob.delete(short)
    for _ in 0..2 {
      _ = it.move_to_bob()
      expect ms_left(it.bob) == 0
    }
  })
}

test "a smaller offer keeps a moved passage before one that was requested later" {
  with_server(() => {
    it = rehearse()
    _ = put_part(it.director, add_piece(it.director, "Psalm"), "alto", "G4:58")
    _ = ask_and_get(it.ann, "E4:4:c")
    later = ask_and_get(it.bob, "G4:58")
    _ = it.move_to_bob()
    expect later.ends_with(offer(it.bob, "C3", "C6", 1).text_at("withdrawn.0"))
    expect passages_of(it.bob) == [it.passage]
  })
}

test "a request that's repeated after a move gets its first reply, and doesn't undo the move" {
  with_server(() => {
    it = rehearse()
    first = ask_with_key(it.ann, 1)
    passage = "/passages/{first.text_at("id")}"
    expect move(it.director, passage, it.bob_id).status() == 200
    expect ask_with_key(it.ann, 1).body == first.body
    expect passages_of(it.ann) == [it.passage] and passages_of(it.bob) == [passage]
  })
}

test "a passage that's handed back as it's moved is either gone or the new singer's" {
  with_server(() => {
    it = rehearse()
    (moved, handed_back) = simulate(only: [], () => {
      tasks.all(() => move(it.director, it.passage, it.bob_id), () => it.ann.delete(it.passage))
    })

    outcome = (moved.status(), handed_back.status(), passages_of(it.director), ms_left(it.bob))
    expect outcome == (200, 404, [it.passage], 597_000) or outcome == (404, 204, [], 600_000)
  })
}

test "a passage that's moved as its take is accepted counts for whoever ends up with it" {
  with_server(() => {
    it = rehearse()
    (moved, _) = simulate(only: [], () => {
      tasks.all(
        () => move(it.director, it.passage, it.bob_id),
        () => accept(it.director, it.passage, "a.wav"),
      )
    })

    sung = [it.ann, it.bob].map(singer => singer.get("/me/offer").int_at("sung_ms"))
    outcome = (moved.status(), copy it.director.get(it.passage).text_at("singer"), sung)
    expect outcome == (200, it.bob_id, [0, 3_000]) or outcome == (409, it.ann_id, [3_000, 0])
  })
}

test "a singer who narrows their range or leaves during a move doesn't end up with the passage" {
  with_server(() => {
    it = rehearse()
    is_leaving = each(false, true)
    (moved, _) = simulate(only: [], () => {
      tasks.all(
        () => move(it.director, it.passage, it.bob_id),
        () => if is_leaving { it.bob.delete("/me") } else { offer(it.bob, "C3", "C4", 10) },
      )
    })

    wait(1m)
    if moved.status() == 200 {
      expect passages_of(it.director) == []
    } else {
      expect moved.text_at("error") == if is_leaving { "no_such_singer" } else { "out_of_range" }
      expect passages_of(it.ann) == [it.passage]
    }
  })
}

test "a singer who asks during a move isn't given more than their minutes" {
  with_server(() => {
    it = rehearse()
    _ = put_part(it.director, add_piece(it.director, "Psalm"), "alto", "G4:58")
    _ = ask_and_get(it.ann, "E4:4:c")
    _ = offer(it.bob, "C3", "C6", 1)
    (moved, asked) = simulate(only: [], () => {
      tasks.all(() => move(it.director, it.passage, it.bob_id), () => ask(it.bob))
    })

    outcome = (moved.status(), asked.status(), ms_left(it.bob))
    expect outcome == (200, 409, 57_000) or outcome == (409, 201, 2_000)
  })
}

test "whatever fails, just one singer has a passage that was being moved" {
  with_server(() => {
    it = rehearse()
    reply = simulate(() => move(it.director, it.passage, it.bob_id))

    is_moved = it.director.get(it.passage).text_at("singer") == it.bob_id
    if reply.end is :status(200) { expect is_moved }
    (holder, other) = if is_moved { (it.bob, it.ann) } else { (it.ann, it.bob) }
    expect passages_of(holder) == [it.passage] and ms_left(holder) == 597_000
    expect passages_of(other) == [] and ms_left(other) == 600_000
  })
}

test "a singer whose passage is moved can't tell to whom" {
  set_time_limit(120s)
  two_worlds.run(with_server, worlds => {
    it = rehearse()
    _ = volunteer("cy", "C3", "C6")
    cy_id = id_of(it.director, "cy")
    _ = worlds.secretly_either(
      it.director,
      [it.ann, anonymous()],
      () => move(it.director, it.passage, it.bob_id),
      () => move(it.director, it.passage, cy_id),
    )
    expect it.ann.get(it.passage).status() == 404 and it.ann.delete(it.passage).status() == 404
  })
}
