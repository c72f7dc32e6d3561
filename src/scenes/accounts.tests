// Joining and leaving the choir.
import json
import tasks
import server/scenarios { becomes_true, Reply, start, TestClient, wait }
import ./choir {
  accept, add_piece, ask, ask_and_get, join, log_in, put_part, sign_up, volunteer, with_server,
}

with scenarios

test "joining takes the choir's code" {
  with_server(() => {
    expect join("ann", "ann password", code: "a guess").text_at("error") == "wrong_code"
    expect join("ann", "ann password", code: "").status() == 403

    // It doesn't show that the name is taken.
    expect join("director", "director password", code: "a guess").status() == 403
    expect sign_up("ann").post("/logout", "").status() == 204
    expect log_in("ann").post("/logout", "").status() == 204
  })
}

// Restarts the server with another director, and logs her in.
fn add_director(name: Str) -> TestClient {
  start(["DIRECTOR_NAME={name}", "DIRECTOR_PASSWORD={name} password"])
  log_in(name)
}

fn leave_as(member: TestClient, password: Str) -> Reply {
  member.call("DELETE", "/me", json.object().put("password", password).finish())
}

test "the last director can't leave, but one may while another remains" {
  with_server(() => {
    director = log_in("director")
    refusal = leave_as(director, "director password")
    expect refusal.status() == 409 and refusal.text_at("error") == "last_director"
    _ = add_piece(director, "Hymn")
    expect join("director", "director password").status() == 409

    naomi = add_director("naomi")
    expect leave_as(director, "director password").status() == 204
    expect leave_as(naomi, "naomi password").text_at("error") == "last_director"
  })
}

test "however the directors try to go, and even all at once, exactly one stays" {
  with_server(() => {
    var directors: List<TestClient> = [log_in("director")]
    for name in ["naomi", "orpah"].first_items(each(0..3)) { directors.push(add_director(name)) }

    ann = sign_up("ann")
    everyone = directors[0].get("/singers")
    for at in 0..directors.size {
      account = "/singers/{everyone.text_at("singers.{at}.id")}"
      for member in directors + [ann] { expect member.delete(account).status() == 403 }
    }

    // A singer doesn't count as another director, and isn't kept from leaving.
    replies = simulate(only: [], () => tasks.map(directors + [ann], member => member.delete("/me")))
    expect replies.count(reply => reply.status() == 204) == directors.size
    stayed =
      replies.find_where(reply => reply.contains("last_director")) else panic("all have left")
    _ = add_piece(directors[stayed], "Hymn")
  })
}

test "ten minutes after logging in, leaving takes the member's password" {
  with_server(() => {
    (director, ann) = (log_in("director"), sign_up("ann"))
    wait(11m)
    for member in [director, ann] {
      expect member.delete("/me").status() == 403
      expect leave_as(member, "a wrong guess").text_at("error") == "bad_password"
    }

    expect leave_as(ann, "ann password").status() == 204
  })
}

test "when a singer leaves or is removed, their takes stay and their open passages are freed" {
  with_server(() => {
    director = log_in("director")
    (ann, bo) = (volunteer("ann", "C4", "C5"), volunteer("bo", "C4", "C5"))
    alto = put_part(director, add_piece(director, "Hymn"), "alto", "C4 rest:8 D4")
    (sung, open) = (ask_and_get(ann, "C4"), ask_and_get(ann, "D4"))
    her_account = "/singers/{accept(director, sung, "a.wav").text_at("singer")}"
    expect bo.delete(her_account).status() == 403

    left = if each(true, false) { ann.delete("/me") } else { director.delete(her_account) }
    expect left.status() == 204 and ask(ann).status() == 401
    expect becomes_true(1m, () => director.get(open).status() == 404)
    expect accept(director, sung, "renamed.wav").status() == 200
    _ = accept(director, ask_and_get(bo, "D4"), "b.wav")
    expect bo.get("{alto}/edit-list").json_at("finished") == "true"
  })
}
