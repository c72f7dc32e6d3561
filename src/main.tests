// These scenes run the real server on a simulated network, disk and clock.
import server/scenarios { anonymous }
import ./choir { join, log_in, sign_up, test_settings }

with scenarios

fn with_server(scene: fn()) {
  scenarios.run(main, settings: test_settings.map(it => it[..]), scene)
}

// ## Accounts

test "joining takes the choir's code" {
  with_server(() => {
    expect join("ann", "a guess").text_at("error") == "wrong_code"
    expect join("ann", "").status() == 403
    expect join("director", "a guess").status() == 403  // It doesn't show that the name is taken.
    expect sign_up("ann").post("/logout", "").status() == 204
    expect log_in("ann").post("/logout", "").status() == 204
  })
}

// ## Pieces and parts

test "only the director adds a piece, and it needs a title and a tempo" {
  with_server(() => {
    director = log_in("director")
    hymn = `{"title":"Hymn","tempo":60}`
    expect director.post("/pieces", hymn).text_at("title") == "Hymn"
    expect sign_up("ann").post("/pieces", hymn).status() == 403
    expect anonymous().post("/pieces", hymn).status() == 401
    expect director.post("/pieces", `{"title":"","tempo":60}`).text_at("field") == "title"
    expect director.post("/pieces", `{"title":"Hymn","tempo":0}`).text_at("field") == "tempo"
  })
}
