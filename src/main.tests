// These tests try every route. The scenes about each feature are in scenes/.
import server/access_test { Customer }
import server/request_search
import server/scenarios { as_user }
import ./scenes/choir {
  accept, add_piece, ask, id_of, join, log_in, move, put_hymn, put_part, renew, volunteer,
  with_server,
}

with scenarios

// Each singer is a customer, with one accepted take and one open passage.
fn set_up_singer(name: Str) -> Customer {
  (director, singer) = (log_in("director"), volunteer(name, "C4", "C5"))
  _ = put_hymn(director, "G5:1:a|b' A5:1:c", 2)  // This shows the tests a list of words.

  // Each verse is a passage, so there's still work however often the tests ask for it.
  verses = List.filled_by(60, verse => "C4:1:{verse} rest:8").join(" ")
  _ = put_part(director, add_piece(director, "Hymn"), "alto", verses)
  _ = accept(director, "/passages/{ask(singer).text_at("id")}", "{name}.wav")
  _ = move(director, "/passages/{ask(singer).text_at("id")}", id_of(director, name))
  visitor = join("{name}-visitor", "{name}-visitor password")
  _ = renew(as_user("{name}-visitor").with_login(visitor), "{name}-visitor")
  _ = director.delete("/singers/{visitor.text_at("id")}")
  spare = log_in(name)
  Customer {
    people: [singer],
    staff: [director],
    staff_only: [
      "POST PUT DELETE /pieces/*",
      "/singers/*",
      "/passages/:id/take",
      "/passages/:id/singer",
    ],
    leavers: [(spare, spare.new_request("POST", "/logout", ""))],
  }
}

test "no route lets a singer act as the director, or reach another's offer or passages" {
  set_time_limit(5m)

  // The whole choir shares the music and its edit lists, and anyone may ask to sing in any piece.
  access_test.run(with_server, set_up_singer, [
    :shared("/pieces/*"),
    :shared_input("POST /passages", "piece"),
  ])
}

test "no sequence of requests breaks a rule or causes a panic" (seed: request_search.Seed) {
  request_search.run(with_server, seed, set_up_singer)
}
