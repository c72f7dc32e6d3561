// The limits on passages, to the note. test/old_takes.py reaches them through the built server.
import json
import ./shorthand { part_body, passage_for, with_take }
import ./state { Passage }

// Gives the piece a passage of this many notes and rests. Nearly all of them are rests.
fn hold(edit state: State, piece: Str, id: Str, size: Size, has_take: Bool) {
  state.pieces.put(piece, Piece { title: "Hymn", tempo: 60 })
  open = Passage { ..passage_for("ann", "C4:1:{id}" + " rest".repeat(size - 1)), piece }
  state.passages.put(id, if has_take { with_take(open, id) } else { open })
}

// Enters an alto part, and returns "entered", or else the refusal.
fn outcome(edit state: State, piece: Str, verses: Int? = none) -> Text {
  new = json.decode<NewPart>(part_body("G4", verses))
  _ = enter(edit state, piece, "alto", new) catch e {
    return "{e.status} {e.client_code()} {e.public_message()}"
  }

  "entered"
}

test "a piece's passages may hold 100,000 notes and rests, whether they're open or have takes" {
  var state = State {}
  hold(edit state, "psalm", "elsewhere", 1, true)
  hold(edit state, "hymn", "old", 100_000, true)
  expect outcome(edit state, "hymn", 2) == "entered"

  // An open one counts even though the correction would withdraw it.
  hold(edit state, "hymn", "extra", 1, each(false, true))
  expect outcome(edit state, "hymn", 2).contains("100,000")
  expect outcome(edit state, "hymn").starts_with("409 has_verses")
  expect outcome(edit state, "psalm") == "entered" and state.passages.size() == 3

  state.passages.remove("extra")
  expect outcome(edit state, "hymn", 2) == "entered"
}

test "the choir's passages may hold 600,000 notes and rests" {
  var state = State {}
  for piece in 0..8 { hold(edit state, "{piece}", "{piece}", 75_000, true) }
  expect outcome(edit state, "0", 2) == "entered"

  hold(edit state, "hymn", "extra", 1, each(false, true))
  for piece in ["0", "hymn"] { expect outcome(edit state, piece, 2).contains("600,000") }
  expect outcome(edit state, "0").starts_with("409 has_verses")
  expect outcome(edit state, "unknown").starts_with("404")

  work.delete_piece(edit state, "7")
  expect outcome(edit state, "hymn") == "entered"
}
