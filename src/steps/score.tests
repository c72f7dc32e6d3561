// The limits on old takes, to the note. test/old_takes.py reaches them through the built server.
import tasks
import ../edit_list
import ../shorthand { part_of, passage_for, typed_notes, with_take }
import ../state { Passage, Piece }

// Gives the piece a passage of this many notes and rests. Nearly all of them are rests.
fn hold(edit state: State, piece: Str, id: Str, size: Size, has_take: Bool) {
  state.pieces.put(piece, Piece { title: "Hymn", tempo: 60 })
  open = Passage { ..passage_for("ann", "C4:1:{id}" + " rest".repeat(size - 1)), piece }
  state.passages.put(id, if has_take { with_take(open, id) } else { open })
}

// Enters an alto part, and returns "entered", or else the refusal.
fn outcome(edit state: State, piece: Str, verses: Verses? = none) -> Text {
  notes = typed_notes("G4")
  _ = enter(edit state, piece, "alto", notes, verses) catch e {
    return "{e.status} {e.client_code()} {e.public_message()}"
  }

  "entered"
}

test "a piece's passages may hold 100,000 notes and rests, whether they're open or have takes" {
  var state = State {}
  hold(edit state, "psalm", "elsewhere", 1, true)
  hold(edit state, "hymn", "old", 100_000, true)
  expect outcome(edit state, "hymn", 2) == "entered"

  // An open one counts even though the correction would withdraw it.
  hold(edit state, "hymn", "extra", 1, each(false, true))
  expect outcome(edit state, "hymn", 2).contains("100,000")
  expect outcome(edit state, "hymn").starts_with("409 has_verses")
  expect outcome(edit state, "psalm") == "entered" and state.passages.size() == 3

  state.passages.remove("extra")
  expect outcome(edit state, "hymn", 2) == "entered"
}

test "the choir's passages may hold 600,000 notes and rests" {
  var state = State {}
  for piece in 0..8 { hold(edit state, "{piece}", "{piece}", 75_000, true) }
  expect outcome(edit state, "0", 2) == "entered"

  hold(edit state, "hymn", "extra", 1, each(false, true))
  for piece in ["0", "hymn"] { expect outcome(edit state, piece, 2).contains("600,000") }
  expect outcome(edit state, "0").starts_with("409 has_verses")
  expect outcome(edit state, "unknown").starts_with("404")

  delete_piece(edit state, "7")
  expect outcome(edit state, "hymn") == "entered"
}

test "a piece's old takes don't all have to fit in memory, to read an edit list or correct a part" {
  var state = State {}
  state.pieces.put("hymn", Piece { title: "Hymn", tempo: 60 })
  state.parts.put(("hymn", "alto"), part_of("C4:1:0"))

  // Their references come to 4 MB.
  for id in 0..2_000 {
    state.passages.put("{id}", with_take(passage_for("ann", "C4:1:{id}"), id.zero_pad(2_000)))
  }

  limits = tasks.Limits { memory: 1 << 20 }
  expect tasks.isolated(limits, () => edit_list.of_part(state, "hymn", "alto")?.finished) == true
  expect tasks.isolated(limits, () => outdated(state, "hymn")) == []
}
