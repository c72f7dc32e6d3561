// These tests break each rule in `State.rules` on purpose. The routes never do, so nothing else
// would notice if a rule were weakened or removed.
import ./passages { duration_ms }
import ./shorthand { notes, range }

fn sample_state() -> State {
  var state = State {}
  state.pieces.put("hymn", Piece { title: "Hymn", tempo: 60 })
  state.parts.put(("hymn", "alto"), notes("C4 rest D4"))
  state.singers.put("ann", Singer { range: range("C4", "C5"), minutes: 1 })
  state.singers.put("bo", Singer { range: range("C4", "C5"), minutes: 1 })
  state.passages.put("open", passage_for("bo", "G4:10"))
  state
}

// Returns the name of the rule that refuses this edit, or "" if none does.
fn broken_rule(user_id: Str, make_edit: fn(edit State)) -> Text {
  before = sample_state()
  role = if user_id == "director" { director_role } else { 0 }
  var after = copy before, tx = saved_state.fake_tx(user_id, Moment.epoch(), role: role)
  make_edit(edit after)
  saved_state.run_rules(before, after, edit tx)
  if tx.broken_rule is some(rule) { "{rule.text()}" } else { "" }
}

test "only the director enters music" {
  expect broken_rule("director", state => state.pieces.remove("hymn")) == ""
  expect broken_rule("ann", state => state.pieces.remove("hymn"))
    == "only the director enters music"
  expect broken_rule("ann", state => state.parts.put(("hymn", "alto"), notes("G4")))
    == "only the director enters music"
}

test "only a singer changes their offer" {
  singer = Singer { range: range("C3", "C6"), minutes: 5 }
  expect broken_rule("ann", state => state.singers.put("ann", singer)) == ""
  expect broken_rule(each("bo", "director"), state => state.singers.put("ann", singer))
    == "only a singer changes their offer"
}

fn passage_for(singer: Str, written: Str) -> Passage {
  music = notes(written)
  Passage {
    piece: "hymn",
    voice: "alto",
    singer,
    notes: music,
    duration_ms: duration_ms(music, 60),
    requested_at: Moment.epoch(),
  }
}

test "a new passage has to fit its singer's range and minutes" {
  expect broken_rule("ann", state => state.passages.put("new", passage_for("ann", "C5:60"))) == ""
  expect broken_rule("ann", state => state.passages.put("new", passage_for("ann", "C4 C#5")))
    == "a singer is only given notes in their range"
  expect broken_rule("ann", state => state.passages.put("new", passage_for("ann", "C5:61")))
    == "a singer is only given the minutes that they offered"
}

test "a singer keeps only the passages that fit their offer" {
  lower = Singer { range: range("C4", "F#4"), minutes: 1 }
  busier = Singer { range: range("C4", "C5"), minutes: 0 }
  rule = "a singer keeps only the passages that fit their offer"
  expect broken_rule("bo", state => state.singers.put("bo", each(lower, busier))) == rule
  expect broken_rule("bo", state => state.singers.remove("bo")) == rule
}

test "a singer can't change another's passage" {
  expect broken_rule(each("bo", "director"), state => state.passages.remove("open")) == ""
  expect broken_rule("ann", state => state.passages.remove("open"))
    == "a singer can't change another's passage"
}

fn accept_open(edit state: State) {
  _ = state.passages.update("open", passage => passage.accepted = Take {
    reference: "a.wav",
    lead_in_ms: 0,
  })
}

test "only the director accepts a take, and even she can't change what it's a take of" {
  expect broken_rule("director", state => accept_open(edit state)) == ""
  expect broken_rule("bo", state => accept_open(edit state))
    == "only the director accepts or discards a take"
  expect broken_rule("director", state => state.passages.put("open", passage_for("bo", "A4:10")))
    == "a passage's music never changes"
}

test "the store refuses a second request for a phrase, unless it's in another piece" {
  var state = sample_state()
  state.passages.put("first", passage_for("ann", "C4 rest D4 E4"))
  expect state.passages.has_conflict("second", passage_for("bo", "F4 rest D4 E4"))
  expect not state.passages.has_conflict("second", passage_for("bo", "F4 rest D4"))
  expect not state.passages.has_conflict("second", Passage {
    ..passage_for("bo", "C4"),
    piece: "psalm",
  })
}

fn add_pieces(edit state: State, count: Int) {
  for i in 0..count {
    state.pieces.put("{i}", Piece { title: "Anthem", tempo: 60 })
  }
}

fn add_parts(edit state: State, piece: Str, count: Int, part: PartNotes) {
  for i in 0..count { state.parts.put((piece, "{i}"), part) }
}

test "pieces and parts have quotas" {
  expect broken_rule("director", state => add_pieces(edit state, 999)) == ""
  expect broken_rule("director", state => add_pieces(edit state, 1_000)).contains("1,000 pieces")
  expect broken_rule("director", state => add_parts(edit state, "hymn", 15, notes("C4"))) == ""
  expect broken_rule("director", state => add_parts(edit state, "hymn", 16, notes("C4")))
    .contains("16 parts")
}

test "all the parts together have a quota of notes" {
  longest = notes("C4 ".repeat(5_000))
  rule = broken_rule("director", state => {
    add_pieces(edit state, 10)
    for i in 0..10 { add_parts(edit state, "{i}", 10, longest) }
  })

  expect rule.contains("500,000 notes")
}
