// These tests break each rule in `State.rules` on purpose. The routes never do, so nothing else
// would notice if a rule were weakened or removed.
import ./shorthand { director_tx, notes, part_of, passage_for, range, with_take }
import ./steps/score

fn sample_state() -> State {
  var state = State {}
  state.pieces.put("hymn", Piece { title: "Hymn", tempo: 60 })
  state.pieces.put("slow", Piece { title: "Lament", tempo: 30 })
  state.parts.put(("hymn", "alto"), part_of("C4 rest D4"))
  state.offers.put("ann", Offer { range: range("C4", "C5"), minutes: 1 })
  state.offers.put("bo", Offer { range: range("C4", "C5"), minutes: 1, sung_ms: 5_000 })
  state.offers.put("low", Offer { range: range("C4", "F#4"), minutes: 1 })
  state.offers.put("busy", Offer { range: range("C4", "C5"), minutes: 1, sung_ms: 50_001 })
  state.passages.put("open", passage_for("bo", "G4:10"))
  state.passages.put("sung", with_take(passage_for("bo", "A4:5"), "old.wav"))
  state
}

// Returns the name of the rule that refuses this edit, or "" if none does.
fn broken_rule(user_id: Str, make_edit: fn(edit State)) -> Text {
  before = sample_state()
  var after = copy before
  var tx = if user_id == "director" {
    director_tx()
  } else {
    saved_state.fake_tx(user_id, Moment.epoch())
  }

  make_edit(edit after)
  saved_state.run_rules(before, after, edit tx)
  if tx.broken_rule is some(rule) { "{rule.text()}" } else { "" }
}

test "only the director enters music" {
  expect broken_rule("director", state => score.delete_piece(edit state, "hymn")) == ""
  expect broken_rule("ann", state => state.pieces.remove("hymn"))
    == "only the director enters music"
  expect broken_rule("ann", state => state.parts.put(("hymn", "alto"), part_of("G4")))
    == "only the director enters music"
}

test "the choir keeps a director" {
  var tx = director_tx()
  (id, anyone) = (copy tx.members.list().items[0].id, members.allowed_by_app())
  _ = members.add_account(edit tx, "ann", members.no_password(), database)
  match each(0..3) {
    0 => members.remove_account(edit tx, id, anyone, database)
    1 => members.set_role(edit tx, id, 0, anyone, database)
    else => members.disable(edit tx, id, anyone, database)
  }

  saved_state.run_rules(State {}, State {}, edit tx)
  expect tx.broken_rule.map(rule => "{rule.text()}") == "the choir keeps a director"
}

test "only a singer changes their offer" {
  offer = Offer { range: range("C3", "C6"), minutes: 5 }
  expect broken_rule("ann", state => state.offers.put("ann", offer)) == ""
  expect broken_rule(each("bo", "director"), state => state.offers.put("ann", offer))
    == "only a singer changes their offer"
}

test "a new passage has to fit its singer's range and minutes" {
  expect broken_rule("ann", state => state.passages.put("new", passage_for("ann", "C5:60"))) == ""
  expect broken_rule("ann", state => state.passages.put("new", passage_for("ann", "C4 C#5")))
    == "a singer is only given notes in their range"
  expect broken_rule("ann", state => state.passages.put("new", passage_for("ann", "C5:61")))
    == "a singer is only given the minutes that they offered"
}

test "a singer keeps only the passages that fit their offer" {
  lower = Offer { range: range("C4", "F#4"), minutes: 1 }
  busier = Offer { range: range("C4", "C5"), minutes: 0 }
  rule = "a singer keeps only the passages that fit their offer"
  expect broken_rule("bo", state => state.offers.put("bo", each(lower, busier))) == rule
  expect broken_rule("bo", state => state.offers.remove("bo")) == rule
}

test "a singer can't change another's passage" {
  expect broken_rule(each("bo", "director"), state => state.passages.remove("open")) == ""
  expect broken_rule("ann", state => state.passages.remove("open"))
    == "a singer can't change another's passage"
}

fn give(edit state: State, id: Str, singer: Str) {
  _ = state.passages.update(id, passage => passage.singer = singer)
}

test "only the director moves a passage" {
  expect broken_rule("director", state => give(edit state, "open", "ann")) == ""
  expect broken_rule("bo", state => give(edit state, "open", "ann"))
    == "only the director moves a passage"
  expect broken_rule("ann", state => give(edit state, "open", "ann"))
    == "a singer can't change another's passage"
}

test "a moved passage has to fit its new singer's range and minutes" {
  expect broken_rule("director", state => give(edit state, "open", "no offer"))
    == "a singer is only given notes in their range"
  expect broken_rule("director", state => give(edit state, "open", "low"))
    == "a singer is only given notes in their range"
  expect broken_rule("director", state => give(edit state, "open", "busy"))
    == "a singer is only given the minutes that they offered"
}

// Accepts Bo's ten seconds, and adds `counted_ms` to the time that he has sung.
fn accept_open(edit state: State, counted_ms: Int = 10_000) {
  _ = state.offers.update("bo", offer => offer.sung_ms += counted_ms)
  _ = state.passages.update("open", passage => passage = with_take(passage, "a.wav"))
}

test "only the director accepts a take, and even she can't change what it's a take of" {
  expect broken_rule("director", state => accept_open(edit state)) == ""
  expect broken_rule("bo", state => accept_open(edit state))
    == "only the director accepts or discards a take"
  expect broken_rule("director", state => state.passages.put("open", passage_for("bo", "A4:10")))
    == "a passage starts out open, and changes only by moving while open or by getting a take"
}

test "a take's time is counted, and can't be won back" {
  expect broken_rule("director", state => accept_open(edit state, counted_ms: each(0, 9_999)))
    == "a first take is counted as time sung"

  afresh = Offer { range: range("C4", "C5"), minutes: 1 }
  expect broken_rule(each("bo", "director"), state => state.offers.put("bo", afresh))
    == "time that's been sung stays spent"
}

test "only the director discards a take" {
  expect broken_rule("director", state => state.passages.remove("sung")) == ""
  expect broken_rule("bo", state => state.passages.remove("sung"))
    == "only the director accepts or discards a take"
}

test "a piece's title and tempo never change" {
  changed = each(Piece { title: "Hymn", tempo: 61 }, Piece { title: "Psalm", tempo: 60 })
  expect broken_rule("director", state => state.pieces.put("hymn", changed))
    == "a piece's title and tempo never change"
}

// Otherwise a piece could be added again at another tempo, over its old takes.
test "nothing outlasts its piece" {
  rule = "nothing outlasts its piece"
  expect broken_rule("director", state => state.parts.put(("psalm", "alto"), part_of("C4"))) == rule
  expect broken_rule("director", state => {
    state.pieces.remove("hymn")
    if each(true, false) {
      state.parts.remove(("hymn", "alto"))
    } else {
      for id in ["open", "sung"] { state.passages.remove(id) }
    }
  }) == rule
}

test "a passage's duration is that of its notes at its piece's tempo" {
  rule = "a passage lasts as long as its notes do at its piece's tempo"
  passage = passage_for("ann", "C4:10")
  wrong = each(
    Passage { ..passage, duration_ms: 9_999 },
    Passage { ..passage, duration_ms: 10_001 },
    Passage { ..passage, piece: "slow" },
    Passage { ..passage, piece: "unknown" },
  )
  expect broken_rule("ann", state => state.passages.put("new", wrong)) == rule

  slow = Passage { ..passage, piece: "slow", duration_ms: 20_000 }
  expect broken_rule("ann", state => state.passages.put("new", slow)) == ""
}

test "a passage starts out open, and changes only by moving while open or by getting a take" {
  rule = "a passage starts out open, and changes only by moving while open or by getting a take"
  sung = with_take(passage_for("bo", "G4:10"), "a.wav")
  changed = each(
    Passage { ..sung, duration_ms: 1 },
    Passage { ..sung, piece: "slow" },
    Passage { ..sung, verse: 2 },
    Passage { ..sung, singer: "ann" },
    Passage { ..sung, singer: "ann", accepted: none, verse: 2 },
    Passage { ..sung, singer: "ann", accepted: none, requested_at: Moment.epoch() + 1s },
  )
  expect broken_rule("director", state => state.passages.put("open", changed)) == rule
  expect broken_rule("director", state => state.passages.put("sung", passage_for("bo", "A4:5")))
    == rule
  expect broken_rule("director", state => give(edit state, "sung", "ann")) == rule

  new = with_take(passage_for("ann", "C4"), "a.wav")
  expect broken_rule("director", state => state.passages.put("new", new)) == rule
}

test "the store refuses a second request for a phrase, unless it's in another piece" {
  var state = sample_state()
  state.passages.put("first", passage_for("ann", "C4 rest D4 E4"))
  expect state.passages.has_conflict("second", passage_for("bo", "F4 rest D4 E4"))
  expect state.passages.has_conflict("second", passage_for("bo", "D4 E4' F4"))
  expect not state.passages.has_conflict("second", passage_for("bo", "F4 rest D4"))
  expect not state.passages.has_conflict("second", Passage {
    ..passage_for("bo", "C4"),
    piece: "psalm",
  })
}

fn add_pieces(edit state: State, count: Int) {
  for i in 0..count {
    state.pieces.put("{i}", Piece { title: "Anthem", tempo: 60 })
  }
}

fn add_parts(edit state: State, piece: Str, count: Int, part: Part) {
  for i in 0..count { state.parts.put((piece, "{i}"), part) }
}

test "pieces and parts have quotas" {
  expect broken_rule("director", state => add_pieces(edit state, 998)) == ""
  expect broken_rule("director", state => add_pieces(edit state, 999)).contains("1,000 pieces")
  expect broken_rule("director", state => add_parts(edit state, "hymn", 15, part_of("C4"))) == ""
  expect broken_rule("director", state => add_parts(edit state, "hymn", 16, part_of("C4")))
    .contains("16 parts")
}

test "all the parts together have a quota of notes" {
  longest = part_of("C4 ".repeat(5_000))
  rule = broken_rule("director", state => {
    add_pieces(edit state, 10)
    for i in 0..10 { add_parts(edit state, "{i}", 10, longest) }
  })

  expect rule.contains("500,000 notes")
}

test "no part is entered while the passages hold too many notes, but one may be deleted" {
  var before = sample_state(), tx = director_tx()
  before.passages.put("long", passage_for("bo", "C4 ".repeat(100_001)))
  var after = copy before
  after.parts.remove(("hymn", "alto"))
  saved_state.run_rules(before, after, edit tx)
  expect tx.broken_rule is none

  after = copy before
  after.parts.put(("hymn", "alto"), part_of("G4"))
  saved_state.run_rules(before, after, edit tx)
  expect tx.broken_rule.map(rule => "{rule.text()}")
    == "no part is entered while the passages hold too many notes"
}

test "rows from before `carries_on` are marked as far as their own notes tell" {
  music = notes("C4 rest D4:1:Glo rest E4")
  expect Part.upgrade(music).notes == notes("C4 rest D4:1:Glo rest E4:1::Glo")

  accepted = Take { reference: "a.wav", lead_in_ms: 5 }
  saved = PassageV1 {
    piece: "hymn",
    voice: "alto",
    singer: "ann",
    notes: music,
    duration_ms: 5_000,
    requested_at: Moment.epoch(),
    accepted,
  }

  expect Passage.upgrade(saved)
    == Passage { ..passage_for("ann", "C4 rest D4:1:Glo rest E4:1::Glo"), accepted }
}

test "an old part and its passages keep their extender marks, so that they still match" {
  music = notes("C4:1:Glo rest E4:1:_")
  expect Part.upgrade(music).notes == music and marked(music) == music
}
