// These tests break each rule in `State.rules` on purpose. The routes never do, so nothing else
// would notice if a rule were weakened or removed.

fn sample_state() -> State {
  var state = State {}
  state.pieces.put("hymn", Piece { title: "Hymn", tempo: 60 })
  state
}

// Returns the name of the rule that refuses this edit, or "" if none does.
fn broken_rule(user_id: Str, make_edit: fn(edit State)) -> Text {
  before = sample_state()
  role = if user_id == "director" { director_role } else { 0 }
  var after = copy before, tx = saved_state.fake_tx(user_id, Moment.epoch(), role: role)
  make_edit(edit after)
  saved_state.run_rules(before, after, edit tx)
  if tx.broken_rule is some(rule) { "{rule.text()}" } else { "" }
}

test "only the director enters music" {
  expect broken_rule("director", state => state.pieces.remove("hymn")) == ""
  expect broken_rule("ann", state => state.pieces.remove("hymn"))
    == "only the director enters music"
}
