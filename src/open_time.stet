// For proofs: how long a singer's open passages last in all. It's added up over the whole table,
// where the code goes by an index.
import ./state { Passage, State }

pub spec fn open_ms(state: State, member: Str) -> Int {
  state.passages.sum(passage => share(passage, member))
}

pub spec fn share(passage: Passage?, member: Str) -> Int {
  if passage is some(it) and it.is_open_for(member) { it.duration_ms } else { 0 }
}

// The same total, for just some rows. A loop keeps the ones that it has counted in such a map.
pub spec fn total(rows: SpecMap<Text, Passage>, member: Str) -> Int {
  rows.entry_list().sum(entry => share(entry.value, member))
}

proof fn total_without(rows: SpecMap<Text, Passage>, id: Text, member: Str) {
  claim total(rows, member) == total(rows.without(id), member) + share(rows.get(id), member)
}

pub proof fn total_with(rows: SpecMap<Text, Passage>, id: Text, passage: Passage, member: Str) {
  require not rows.has(id)
  claim total(rows.with_entry(id, passage), member) == total(rows, member) + share(passage, member)
}

proof fn total_is_at_most(less: SpecMap<Text, Passage>, more: SpecMap<Text, Passage>, member: Str) {
  require every id: Text { share(less.get(id), member) <= share(more.get(id), member) }
  claim total(less, member) <= total(more, member)
  decreases less.size() + more.size()

  // Take one id out of both, until neither has any.
  if (less.entry_list().first() else more.entry_list().first()) is some(entry) {
    total_without(less, entry.key, member)
    total_without(more, entry.key, member)
    total_is_at_most(less.without(entry.key), more.without(entry.key), member)
  }
}

// Rows that have each of the singer's open passages add up to their open time.
pub proof fn all_counted(state: State, counted: SpecMap<Text, Passage>, member: Str) {
  require every id: Text {
    share(counted.get(id), member) == share(state.passages.row(id), member)
  }

  claim open_ms(state, member) == total(counted, member)

  total_is_at_most(counted, state.passages.contents(), member)
  total_is_at_most(state.passages.contents(), counted, member)
}

pub spec fn gains_nothing(before: State, after: State, member: Str) -> Bool {
  every id: Text {
    share(after.passages.row(id), member) <= share(before.passages.row(id), member)
  }
}

// So a loop that only removes passages needs no invariant about anyone's time.
pub proof fn never_grows(before: State, after: State) {
  claim every member: Text {
    if gains_nothing(before, after, member) { open_ms(after, member) <= open_ms(before, member) }
  } by {
    total_is_at_most(after.passages.contents(), before.passages.contents(), member)
  }
}
