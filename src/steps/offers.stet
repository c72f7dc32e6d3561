// Making, changing and ending a singer's offer, which may free their open passages.
import server/saved_state { Tx }
import ../music { is_within, Range }
import ../open_time { open_ms }
import ../soundness
import ../state { Minutes, Offer, Passage, State }

// Saves a singer's offer, and withdraws their open passages that no longer fit it, whose ids it
// returns. If the minutes are too few for them all, the older ones are kept.
pub fn change_offer(edit state: State, member: Str, range: Range, minutes: Minutes) -> List<Text> {
  claim state.offers.row(member) == Offer { range, minutes, sung_ms: (old state).sung_ms(member) }

  // Just the passages that it returns are gone. They were this singer's, and open.
  claim every id: Text {
    if result.has(id) {
      state.passages.row(id) is none
        and (old state).passages.row(id) is some(was)
        and was.is_open_for(member)
    } else {
      identical(state.passages.row(id), (old state).passages.row(id))
    }
  }

  claim every id: Text {
    if state.passages.row(id) is some(passage) and passage.is_open_for(member) {
      is_within(passage.notes, range)
        and state.sung_ms(member) + open_ms(state, member) <= minutes * 60_000
    }
  }

  // A passage is only withdrawn if it's out of range, or there's no time for it beside those kept.
  claim if soundness.is_timed(old state) {
    every id in result {
      (old state).passages.row(id) is some(was)
        and (not is_within(was.notes, range)
          or state.sung_ms(member) + open_ms(state, member) + was.duration_ms > minutes * 60_000)
    }
  }

  offer = Offer { range, minutes, sung_ms: state.sung_ms(member) }
  state.offers.put(member, offer)

  var ms_left = offer.unsung_ms(), withdrawn = List<Text>()
  open = state.passages.all_with_key(it => it.open_for, member).to_list()
  spec var kept = SpecMap<Text, Passage>()
  for done, (id, passage) in open {
    invariant ms_left == minutes * 60_000 - offer.sung_ms - open_time.total(kept, member)
    invariant if soundness.is_timed(old state) {
      every gone in withdrawn {
        (old state).passages.row(gone) is some(was)
          and (not is_within(was.notes, range) or was.duration_ms > ms_left)
      }
    }

    invariant kept.is_empty() or ms_left >= 0
    invariant every other: Text {
      if kept.has(other) {
        identical(kept.get(other), state.passages.row(other))
          and any at in 0..done { open[at].0 == other }
      }
    }

    invariant every at in 0..done { withdrawn.has(open[at].0) or kept.has(open[at].0) }
    invariant every at in done..open.size { not withdrawn.has(open[at].0) }
    invariant every other: Text {
      if withdrawn.has(other) {
        state.passages.row(other) is none
          and (old state).passages.row(other) is some(was)
          and was.is_open_for(member)
      } else {
        identical(state.passages.row(other), (old state).passages.row(other))
      }
    }

    invariant every at in 0..done {
      withdrawn.has(open[at].0) or is_within(open[at].1.notes, range)
    }

    if range.has_all(passage.notes) and passage.duration_ms <= ms_left {
      proof open_time.total_with(kept, id, passage, member)
      spec kept = kept.with_entry(id, passage)
      ms_left -= passage.duration_ms
    } else {
      state.passages.remove(id)
      withdrawn.push(id)
    }
  }

  proof open_time.all_counted(state, kept, member)
  withdrawn
}

// Forgets a member who has left, and frees their open passages. Their takes stay with the choir.
// The library makes this change as that member.
pub fn remove_singer(edit state: State, edit tx: Tx, _member: Str) {
  claim every id: Text {
    was = (old state).passages.row(id)
    is_freed = was is some(passage) and passage.is_open_for(tx.user_id)
    identical(state.passages.row(id), if is_freed { none } else { was })
  }

  claim state.offers.row(tx.user_id) is none

  state.remove_passages(state.passages.all_with_key(it => it.open_for, tx.user_id).keys())
  state.offers.remove(tx.user_id)
}
