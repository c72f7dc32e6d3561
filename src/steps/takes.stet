// Accepting a take.
import error
import ../state { Passage, State, Take }

// Accepts a take for a passage, in place of any that it had, and returns the passage.
pub fn accept(edit state: State, id: Str, accepted: Take) -> Passage {
  claim if succeeds {
    (old state).passages.row(id) is some(was)
      and result == Passage { ..was, accepted }
      and state.passages.row(id) == result
      and state.sung_ms(was.singer)
        == (old state).sung_ms(was.singer) + if was.accepted is none { was.duration_ms } else { 0 }
  }

  claim state.passages.differs_only_at(old state.passages, id)

  // It's only refused if there's no such passage, or another has that reference.
  claim if fails {
    (old state).passages.row(id) is none or any other: Text {
      other != id
        and (old state).passages.row(other)?.accepted is some(taken)
        and taken.reference == accepted.reference
    }
  }

  passage = error.found(state.passages.get(id))

  // No two passages of a piece have the same music, so one recording can't be right for both.
  if state.passages.find(it => it.reference, accepted.key()) is some((other, holder))
      and other != id
      and holder.accepted?.reference == accepted.reference {
    fail error.conflict("that reference is another passage's take", code: "reference_in_use")
  }

  if passage.is_open() {
    var offer = state.offers.get(passage.singer) else panic("an open passage's singer has an offer")
    offer.sung_ms += passage.duration_ms
    state.offers.put(passage.singer, offer)
  }

  sung = Passage { ..passage, accepted }
  state.passages.put(id, sung)
  sung
}
