// What's true of the saved data as a whole. None of this runs. It's proved of a new server's data,
// and `State.rules` has every change prove that it stays true.
import ./music { is_within, lasts, Note }
import ./open_time { open_ms }
import ./phrases { has_no_repeat, has_phrase }
import ./state { State }
import ./syllables { is_marked }

// No singer has an open passage with a note outside the range that they offer now.
pub spec fn is_in_range(state: State) -> Bool {
  every id: Text {
    if state.passages.row(id) is some(passage) and passage.accepted is none {
      state.offers.row(passage.singer) is some(offer) and is_within(passage.notes, offer.range)
    }
  }
}

// Each passage's piece exists, and its duration is that of its notes at that piece's tempo.
pub spec fn is_timed(state: State) -> Bool {
  every id: Text {
    if state.passages.row(id) is some(passage) {
      state.pieces.row(passage.piece) is some(piece)
        and lasts(passage.notes, piece.tempo, passage.duration_ms)
        and passage.duration_ms >= 0
    }
  }
}

// Whoever has an open passage has offered enough minutes for all of those, and for what they've
// sung. A singer with none may lower their minutes to less than they've sung.
pub spec fn is_in_minutes(state: State) -> Bool {
  every id: Text {
    if state.passages.row(id) is some(passage) and passage.accepted is none {
      state.offers.row(passage.singer) is some(offer)
        and offer.sung_ms + open_ms(state, passage.singer) <= offer.minutes * 60_000
    }
  }
}

// No phrase comes twice in a passage, or is in two passages of a piece.
pub spec fn asks_once(state: State) -> Bool {
  every id: Text {
    if state.passages.row(id) is some(passage) {
      has_no_repeat(passage.notes) and every other_id: Text {
        if other_id != id
            and state.passages.row(other_id) is some(other)
            and other.piece == passage.piece {
          every music: List<Note> {
            not (has_phrase(passage.notes, music) and has_phrase(other.notes, music))
          }
        }
      }
    }
  }
}

// No reference is the take of two passages.
pub spec fn shares_no_take(state: State) -> Bool {
  every id: Text {
    every other_id: Text {
      if other_id != id
          and state.passages.row(id)?.accepted is some(one)
          and state.passages.row(other_id)?.accepted is some(other) {
        one.reference != other.reference
      }
    }
  }
}

// Every phrase that begins part way through a syllable says which, so equal phrases sound alike.
pub spec fn names_syllables(state: State) -> Bool {
  every key: (Text, Text) {
    if state.parts.row(key) is some(part) { is_marked(part.notes) }
  }
}

pub proof fn holds_at_first() {
  claim is_in_range(State {})
    and is_in_minutes(State {})
    and is_timed(State {})
    and asks_once(State {})
    and shares_no_take(State {})
    and names_syllables(State {})
}
