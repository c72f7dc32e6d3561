// Handing out work. These functions edit a plain State, and know nothing of HTTP.
import ./music { Note, Tempo }
import ./passages { Capacity, choose, duration_ms }
import ./phrases { add_phrases, PhraseSet }
import ./state { Passage, State }

// A singer may ask for one piece, one voice or both.
pub data Preference { piece: Text? = none, voice: Text? = none }

// Returns the next passage for a singer, from the oldest piece that has one for them.
pub fn next_passage(
  state: State,
  singer: Str,
  capacity: Capacity,
  preference: Preference,
  now: Moment,
) -> Passage? {
  for row in state.pieces.all() {
    (piece, tempo) = (row.key(), row.value().tempo)
    if preference.piece is some(wanted) and piece != wanted { continue }
    (voice, notes) = next_in_piece(state, piece, tempo, capacity, preference.voice) else continue
    duration = duration_ms(notes, tempo)
    return Passage { piece, voice, singer, notes, duration_ms: duration, requested_at: now }
  }

  none
}

// Returns a voice, and a passage from its part.
fn next_in_piece(
  state: State,
  piece: Str,
  tempo: Tempo,
  capacity: Capacity,
  only_voice: Text?,
) -> (Text, List<Note>)? {
  requested = requested_phrases(state, piece)
  for row in state.parts.all().under(piece) {
    (voice, part) = (row.key().1, row.value())
    if only_voice is some(wanted) and voice != wanted { continue }
    span = choose(part, tempo, capacity, requested) else continue
    return (copy voice, copy span.notes_in(part))
  }

  none
}

fn requested_phrases(state: State, piece: Str) -> PhraseSet {
  var requested = PhraseSet()
  for row in state.passages.all_with_key(it => it.piece, piece) {
    add_phrases(edit requested, row.value().notes)
  }

  requested
}
