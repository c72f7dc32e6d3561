// Finding the next passage for a singer who asks for work.
import ../choosing { Capacity, choose, fits }
import ../music { duration_ms, is_within, Note, Tempo }
import ../phrases { add_phrases, has_phrase, is_phrase, music_of, PhraseSet, Span }
import ../state { Passage, phrases_stay_in_their_verses, State }
import ../verses { verse_at, Verses }

// A singer may ask for one piece, one voice or both. The voice may be in any capitals.
pub data Preference { piece: Text? = none, voice: Text? = none }

// Each phrase of the part has been requested already, or doesn't fit the singer.
spec fn has_no_work(
  state: State,
  piece: Str,
  part: [Note],
  tempo: Tempo,
  capacity: Capacity,
) -> Bool {
  every phrase: Span {
    if is_phrase(part, phrase) {
      state.is_requested(piece, music_of(part[phrase.from..phrase.to]))
        or not fits(part[phrase.from..phrase.to], tempo, capacity)
    }
  }
}

spec fn is_wanted(wanted: Text?, name: Str) -> Bool { wanted is not some(only) or name == only }

spec fn is_wanted_voice(wanted: Text?, name: Str) -> Bool {
  wanted is not some(only) or name.equals_no_case_ascii(only)
}

// None of the parts that were asked for has work for the singer.
spec fn is_exhausted(state: State, preference: Preference, capacity: Capacity) -> Bool {
  every id: Text {
    every voice: Text {
      if is_wanted(preference.piece, id)
          and is_wanted_voice(preference.voice, voice)
          and state.pieces.row(id) is some(piece)
          and state.parts.row((id, voice)) is some(part) {
        has_no_work(state, id, part.notes, piece.tempo, capacity)
      }
    }
  }
}

spec fn lacks_piece(state: State, preference: Preference) -> Bool {
  preference.piece is some(id) and state.pieces.row(id) is none
}

spec fn lacks_voice(state: State, preference: Preference) -> Bool {
  preference.voice is not none and every key: (Text, Text) {
    if is_wanted(preference.piece, key.0) and is_wanted_voice(preference.voice, key.1) {
      state.parts.row(key) is none
    }
  }
}

pub type AskRefusal = no_such_piece | no_such_voice | no_offer | no_work

// Returns the passage for a singer who asks for work, or fails with the reason that there's none.
pub fn find(state: State, singer: Str, preference: Preference, now: Moment) -> Passage {
  claim if lacks_piece(state, preference) {
    fails AskRefusal.no_such_piece
  } else if lacks_voice(state, preference) {
    fails AskRefusal.no_such_voice
  } else if state.capacity(singer) is not some(capacity) {
    fails AskRefusal.no_offer
  } else if succeeds {
    is_wanted(preference.piece, result.piece) and is_wanted_voice(preference.voice, result.voice)
  } else {
    fails AskRefusal.no_work and is_exhausted(state, preference, capacity)
  }

  if preference.piece is some(piece) and not state.pieces.has(piece) {
    fail AskRefusal.no_such_piece
  }

  if not has_voice(state, preference) { fail AskRefusal.no_such_voice }
  capacity = state.capacity(singer) else fail AskRefusal.no_offer
  next_passage(state, singer, capacity, preference, now) else fail AskRefusal.no_work
}

// Whether a piece that was asked for has the voice. It's true if any voice will do.
fn has_voice(state: State, preference: Preference) -> Bool {
  claim result == not lacks_voice(state, preference)

  wanted = preference.voice else return true
  for row in state.parts.all() {
    (piece, voice) = row.key()
    if preference.piece is some(only) and piece != only { continue }
    if voice.equals_no_case_ascii(wanted) { return true }
  }

  false
}

// Returns the next passage for a singer, from the oldest piece that has one for them.
fn next_passage(
  state: State,
  singer: Str,
  capacity: Capacity,
  preference: Preference,
  now: Moment,
) -> Passage? {
  claim if result is some(passage) {
    passage.singer == singer
      and passage.accepted is none
      and is_wanted(preference.piece, passage.piece)
      and is_wanted_voice(preference.voice, passage.voice)
      and state.is_from_score(passage)
      and state.is_unrequested(passage.piece, passage.notes)
      and is_within(passage.notes, capacity.range)
      and passage.duration_ms <= capacity.ms_left
  }

  // A singer is only turned away if none of the parts that they asked for has work for them.
  claim if result is none { is_exhausted(state, preference, capacity) }

  for row in state.pieces.all() {
    (piece, tempo) = (row.key(), row.value().tempo)
    if preference.piece is some(wanted) and piece != wanted { continue }
    (voice, verse, notes) =
      next_in_piece(state, piece, tempo, capacity, preference.voice) else continue
    duration = duration_ms(notes, tempo)
    return Passage { piece, voice, verse, singer, notes, duration_ms: duration, requested_at: now }
  }

  none
}

// Returns a voice, a verse of its part, and a passage from that.
fn next_in_piece(
  state: State,
  piece: Str,
  tempo: Tempo,
  capacity: Capacity,
  only_voice: Text?,
) -> (Text, Verses, List<Note>)? {
  claim if result is some((voice, verse, notes)) {
    is_wanted_voice(only_voice, voice)
      and state.parts.row((piece, voice)) is some(part)
      and part.has_passage(verse, notes)
      and state.is_unrequested(piece, notes)
      and fits(notes, tempo, capacity)
  }

  claim if result is none {
    every voice: Text {
      if is_wanted_voice(only_voice, voice) and state.parts.row((piece, voice)) is some(part) {
        has_no_work(state, piece, part.notes, tempo, capacity)
      }
    }
  }

  requested = requested_phrases(state, piece)
  voices = voices_in_order(state, piece)
  for done, voice in voices {
    invariant every earlier in voices[..done] {
      if is_wanted_voice(only_voice, earlier) and state.parts.row((piece, earlier)) is some(part) {
        has_no_work(state, piece, part.notes, tempo, capacity)
      }
    }

    if only_voice is some(wanted) and not voice.equals_no_case_ascii(wanted) { continue }
    found = state.parts.read((piece, voice), part => {
      proof phrases_stay_in_their_verses(part)
      span = try choose(part.notes, part.verse_size(), tempo, capacity, requested)
      some((verse_at(span.from, part.verse_size()), copy span.notes_in(part.notes)))
    })

    if found is some(some((verse, notes))) { return (copy voice, verse, copy notes) }
  }

  none
}

// A piece's voices, ordered as if A to Z were lower case. The sort is stable, so a tie keeps the
// table's order, which has capitals first.
fn voices_in_order(state: State, piece: Str) -> List<Text> {
  claim every voice: Text {
    result.has(voice) == (state.parts.row((piece, voice)) is not none)
  }

  voices = state.parts.all().under(piece).keys().map(((_, voice)) => copy voice)
  voices.sorted_by(voice => voice.lower_ascii())
}

fn requested_phrases(state: State, piece: Str) -> PhraseSet {
  claim every music: List<Note> { result.has(music) == state.is_requested(piece, music) }

  var requested = PhraseSet()
  for row in state.passages.all_with_key(it => it.piece, piece) {
    invariant every music: List<Note> {
      requested.has(music) == any id: Text {
        state.passages.row(id) is some(passage)
          and passage.piece == piece
          and not _rest.rows_left().has(id)
          and has_phrase(passage.notes, music)
      }
    }

    add_phrases(edit requested, row.value().notes)
  }

  requested
}
