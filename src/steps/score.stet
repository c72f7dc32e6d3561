// Entering, correcting and deleting music, and what that does to its passages.
import error
import ../music { Note }
import ../names { Voice }
import ../phrases { add_phrases, has_phrase, is_phrase, music_of, phrases, PhraseSet, Span }
import ../state { max_notes, Part, State, TypedNotes }
import ../verses { has_words_for, Verses }

// Enters a part, or corrects one by replacing it. Returns the passages that this withdraws.
pub fn enter(
  edit state: State,
  piece: Str,
  voice: Voice,
  notes: TypedNotes,
  sent_verses: Verses?,
) -> List<Text> {
  claim if fails { identical(state, old state) }

  // It has the number of verses that was sent, or else as many as it had.
  claim if succeeds {
    had = (old state).parts.row((piece, voice))?.verses else 1
    state.parts.row((piece, voice))?.verses == (sent_verses else had)
  }

  if sent_verses is none and state.parts.read((piece, voice), part => part.verses > 1) == true {
    fail error.conflict(
      "this part has several verses, so read it with ?short=true and correct that, or send verses",
      code: "has_verses",
    )
  }

  verses = sent_verses else 1
  check_verses(notes, verses)
  if not state.pieces.has(piece) { fail error.not_found() }
  if state.exceeded_limit(piece) is some(limit) { fail error.conflict(limit.message) }
  state.parts.put((piece, voice), Part.from_typed(notes, verses))
  withdraw_outdated(edit state, piece)
}

// Refuses notes that don't suit the number of verses, and says where.
fn check_verses(notes: TypedNotes, verses: Verses) {
  if notes.find_where(note => not has_words_for(note, verses)) is some(at) {
    refusal = error.bad_request("a list of words must have one text for each verse")
    fail error.with_field(refusal, "notes[{at}].words")
  }

  if verses * notes.size > max_notes {
    refusal = error.bad_request("the verses can't have more than 5,000 notes and rests in all")
    fail error.with_field(refusal, "notes")
  }
}

// Deletes a part. Returns the passages that this withdraws.
pub fn delete_part(edit state: State, piece: Str, voice: Str) -> List<Text> {
  if not state.parts.has((piece, voice)) { fail error.not_found() }
  state.parts.remove((piece, voice))
  withdraw_outdated(edit state, piece)
}

// Deletes a piece with its parts, passages and takes.
pub fn delete_piece(edit state: State, piece: Str) {
  claim every id: Text {
    was = (old state).passages.row(id)
    identical(
      state.passages.row(id),
      if was is some(it) and it.piece == piece { none } else { was },
    )
  }

  claim every key: (Text, Text) {
    identical(state.parts.row(key), if key.0 == piece { none } else { (old state).parts.row(key) })
  }

  claim state.pieces.row(piece) is none and state.pieces.differs_only_at(old state.pieces, piece)

  _ = state.parts.remove_range(:under(piece))
  state.remove_passages(state.passages.all_with_key(it => it.piece, piece).keys())
  state.pieces.remove(piece)
}

// ## Outdated passages

// Some part of the piece has this phrase.
spec fn is_in_piece(state: State, piece: Str, music: [Note]) -> Bool {
  any voice: Text {
    state.parts.row((piece, voice)) is some(part) and has_phrase(part.notes, music)
  }
}

spec fn is_outdated(state: State, piece: Str, id: Text) -> Bool {
  state.passages.row(id) is some(passage)
    and passage.piece == piece
    and passage.accepted is none
    and any phrase: Span {
      is_phrase(passage.notes, phrase)
        and not is_in_piece(state, piece, music_of(passage.notes[phrase.from..phrase.to]))
    }
}

// After a part is corrected or deleted, withdraws the open passages that have a phrase which is no
// longer in the piece, and returns their ids. Accepted takes are kept: their other phrases are
// still good, and so is the rest if the correction is undone.
fn withdraw_outdated(edit state: State, piece: Str) -> List<Text> {
  claim every id: Text { result.has(id) == is_outdated(old state, piece, id) }
  claim every id: Text {
    identical(
      state.passages.row(id),
      if result.has(id) { none } else { (old state).passages.row(id) },
    )
  }

  withdrawn = outdated(state, piece)
  state.remove_passages(withdrawn)
  withdrawn
}

fn outdated(state: State, piece: Str) -> List<Text> {
  claim every id: Text { result.has(id) == is_outdated(state, piece, id) }

  current = current_phrases(state, piece)
  var found = List<Text>()
  for row in state.passages.all_with_key(it => it.piece, piece) {
    invariant every id: Text {
      found.has(id) == (is_outdated(state, piece, id) and not _rest.rows_left().has(id))
    }

    passage = row.value()
    is_current = phrases(passage.notes).all(phrase => current.has(phrase.music_in(passage.notes)))
    if passage.is_open() and not is_current { found.push(row.key()) }
  }

  found
}

fn current_phrases(state: State, piece: Str) -> PhraseSet {
  claim every music: List<Note> { result.has(music) == is_in_piece(state, piece, music) }

  var current = PhraseSet()
  for row in state.parts.all().under(piece) {
    invariant every music: List<Note> {
      current.has(music) == any voice: Text {
        state.parts.row((piece, voice)) is some(part)
          and not _rest.rows_left().has((piece, voice))
          and has_phrase(part.notes, music)
      }
    }

    add_phrases(edit current, row.value().notes)
  }

  current
}
