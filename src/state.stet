// The saved data. Its parts in state/ have the rules that every change has to pass, the quotas, the
// indexes, the upgrades of old rows and what a singer has left to give.
part state/capacity, state/indexes, state/quotas, state/rules, state/upgrades

import server/saved_state { Tx }
import server/store
import ./music {
  duration_ms, has_no_extenders, lasts, ms_per_minute, Note, Range, Tempo, TypedNote,
}
import ./names { Reference, Title }
import ./phrases { has_no_repeat, has_phrase, is_cut_at_breaks, is_phrase, phrases, Span }
import ./syllables { is_marked, marked }
import ./verses {
  has_words_for, is_in_verse, is_written_out, verse_at, Verses, VerseSize, written_out,
}

// The director's role in server/members. Singers have role 0.
pub const director_role = 1

pub data Piece { title: Title, tempo: Tempo }

pub const max_notes = 5_000

pub type PartNotes = List<Note>
  where it.size <= max_notes, "can't have more than 5,000 notes and rests",
    it.any(note => note.is_sung()), "must have a sung note"

// `notes` has all the verses, written out. They're equally long, and no phrase runs from one into
// the next.
pub data Part { notes: PartNotes, verses: Verses = 1 }
  where notes.size % verses == 0,
    every done in 1..verses { notes[done * (notes.size / verses) - 1].is_break() }

pub fn Part.verse_size(self) -> VerseSize { @notes.size / @verses }

pub proof fn phrases_stay_in_their_verses(part: Part) {
  claim every span: Span {
    if is_phrase(part.notes, span) {
      is_in_verse(span, verse_at(span.from, part.verse_size()), part.verse_size())
    }
  } by {
    verse = verse_at(span.from, part.verse_size())
    prove if verse < part.verses { part.notes[verse * part.verse_size() - 1].is_break() }
  }
}

// These notes are cut at breaks from this one verse of the part.
pub spec fn Part.has_passage(self, verse: Int, notes: [Note]) -> Bool {
  any span: Span {
    is_cut_at_breaks(@notes, span)
      and is_in_verse(span, verse, @verse_size())
      and @notes[span.from..span.to] == notes
  }
}

pub type TypedNotes = List<TypedNote>
  where it.size <= max_notes, "can't have more than 5,000 notes and rests",
    it.any(note => note.pitch is :sung(_)), "must have a sung note"

// Writes out the verses, drops extender marks and names the syllables that carry on.
pub fn Part.from_typed(typed: TypedNotes, verses: Verses) -> Part {
  require verses * typed.size <= max_notes, typed.all(entry => has_words_for(entry, verses))
  claim never panics  // So its limits are those of `PartNotes`.
  claim is_marked(result.notes) and has_no_extenders(result.notes)
  claim result.verses == verses and is_written_out(result.notes, typed, verses)

  Part { notes: marked(written_out(typed, verses)), verses }
}

pub type Minutes = Int where 0 <= it <= 10_000

// What a member has offered, if they have. `sung_ms` adds up the passages whose takes were
// accepted. That time stays spent, even if a take or its piece is deleted.
pub data Offer { range: Range, minutes: Minutes, sung_ms: Int = 0 }

// How far into a recording the passage's first note begins. It's at most a day.
pub type LeadInMs = Int where 0 <= it <= 86_400_000

pub data Take { reference: Reference, lead_in_ms: LeadInMs }

// A passage that a singer has been asked for. It has its own copy of the music, so it always says
// what they were asked to sing, and from which verse, even if the part is corrected later.
pub data Passage {
  piece: Text,
  voice: Text,
  verse: Verses = 1,
  singer: Text,
  notes: List<Note>,
  duration_ms: Int,
  requested_at: Moment,
  accepted: Take? = none,
}

pub fn Passage.is_open(self) -> Bool { @accepted is none }

pub spec fn Passage.is_open_for(self, member: Str) -> Bool {
  @singer == member and @accepted is none
}

pub type State {
  pub pieces: store.Table<Text, Piece> = store.Table(),
  pub parts: store.Table<(Text, Text), Part> = store.Table(),  // by piece and voice
  pub offers: store.Table<Text, Offer> = store.Table(),        // by member
  pub passages: store.Table<Text, Passage, store.InMemory, PassageIndexes> = store.Table(),
}

pub State is store.Tables { offers as "singers" }

pub const database = saved_state.Database<State>.new()

pub fn State.remove_passages(edit self, ids: [Text]) {
  claim every id: Text {
    identical(@passages.row(id), if ids.has(id) { none } else { (old @passages).row(id) })
  }

  for id in ids { @passages.remove(id) }
}

// Some passage of the piece, with a take or not, has this phrase.
pub spec fn State.is_requested(self, piece: Str, music: [Note]) -> Bool {
  any id: Text {
    @passages.row(id) is some(passage)
      and passage.piece == piece
      and has_phrase(passage.notes, music)
  }
}

// The passage is cut at breaks from the verse of its voice's part that it names, and lasts as long
// as that does at its piece's tempo.
pub spec fn State.is_from_score(self, passage: Passage) -> Bool {
  @pieces.row(passage.piece) is some(piece)
    and @parts.row((passage.piece, passage.voice)) is some(part)
    and part.has_passage(passage.verse, passage.notes)
    and lasts(passage.notes, piece.tempo, passage.duration_ms)
}

// No phrase comes twice in these notes, or is in a passage of the piece already.
pub spec fn State.is_unrequested(self, piece: Str, notes: [Note]) -> Bool {
  has_no_repeat(notes) and every music: List<Note> {
    if has_phrase(notes, music) { not @is_requested(piece, music) }
  }
}
