// A hymn is entered as it's printed, with its notes once for all the verses, and is saved written
// out in full.
import ./music { has_no_extenders, is_wordless, Lyrics, Note, TypedNote, TypedWords }
import ./phrases { Span }

pub type Verses = Int where 1 <= it <= 20

// How many notes and rests one verse has.
pub type VerseSize = Size where it > 0

// The verse that a position in the written-out notes falls in, counted from 1.
pub fn verse_at(at: Size, verse_size: VerseSize) -> Int { at / verse_size + 1 }

pub spec fn is_in_verse(span: Span, verse: Int, verse_size: VerseSize) -> Bool {
  (verse - 1) * verse_size <= span.from and span.to <= verse * verse_size
}

// Each list of words has exactly one text for each verse.
pub fn has_words_for(typed: TypedNote, verses: Verses) -> Bool {
  typed.words is not :by_verse(texts) or texts.size == verses
}

// The note is what was typed, as it's sung after this many earlier verses.
spec fn is_sung_as(note: Note, typed: TypedNote, earlier: Int) -> Bool {
  note.pitch == typed.pitch and note.beats == typed.beats and match typed.words {
    :same(text) => has_words(note, text)
    :by_verse(texts) => 0 <= earlier < texts.size and has_words(note, texts[earlier])
  }
}

spec fn has_words(note: Note, text: Str) -> Bool {
  if is_wordless(text) { note.words.is_empty() } else { note.words == text }
}

// The notes are the typed ones, once for each verse and in order. They have the breaths that were
// typed, and one more where a verse ends on a sung note and another follows.
pub spec fn is_written_out(notes: [Note], typed: [TypedNote], verses: Verses) -> Bool {
  notes.size == verses * typed.size and every earlier in 0..verses {
    every at, entry in typed {
      note = notes[earlier * typed.size + at]
      leads_on = at == typed.size - 1 and earlier < verses - 1
      is_sung_as(note, entry, earlier)
        and note.breath == (entry.breath or (leads_on and entry.pitch is :sung(_)))
    }
  }
}

pub fn written_out(typed: [TypedNote], verses: Verses) -> List<Note> {
  require typed.all(entry => has_words_for(entry, verses))
  claim is_written_out(result, typed, verses) and has_no_extenders(result)

  size = typed.size
  List.filled_by(verses * size, position => {
    (earlier, at) = (position / size, position % size)
    note = typed[at].to_note(earlier)
    leads_on = at == size - 1 and earlier < verses - 1
    Note { ..note, breath: note.breath or (leads_on and note.is_sung()) }
  })
}

// Every verse has the pitches and rests of the last one.
fn has_one_tune(notes: [Note], verses: Verses) -> Bool {
  size = notes.size / verses
  every earlier in 0..verses {
    every at in 0..size {
      notes[earlier * size + at].pitch == notes[(verses - 1) * size + at].pitch
    }
  }
}

// Undoes `written_out`. It goes by the last verse, whose breaths are just those that were typed.
pub fn shortened(notes: [Note], verses: Verses) -> List<TypedNote> {
  require notes.size % verses == 0, has_one_tune(notes, verses)
  claim never panics
  claim result.size * verses == notes.size
  claim every at, entry in result {
    last = notes[(verses - 1) * result.size + at]
    entry.pitch == last.pitch and entry.beats == last.beats and entry.breath == last.breath
  }

  // It has each verse's words, and they're only a list if they differ.
  claim every at, entry in result {
    match entry.words {
      :same(text) => every earlier in 0..verses { notes[earlier * result.size + at].words == text }
      :by_verse(texts) => texts.size == verses
        and (every earlier, text in texts { notes[earlier * result.size + at].words == text })
        and any text in texts { text != texts[verses - 1] }
    }
  }

  size = notes.size / verses
  List.filled_by(size, at => {
    note = notes[(verses - 1) * size + at]
    texts: List<TypedWords> =
      List.filled_by(verses, earlier => copy notes[earlier * size + at].words)
    words: Lyrics = if texts.all(text => text == note.words) {
      :same(note.words)
    } else {
      :by_verse(texts)
    }

    TypedNote { pitch: note.pitch, beats: note.beats, words, breath: note.breath }
  })
}

// The short form has just the breaths that were typed, and stands for the same part.
pub proof fn short_form_is_the_same_part(notes: [Note], typed: [TypedNote], verses: Verses) {
  require is_written_out(notes, typed, verses), notes.size <= Size.max_items()
  claim shortened(notes, verses).size == typed.size
  claim every at, entry in shortened(notes, verses) { entry.breath == typed[at].breath }
  claim is_written_out(notes, shortened(notes, verses), verses)
}
