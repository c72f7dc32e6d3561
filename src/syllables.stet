// A note with no words carries on the last syllable, even over a rest or a breath. Phrases are
// requested and compared by themselves, so one that begins part way through a syllable has to say
// which.
import ./music { Note, Words }
import ./phrases { is_phrase, music_of, Span }

// The syllable that's being sung when these notes end, or none if they have no words.
spec fn last_syllable(notes: [Note]) -> Words? {
  last = try notes.last()
  if last.words.is_empty() { last_syllable(notes[..notes.size - 1]) } else { last.words }
}

spec fn carried_to(notes: [Note], at: Size) -> Words? {
  note = notes[at]
  follows_break = at > 0 and (notes[at - 1].pitch is :rest or notes[at - 1].breath)
  if note.pitch is :sung(_) and note.words.is_empty() and follows_break {
    last_syllable(notes[..at])
  } else {
    none
  }
}

// Each phrase that begins with no words names the syllable before it, and no other note names one.
pub spec fn is_marked(notes: [Note]) -> Bool {
  every at in 0..notes.size { notes[at].carries_on == carried_to(notes, at) }
}

// Works out each note's `carries_on`, in place of any that it had.
pub fn marked(notes: [Note]) -> List<Note> {
  claim is_marked(result) and result.size == notes.size
  claim every at in 0..notes.size {
    result[at] == Note { ..notes[at], carries_on: result[at].carries_on }
  }

  var out = List<Note>(), syllable: Words? = none
  for at, note in notes {
    invariant out.size == at and syllable == last_syllable(out) and is_marked(out)
    invariant every done in 0..at {
      out[done] == Note { ..notes[done], carries_on: out[done].carries_on }
    }

    begins_phrase = note.is_sung() and at > 0 and notes[at - 1].is_break()
    carries_on = if begins_phrase and note.words.is_empty() { copy syllable } else { none }
    out.push(Note { ..note, carries_on })
    if not note.words.is_empty() { syllable = note.words }
  }

  out
}

// Two equal phrases are sung to the same syllables, whatever comes before each in its part.
pub proof fn equal_phrases_sound_alike(a: [Note], in_a: Span, b: [Note], in_b: Span, count: Size) {
  require is_marked(a), is_marked(b), is_phrase(a, in_a), is_phrase(b, in_b)
  require music_of(a[in_a.from..in_a.to]) == music_of(b[in_b.from..in_b.to])
  require 0 < count <= in_a.to - in_a.from
  claim last_syllable(a[..in_a.from + count]) == last_syllable(b[..in_b.from + count])
  decreases count

  if count > 1 { equal_phrases_sound_alike(a, in_a, b, in_b, count - 1) }
}
