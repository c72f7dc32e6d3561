// Cutting music at its breaks, which are its rests and breaths. A phrase is a run of sung notes
// from one break to the next. It's the smallest thing that's requested, shared or joined.
import json { Json }
import ./music { Note }

// The notes and rests from position `from` up to, but not including, `to`.
pub data Span is Json { from: Size, to: Size } where from < to

pub fn Span.notes_in(self, notes: [Note]) -> [Note] { notes[@from..@to] }

// What's sung, which is the same whether it ends at a breath, a rest or the end of the part.
pub spec fn music_of(notes: [Note]) -> [Note] { notes.map(note => Note { ..note, breath: false }) }

pub fn Span.music_in(self, notes: [Note]) -> List<Note> {
  claim result == music_of(notes[@from..@to])

  var music = copy @notes_in(notes)
  for edit note in music { note.breath = false }
  music
}

// The span begins and ends on sung notes, and on each side is a rest, a breath or an end of the
// music.
pub spec fn is_cut_at_breaks(notes: [Note], span: Span) -> Bool {
  span.to <= notes.size
    and notes[span.from].pitch is :sung(_)
    and notes[span.to - 1].pitch is :sung(_)
    and (span.from == 0 or notes[span.from - 1].pitch is :rest or notes[span.from - 1].breath)
    and (span.to == notes.size or notes[span.to].pitch is :rest or notes[span.to - 1].breath)
}

pub spec fn is_phrase(notes: [Note], span: Span) -> Bool {
  is_cut_at_breaks(notes, span)
    and (every at in span.from..span.to { notes[at].pitch is :sung(_) })
    and every at in span.from..span.to - 1 { not notes[at].breath }
}

pub spec fn is_in_order(spans: [Span]) -> Bool {
  every later in 0..spans.size {
    every earlier in 0..later { spans[earlier].to <= spans[later].from }
  }
}

pub fn phrases(notes: [Note]) -> List<Span> {
  claim every span in result { is_phrase(notes, span) }
  claim is_in_order(result)
  claim every at in 0..notes.size {
    if notes[at].pitch is :sung(_) {
      any span in result { span.from <= at < span.to }
    }
  }

  claim every span: Span {
    if is_phrase(notes, span) { result.has(span) }
  }

  var found = List<Span>(), from = 0
  for at, note in notes {
    invariant from == 0 or notes[from - 1].is_break()
    invariant from <= at and every inside in from..at { not notes[inside].is_break() }
    invariant every span in found { is_phrase(notes, span) and span.to <= from }

    if not note.is_break() { continue }
    to = if note.is_sung() { at + 1 } else { at }
    if from < to { found.push(Span { from, to }) }
    from = at + 1
  }

  if from < notes.size { found.push(Span { from, to: notes.size }) }
  found
}

pub spec fn has_phrase(notes: [Note], music: [Note]) -> Bool {
  any span: Span {
    is_phrase(notes, span) and music_of(notes[span.from..span.to]) == music
  }
}

pub spec fn has_no_repeat(notes: [Note]) -> Bool {
  every one: Span {
    every other: Span {
      if is_phrase(notes, one) and is_phrase(notes, other) and one != other {
        music_of(notes[one.from..one.to]) != music_of(notes[other.from..other.to])
      }
    }
  }
}

// Phrases, known by their music and not by where they stand or how they end.
pub type PhraseSet = Set<List<Note>>

pub fn add_phrases(edit set: PhraseSet, notes: [Note]) {
  claim every music: List<Note> {
    set.has(music) == ((old set).has(music) or has_phrase(notes, music))
  }

  for phrase in phrases(notes) { set.add(phrase.music_in(notes)) }
}
