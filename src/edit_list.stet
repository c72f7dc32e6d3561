// How to join takes into a practice track. Each phrase of the part is one clip, cut from a take and
// placed on a silent track, so the rests need no takes.
import json { Json }
import ./music { Note, Range, range_of, Tempo, ticks_per_beat }
import ./passages { duration_ms }
import ./phrases { is_phrase, phrases, Span }
import ./state { Passage, State }

// Play `duration_ms` of the take, from `take_from_ms`, at `at_ms` in the track. That sings `notes`
// of the part, which are those of the passage from `passage_from` on.
pub data Clip is Json {
  notes: Span,
  at_ms: Int,
  duration_ms: Int,
  reference: Text,
  take_from_ms: Int,
  passage: Text,
  passage_from: Size,
}

// A phrase with no take yet. `passage` is its open request, if it has one. If it hasn't, the range
// and the duration say what kind of singer it's waiting for.
pub data Gap is Json { notes: Span, at_ms: Int, duration_ms: Int, range: Range, passage: Text? }

pub data EditList is Json {
  finished: Bool,
  duration_ms: Int,
  clips: List<Clip>,
  missing: List<Gap>,
}

// The clip is cut from this passage's take, just where that has the same notes, rhythms and words
// as the part, and is placed where they come in the part.
spec fn plays(clip: Clip, part: [Note], tempo: Tempo, passage: Passage) -> Bool {
  (from, to) = (clip.notes.from, clip.notes.to)
  passage_to = clip.passage_from + (to - from)
  passage.accepted is some(accepted)
    and clip.reference == accepted.reference
    and to <= part.size
    and passage_to <= passage.notes.size
    and passage.notes[clip.passage_from..passage_to] == part[from..to]
    and lasts(passage.notes[..clip.passage_from], tempo, clip.take_from_ms - accepted.lead_in_ms)
    and lasts(part[..from], tempo, clip.at_ms)
    and lasts(part[..to], tempo, clip.at_ms + clip.duration_ms)
}

// `ms` is how long these notes and rests last, rounded up.
spec fn lasts(notes: [Note], tempo: Tempo, ms: Int) -> Bool {
  exact = notes.sum(note => Int(note.beats.ticks)) * 60_000
  (ms - 1) * tempo * ticks_per_beat < exact <= ms * tempo * ticks_per_beat
}

// Returns none if there's no such part.
pub fn of_part(state: State, piece: Str, voice: Str) -> EditList? {
  tempo = (try state.pieces.get(piece)).tempo
  part = try state.parts.get((piece, voice))
  assemble(part, tempo, state.passages.all_with_key(it => it.piece, piece).to_list())
}

// `passages` is every passage of the piece, with its id.
fn assemble(part: [Note], tempo: Tempo, passages: [(Text, Passage)]) -> EditList {
  claim every clip in result.clips { is_phrase(part, clip.notes) }
  claim every later in 0..result.clips.size {
    every earlier in 0..later {
      result.clips[earlier].notes.to <= result.clips[later].notes.from
    }
  }

  // Together, those two and this say that each sung note is in exactly one clip.
  claim if result.finished {
    every at in 0..part.size {
      if part[at].pitch is :sung(_) {
        any clip in result.clips { clip.notes.from <= at < clip.notes.to }
      }
    }
  }

  claim every clip in result.clips {
    any (id, passage) in passages { id == clip.passage and plays(clip, part, tempo, passage) }
  }

  (spans, sources) = (phrases(part), locate_phrases(passages))
  var clips = List<Clip>(), missing = List<Gap>()
  for done, phrase in spans {
    invariant every clip in clips { done > 0 and clip.notes.to <= spans[done - 1].to }

    invariant if missing.is_empty() {
      clips.size == done and every at in 0..done { clips[at].notes == spans[at] }
    }

    source = sources.get(phrase.notes_in(part))
    if source is some(found) and clip_of(part, tempo, phrase, passages, found) is some(clip) {
      clips.push(clip)
    } else {
      missing.push(gap_of(part, tempo, phrase, source.map(it => copy passages[it.passage].0)))
    }
  }

  EditList { finished: missing.is_empty(), duration_ms: duration_ms(part, tempo), clips, missing }
}

// Where a phrase is sung: a position in the list of passages, and one in that passage's notes.
data Source { passage: Size, from: Size }

spec fn is_sung_at(music: [Note], passages: [(Text, Passage)], source: Source) -> Bool {
  source.passage < passages.size
    and source.from + music.size <= passages[source.passage].1.notes.size
    and passages[source.passage].1.notes[source.from..source.from + music.size] == music
}

fn locate_phrases(passages: [(Text, Passage)]) -> Map<List<Note>, Source> {
  claim every music, source in result { is_sung_at(music, passages, source) }

  var sources = Map<List<Note>, Source>()
  for at, (_, passage) in passages {
    for phrase in phrases(passage.notes) {
      sources.put(phrase.notes_in(passage.notes), Source { passage: at, from: phrase.from })
    }
  }

  sources
}

// Returns none if the source's passage has no take yet.
fn clip_of(
  part: [Note],
  tempo: Tempo,
  phrase: Span,
  passages: [(Text, Passage)],
  source: Source,
) -> Clip? {
  proved require phrase.to <= part.size
    and is_sung_at(part[phrase.from..phrase.to], passages, source)
  claim (result is none) == (passages[source.passage].1.accepted is none)
  claim if result is some(clip) {
    clip.notes == phrase
      and clip.passage == passages[source.passage].0
      and plays(clip, part, tempo, passages[source.passage].1)
  }

  (id, passage) = passages[source.passage]
  accepted = try passage.accepted
  at_ms = start_ms(part, phrase.from, tempo)
  Clip {
    notes: phrase,
    at_ms,
    duration_ms: start_ms(part, phrase.to, tempo) - at_ms,
    reference: accepted.reference,
    take_from_ms: accepted.lead_in_ms + start_ms(passage.notes, source.from, tempo),
    passage: id,
    passage_from: source.from,
  }
}

fn gap_of(part: [Note], tempo: Tempo, phrase: Span, passage: Text?) -> Gap {
  at_ms = start_ms(part, phrase.from, tempo)
  range = range_of(phrase.notes_in(part)) else panic("a phrase has a sung note")
  Gap {
    notes: phrase,
    at_ms,
    duration_ms: start_ms(part, phrase.to, tempo) - at_ms,
    range,
    passage,
  }
}

// Each time is rounded from the start of the music, so that rounding never adds up to a drift.
fn start_ms(notes: [Note], at: Size, tempo: Tempo) -> Int {
  claim lasts(notes[..at], tempo, result)

  duration_ms(notes[..at], tempo)
}
