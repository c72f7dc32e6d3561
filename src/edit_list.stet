// How to join takes into a practice track. Each phrase of the part is one clip, cut from a take and
// placed on a silent track, so the rests need no takes.
import json { Json }
import ./music { duration_ms, is_range_of, lasts, Note, Range, range_of, Tempo }
import ./phrases { add_phrases, has_phrase, is_phrase, music_of, phrases, PhraseSet, Span }
import ./state { Passage, phrases_stay_in_their_verses, Piece, State }
import ./verses { is_in_verse, verse_at, VerseSize }

// Play `duration_ms` of the take, from `take_from_ms`, at `at_ms` in the track. That sings `notes`
// of the part, which are those of the passage from `passage_from` on. `verse` is where they
// fall in the part as it now stands, which may not be the verse that the passage was cut from.
pub data Clip is Json {
  notes: Span,
  verse: Int,
  at_ms: Int,
  duration_ms: Int,
  reference: Text,
  take_from_ms: Int,
  passage: Text,
  passage_from: Size,
}

// A phrase with no take yet. `passage` is its open request, if it has one. If it hasn't, the range
// and the duration say what kind of singer it's waiting for.
pub data Gap is Json {
  notes: Span,
  verse: Int,
  at_ms: Int,
  duration_ms: Int,
  range: Range,
  passage: Text?,
}

pub data EditList is Json {
  finished: Bool,
  duration_ms: Int,
  clips: List<Clip>,
  missing: List<Gap>,
}

// ## What an edit list has to be

spec fn are_apart(a: Span, b: Span) -> Bool { a.to <= b.from or b.to <= a.from }

// Each phrase of the part is one clip or one gap, and there are no others. Both lists are in order.
spec fn accounts_for(list: EditList, part: [Note]) -> Bool {
  (clips, gaps) = (list.clips, list.missing)
  (every clip in clips { is_phrase(part, clip.notes) })
    and (every gap in gaps { is_phrase(part, gap.notes) })
    and (every later in 0..clips.size {
      every earlier in 0..later { clips[earlier].notes.to <= clips[later].notes.from }
    })
    and (every later in 0..gaps.size {
      every earlier in 0..later { gaps[earlier].notes.to <= gaps[later].notes.from }
    })
    and (every clip in clips {
      every gap in gaps { are_apart(clip.notes, gap.notes) }
    })
    and every phrase: Span {
      if is_phrase(part, phrase) {
        (any clip in clips { clip.notes == phrase }) or any gap in gaps { gap.notes == phrase }
      }
    }
}

spec fn sings_every_note(list: EditList, part: [Note]) -> Bool {
  every at in 0..part.size {
    if part[at].pitch is :sung(_) {
      any clip in list.clips { clip.notes.from <= at < clip.notes.to }
    }
  }
}

// Each clip and each gap lies within the verse that it names.
spec fn names_verses(list: EditList, verse_size: VerseSize) -> Bool {
  (every clip in list.clips { is_in_verse(clip.notes, clip.verse, verse_size) })
    and every gap in list.missing { is_in_verse(gap.notes, gap.verse, verse_size) }
}

// These are the times at which the span's notes come in the part.
spec fn is_placed(part: [Note], tempo: Tempo, span: Span, at_ms: Int, duration_ms: Int) -> Bool {
  span.to <= part.size
    and lasts(part[..span.from], tempo, at_ms)
    and lasts(part[..span.to], tempo, at_ms + duration_ms)
}

// The clip is cut from this passage's take, just where that has the same notes, rhythms and words
// as the part, and is placed where they come in the part.
spec fn plays(clip: Clip, part: [Note], tempo: Tempo, passage: Passage) -> Bool {
  (from, to) = (clip.notes.from, clip.notes.to)
  passage_to = clip.passage_from + (to - from)
  passage.accepted is some(accepted)
    and clip.reference == accepted.reference
    and is_placed(part, tempo, clip.notes, clip.at_ms, clip.duration_ms)
    and passage_to <= passage.notes.size
    and music_of(passage.notes[clip.passage_from..passage_to]) == music_of(part[from..to])
    and lasts(passage.notes[..clip.passage_from], tempo, clip.take_from_ms - accepted.lead_in_ms)
}

// The gap has its phrase's times, and the narrowest range that has its notes.
spec fn describes(gap: Gap, part: [Note], tempo: Tempo) -> Bool {
  is_placed(part, tempo, gap.notes, gap.at_ms, gap.duration_ms)
    and is_range_of(part[gap.notes.from..gap.notes.to], gap.range)
}

spec fn has_gap(passage: Passage, part: [Note], gap: Gap) -> Bool {
  gap.notes.to <= part.size
    and has_phrase(passage.notes, music_of(part[gap.notes.from..gap.notes.to]))
}

// The saved passage that the clip names is of this piece, so it was sung at this tempo.
spec fn has_source(state: State, piece: Str, clip: Clip, part: [Note], tempo: Tempo) -> Bool {
  state.passages.row(clip.passage) is some(passage)
    and passage.piece == piece
    and plays(clip, part, tempo, passage)
}

// The gap's phrase is in the open passage that it names, or else in no passage of this piece.
spec fn has_reason(state: State, piece: Str, gap: Gap, part: [Note]) -> Bool {
  if gap.passage is some(id) {
    state.passages.row(id) is some(passage)
      and passage.piece == piece
      and passage.accepted is none
      and has_gap(passage, part, gap)
  } else {
    every id: Text {
      if state.passages.row(id) is some(passage) and passage.piece == piece {
        not has_gap(passage, part, gap)
      }
    }
  }
}

// ## Making one

// Returns none if there's no such part.
pub fn of_part(state: State, piece: Str, voice: Str) -> EditList? {
  claim if state.pieces.row(piece) is some(Piece { tempo, .. })
      and state.parts.row((piece, voice)) is some(saved) {
    part = saved.notes
    result is some(list)
      and accounts_for(list, part)
      and names_verses(list, saved.verse_size())
      and lasts(part, tempo, list.duration_ms)
      and list.finished == list.missing.is_empty()
      and list.finished == sings_every_note(list, part)
      and (every clip in list.clips { has_source(state, piece, clip, part, tempo) })
      and every gap in list.missing {
        describes(gap, part, tempo) and has_reason(state, piece, gap, part)
      }
  } else {
    result is none
  }

  tempo = (try state.pieces.get(piece)).tempo
  part = try state.parts.get((piece, voice))
  passages = passages_in(state, piece, part.notes)
  proof phrases_stay_in_their_verses(part)
  assemble(part.notes, part.verse_size(), tempo, passages)
}

spec fn shares_phrase(passage: Passage, part: [Note]) -> Bool {
  any music: List<Note> { has_phrase(part, music) and has_phrase(passage.notes, music) }
}

// The piece's passages that have any of the part's phrases, with their ids. With its old takes and
// other voices, a piece may have too many to hold at once.
fn passages_in(state: State, piece: Str, part: [Note]) -> List<(Text, Passage)> {
  claim every (id, passage) in result {
    state.passages.row(id) == passage and passage.piece == piece
  }

  claim every id: Text {
    if state.passages.row(id) is some(passage)
        and passage.piece == piece
        and shares_phrase(passage, part) {
      result.has((id, passage))
    }
  }

  var wanted = PhraseSet(), found = List<(Text, Passage)>()
  add_phrases(edit wanted, part)
  for row in state.passages.all_with_key(it => it.piece, piece) {
    invariant every id: Text {
      if state.passages.row(id) is some(passage)
          and passage.piece == piece
          and shares_phrase(passage, part) {
        _rest.rows_left().has(id) or found.has((id, passage))
      }
    }

    passage = row.value()
    if phrases(passage.notes).any(phrase => wanted.has(phrase.music_in(passage.notes))) {
      found.push((row.key(), passage))
    }
  }

  found
}

// `passages` has every passage of the piece that has one of the part's phrases.
fn assemble(
  part: [Note],
  verse_size: VerseSize,
  tempo: Tempo,
  passages: [(Text, Passage)],
) -> EditList {
  claim accounts_for(result, part) and lasts(part, tempo, result.duration_ms)
  claim result.finished == result.missing.is_empty()
  claim result.finished == sings_every_note(result, part)
  claim every clip in result.clips { clip.verse == verse_at(clip.notes.from, verse_size) }
  claim every gap in result.missing { gap.verse == verse_at(gap.notes.from, verse_size) }
  claim every clip in result.clips {
    any (id, passage) in passages { id == clip.passage and plays(clip, part, tempo, passage) }
  }

  // A phrase is only missing if the passage that it names has no take, or if no passage has it.
  claim every gap in result.missing { describes(gap, part, tempo) }
  claim every gap in result.missing {
    if gap.passage is some(named) {
      any (id, passage) in passages {
        id == named and passage.accepted is none and has_gap(passage, part, gap)
      }
    } else {
      every (_, passage) in passages { not has_gap(passage, part, gap) }
    }
  }

  (spans, sources) = (phrases(part), locate_phrases(passages))
  var clips = List<Clip>(), missing = List<Gap>()
  for done, phrase in spans {
    invariant every clip in clips { done > 0 and clip.notes.to <= spans[done - 1].to }
    invariant every gap in missing { done > 0 and gap.notes.to <= spans[done - 1].to }
    invariant every at in 0..done {
      (any clip in clips { clip.notes == spans[at] })
        or any gap in missing { gap.notes == spans[at] }
    }

    verse = verse_at(phrase.from, verse_size)
    source = sources.get(phrase.music_in(part))
    if source is some(found)
        and clip_of(part, tempo, phrase, verse, passages, found) is some(clip) {
      clips.push(clip)
    } else {
      missing.push(
        gap_of(part, tempo, phrase, verse, source.map(it => copy passages[it.passage].0))
      )
    }
  }

  list = EditList {
    finished: missing.is_empty(),
    duration_ms: duration_ms(part, tempo),
    clips,
    missing,
  }

  proof a_gap_is_unsung(list, part)
  list
}

proof fn a_gap_is_unsung(list: EditList, part: [Note]) {
  require accounts_for(list, part)
  claim list.missing.is_empty() or not sings_every_note(list, part)
}

// Where a phrase is sung: a position in the list of passages, and one in that passage's notes.
data Source { passage: Size, from: Size }

spec fn is_sung_at(music: [Note], passages: [(Text, Passage)], source: Source) -> Bool {
  source.passage < passages.size
    and source.from + music.size <= passages[source.passage].1.notes.size
    and music_of(passages[source.passage].1.notes[source.from..source.from + music.size]) == music
    and has_phrase(passages[source.passage].1.notes, music)
}

fn locate_phrases(passages: [(Text, Passage)]) -> Map<List<Note>, Source> {
  claim every music, source in result { is_sung_at(music, passages, source) }
  claim every music: List<Note> {
    every (_, passage) in passages {
      if has_phrase(passage.notes, music) { result.has(music) }
    }
  }

  var sources = Map<List<Note>, Source>()
  for at, (_, passage) in passages {
    for phrase in phrases(passage.notes) {
      sources.put(phrase.music_in(passage.notes), Source { passage: at, from: phrase.from })
    }
  }

  sources
}

// Returns none if the source's passage has no take yet.
fn clip_of(
  part: [Note],
  tempo: Tempo,
  phrase: Span,
  verse: Int,
  passages: [(Text, Passage)],
  source: Source,
) -> Clip? {
  proved require phrase.to <= part.size
    and is_sung_at(music_of(part[phrase.from..phrase.to]), passages, source)
  claim (result is none) == (passages[source.passage].1.accepted is none)
  claim if result is some(clip) {
    clip.notes == phrase
      and clip.verse == verse
      and clip.passage == passages[source.passage].0
      and plays(clip, part, tempo, passages[source.passage].1)
  }

  (id, passage) = passages[source.passage]
  accepted = try passage.accepted
  at_ms = start_ms(part, phrase.from, tempo)
  Clip {
    notes: phrase,
    verse,
    at_ms,
    duration_ms: start_ms(part, phrase.to, tempo) - at_ms,
    reference: accepted.reference,
    take_from_ms: accepted.lead_in_ms + start_ms(passage.notes, source.from, tempo),
    passage: id,
    passage_from: source.from,
  }
}

fn gap_of(part: [Note], tempo: Tempo, phrase: Span, verse: Int, passage: Text?) -> Gap {
  claim result.notes == phrase and result.verse == verse and result.passage == passage
  claim describes(result, part, tempo)

  at_ms = start_ms(part, phrase.from, tempo)
  range = range_of(phrase.notes_in(part)) else panic("a phrase has a sung note")
  Gap {
    notes: phrase,
    verse,
    at_ms,
    duration_ms: start_ms(part, phrase.to, tempo) - at_ms,
    range,
    passage,
  }
}

// Each time is rounded from the start of the music, so that rounding never adds up to a drift.
fn start_ms(notes: [Note], at: Size, tempo: Tempo) -> Int {
  claim lasts(notes[..at], tempo, result)

  duration_ms(notes[..at], tempo)
}
