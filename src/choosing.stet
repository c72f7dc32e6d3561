// Choosing the passage that a singer is asked for: one or more phrases in a row from one verse,
// with any rests between them.
import ./music {
  duration_ms, is_within, ms_per_minute, Note, Range, Tempo, ticks_per_beat, total_ticks,
}
import ./phrases {
  has_no_repeat, has_phrase, is_cut_at_breaks, is_phrase, music_of, phrases, PhraseSet, Span,
}
import ./verses { is_in_verse, verse_at, VerseSize }

// A passage isn't made longer than this, though one phrase may be.
const comfortable_ms = ms_per_minute

// A passage ends before a longer rest, so that nobody has to count bars in silence.
const longest_rest_ticks = 4 * ticks_per_beat

// What a singer can take on.
pub data Capacity { range: Range, ms_left: Int }

// Every note is in range, and the exact length, before any rounding, is within the time that's
// left.
pub spec fn fits(notes: [Note], tempo: Tempo, capacity: Capacity) -> Bool {
  is_within(notes, capacity.range)
    and notes.sum(note => Int(note.beats.ticks)) * 60_000
      <= capacity.ms_left * tempo * ticks_per_beat
}

spec fn is_phrase_of(part: [Note], passage: Span, phrase: Span) -> Bool {
  is_phrase(part, phrase) and passage.from <= phrase.from and phrase.to <= passage.to
}

spec fn is_new(part: [Note], passage: Span, requested: PhraseSet) -> Bool {
  every phrase: Span {
    if is_phrase_of(part, passage, phrase) {
      not requested.has(music_of(part[phrase.from..phrase.to])) and every other: Span {
        if is_phrase_of(part, passage, other) and other != phrase {
          music_of(part[other.from..other.to]) != music_of(part[phrase.from..phrase.to])
        }
      }
    }
  }
}

// None of the phrases in these notes has been requested, or comes twice in them.
pub spec fn is_all_new(notes: [Note], requested: PhraseSet) -> Bool {
  has_no_repeat(notes) and every music: List<Note> {
    if has_phrase(notes, music) { not requested.has(music) }
  }
}

// Once a passage is cut out of its part, it has the same phrases as it had there.
proof fn stays_new(part: [Note], passage: Span, requested: PhraseSet) {
  require is_cut_at_breaks(part, passage), is_new(part, passage, requested)
  claim is_all_new(part[passage.from..passage.to], requested)

  notes = part[passage.from..passage.to]
  prove every phrase: Span {
    if is_phrase(notes, phrase) {
      in_part = Span { from: passage.from + phrase.from, to: passage.from + phrase.to }
      is_phrase_of(part, passage, in_part)
        and part[in_part.from..in_part.to] == notes[phrase.from..phrase.to]
    }
  }
}

pub fn Capacity.allows(self, notes: [Note], tempo: Tempo) -> Bool {
  claim result == fits(notes, tempo, self)

  @range.has_all(notes) and duration_ms(notes, tempo) <= @ms_left
}

// Starts at the first phrase that the singer can sing and that hasn't been requested, and goes on
// for as long as the next phrase is like that too, is in the same verse, and leaves the whole
// comfortable.
pub fn choose(
  part: [Note],
  verse_size: VerseSize,
  tempo: Tempo,
  capacity: Capacity,
  requested: PhraseSet,
) -> Span? {
  claim if result is some(span) { is_cut_at_breaks(part, span) }
  claim if result is some(span) { fits(part[span.from..span.to], tempo, capacity) }

  // No phrase in the passage has been requested before, or comes twice in it.
  claim if result is some(span) { is_new(part, span, requested) }
  claim if result is some(span) { is_all_new(part[span.from..span.to], requested) }

  // Phrases are only joined within a verse.
  claim if result is some(span) {
    is_phrase(part, span) or is_in_verse(span, verse_at(span.from, verse_size), verse_size)
  }

  // It's one phrase, or else lasts a minute at most, which is as many beats as the tempo.
  claim if result is some(span) {
    is_phrase(part, span)
      or part[span.from..span.to].sum(note => Int(note.beats.ticks)) <= tempo * ticks_per_beat
  }

  // A singer is only turned away if there's no phrase for them.
  claim if result is none {
    every phrase: Span {
      if is_phrase(part, phrase) {
        requested.has(music_of(part[phrase.from..phrase.to]))
          or not fits(part[phrase.from..phrase.to], tempo, capacity)
      }
    }
  }

  spans = phrases(part)
  first = try spans.find_where(phrase => {
    capacity.allows(phrase.notes_in(part), tempo) and not requested.has(phrase.music_in(part))
  })

  var passage = spans[first], included = PhraseSet()
  included.add(passage.music_in(part))
  verse_end = verse_at(passage.from, verse_size) * verse_size
  for next in first + 1..spans.size {
    invariant passage.from == spans[first].from and passage.to == spans[next - 1].to
    invariant is_new(part, passage, requested)
    invariant every earlier: Span {
      if is_phrase_of(part, passage, earlier) {
        included.has(music_of(part[earlier.from..earlier.to]))
      }
    }

    phrase = spans[next]
    music = phrase.music_in(part)
    longer = Span { from: passage.from, to: phrase.to }
    if phrase.to > verse_end { break }
    if requested.has(music) or included.has(music) { break }
    if not capacity.allows(longer.notes_in(part), tempo) { break }
    if total_ticks(part[passage.to..phrase.from]) > longest_rest_ticks { break }
    if duration_ms(longer.notes_in(part), tempo) > comfortable_ms { break }

    prove every each: Span {
      if is_phrase_of(part, longer, each) { each == phrase or is_phrase_of(part, passage, each) }
    }

    included.add(music)
    passage = longer
  }

  proof stays_new(part, passage, requested)
  passage
}
