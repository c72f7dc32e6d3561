// How to join takes into a practice track. Each phrase of the part is one clip, cut from a take and
// placed on a silent track, so the rests need no takes.
import json { Json }
import ./music { Note, Range, range_of, Tempo }
import ./passages { duration_ms }
import ./phrases { phrases, Span }
import ./state { Passage }

// Play `duration_ms` of the take, from `take_from_ms`, at `at_ms` in the track. That sings `notes`
// of the part, which are those of the passage from `passage_from` on.
pub data Clip is Json {
  notes: Span,
  at_ms: Int,
  duration_ms: Int,
  reference: Text,
  take_from_ms: Int,
  passage: Text,
  passage_from: Size,
}

// A phrase with no take yet. `passage` is its open request, if it has one. If it hasn't, the range
// and the duration say what kind of singer it's waiting for.
pub data Gap is Json { notes: Span, at_ms: Int, duration_ms: Int, range: Range, passage: Text? }

pub data EditList is Json {
  finished: Bool,
  duration_ms: Int,
  clips: List<Clip>,
  missing: List<Gap>,
}

// `passages` is every passage of the piece, with its id.
pub fn assemble(part: [Note], tempo: Tempo, passages: [(Text, Passage)]) -> EditList {
  sources = locate_phrases(passages)
  var clips = List<Clip>(), missing = List<Gap>()
  for phrase in phrases(part) {
    source = sources.get(phrase.notes_in(part))
    if source is some(found) and clip_of(part, tempo, phrase, passages, found) is some(clip) {
      clips.push(clip)
    } else {
      missing.push(gap_of(part, tempo, phrase, source.map(it => copy passages[it.passage].0)))
    }
  }

  EditList { finished: missing.is_empty(), duration_ms: duration_ms(part, tempo), clips, missing }
}

// Where a phrase is sung: a position in the list of passages, and one in that passage's notes.
data Source { passage: Size, from: Size }

fn locate_phrases(passages: [(Text, Passage)]) -> Map<List<Note>, Source> {
  var sources = Map<List<Note>, Source>()
  for at, (_, passage) in passages {
    for phrase in phrases(passage.notes) {
      sources.put(phrase.notes_in(passage.notes), Source { passage: at, from: phrase.from })
    }
  }

  sources
}

// Returns none if the source's passage has no take yet.
fn clip_of(
  part: [Note],
  tempo: Tempo,
  phrase: Span,
  passages: [(Text, Passage)],
  source: Source,
) -> Clip? {
  (id, passage) = passages[source.passage]
  accepted = try passage.accepted
  at_ms = start_ms(part, phrase.from, tempo)
  Clip {
    notes: phrase,
    at_ms,
    duration_ms: start_ms(part, phrase.to, tempo) - at_ms,
    reference: accepted.reference,
    take_from_ms: accepted.lead_in_ms + start_ms(passage.notes, source.from, tempo),
    passage: id,
    passage_from: source.from,
  }
}

fn gap_of(part: [Note], tempo: Tempo, phrase: Span, passage: Text?) -> Gap {
  at_ms = start_ms(part, phrase.from, tempo)
  range = range_of(phrase.notes_in(part)) else panic("a phrase has a sung note")
  Gap {
    notes: phrase,
    at_ms,
    duration_ms: start_ms(part, phrase.to, tempo) - at_ms,
    range,
    passage,
  }
}

// Each time is rounded from the start of the music, so that rounding never adds up to a drift.
fn start_ms(notes: [Note], at: Size, tempo: Tempo) -> Int { duration_ms(notes[..at], tempo) }
