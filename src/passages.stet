// Choosing the passage that a singer is asked for: one or more phrases in a row, with the rests
// between them.
import ./music { milliseconds, ms_per_minute, Note, Range, Tempo, ticks_per_beat, total_ticks }
import ./phrases { phrases, PhraseSet, Span }

// A passage isn't made longer than this, though one phrase may be.
const comfortable_ms = ms_per_minute

// A passage ends before a longer rest, so that nobody has to count bars in silence.
const longest_rest_ticks = 4 * ticks_per_beat

// What a singer can take on.
pub data Capacity { range: Range, ms_left: Int }

pub fn duration_ms(notes: [Note], tempo: Tempo) -> Int { milliseconds(total_ticks(notes), tempo) }

pub fn Capacity.allows(self, notes: [Note], tempo: Tempo) -> Bool {
  @range.has_all(notes) and duration_ms(notes, tempo) <= @ms_left
}

// Starts at the first phrase that the singer can sing and that hasn't been requested, and goes on
// for as long as the next phrase is like that too and the whole stays comfortable.
pub fn choose(part: [Note], tempo: Tempo, capacity: Capacity, requested: PhraseSet) -> Span? {
  spans = phrases(part)
  first = try spans.find_where(phrase => {
    notes = phrase.notes_in(part)
    capacity.allows(notes, tempo) and not requested.has(notes)
  })

  var passage = spans[first], included = PhraseSet()
  included.add(passage.notes_in(part))
  for phrase in spans[first + 1..] {
    notes = phrase.notes_in(part)
    longer = Span { from: passage.from, to: phrase.to }
    if requested.has(notes) or included.has(notes) { break }
    if not capacity.allows(longer.notes_in(part), tempo) { break }
    if total_ticks(part[passage.to..phrase.from]) > longest_rest_ticks { break }
    if duration_ms(longer.notes_in(part), tempo) > comfortable_ms { break }

    included.add(notes)
    passage = longer
  }

  passage
}
