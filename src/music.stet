// Pitches, lengths, ranges and tempos, and how the director writes them.
import json { Json }

// ## Pitches

pub table Letter | written: Str | semitones: u8 {
  c              | "C"          | 0
  d              | "D"          | 2
  e              | "E"          | 4
  f              | "F"          | 5
  g              | "G"          | 7
  a              | "A"          | 9
  b              | "B"          | 11
}

pub table Accidental | written: Str | semitones: i8 {
  double_flat        | "bb"         | -2
  flat               | "b"          | -1
  natural            | ""           | 0
  sharp              | "#"          | 1
  double_sharp       | "##"         | 2
}

pub type Octave = Int where 0 <= it <= 8

// A pitch as it sounds, in scientific notation, where C4 is middle C. It keeps its spelling, so
// that a singer sees the Bb that's in their score and not an A#.
pub data Pitch { letter: Letter, accidental: Accidental, octave: Octave }

pub Pitch is Shown {
  fn text(self) -> Text { "{@letter.written}{@accidental.written}{@octave}" }
}

pub Pitch is FromText {
  misfit = "must be a pitch such as C4, F#3 or Bb2"

  fn read(text: Str) -> Pitch? {
    letter = try Letter.all.first_where(each => text.starts_with(each.written))
    digit = try text.bytes.last()
    octave = try Octave.of(Int(try digit.to_digit(10)))
    sign = try text.slice(1, text.size - 1)
    accidental = try Accidental.all.first_where(each => each.written == sign)
    Pitch { letter, accidental, octave }
  }
}

// How high it is, in semitones. This is its MIDI number, so middle C is 60.
pub fn Pitch.height(self) -> Int {
  12 * (@octave + 1) + Int(@letter.semitones) + Int(@accidental.semitones)
}

// Both ends are inside the range.
pub data Range is Json { lowest: Pitch, highest: Pitch }
  where lowest.height() <= highest.height(), "can't have its lowest note above its highest"

pub fn Range.has(self, pitch: Pitch) -> Bool {
  @lowest.height() <= pitch.height() <= @highest.height()
}

// ## Lengths and time

// Lengths are whole numbers of ticks, so they add up and compare exactly. A beat divides evenly
// by 64, 9, 5 and 7, which covers dotted notes and tuplets.
pub const ticks_per_beat = 20_160

pub type Ticks = Int where ticks_per_beat / 64 <= it <= 1_000 * ticks_per_beat

pub data Beats { ticks: Ticks }

pub Beats is Shown {
  fn text(self) -> Text {
    common = @ticks.gcd(ticks_per_beat)
    (top, bottom) = (@ticks / common, ticks_per_beat / common)
    if bottom == 1 { "{top}" } else { "{top}/{bottom}" }
  }
}

pub Beats is FromText {
  is_number = true
  misfit = `must be an exact length from 1/64 to 1000, such as 2, 1.5 or "1/3"`

  fn read(text: Str) -> Beats? {
    (top, bottom) = try read_fraction(text)
    if bottom == 0 or top * ticks_per_beat % bottom != 0 { return none }
    Beats { ticks: try Ticks.of(top * ticks_per_beat / bottom) }
  }
}

// Reads "2", "3/2" or "1.5" as a numerator and a denominator.
fn read_fraction(text: Str) -> (Int, Int)? {
  // To a musician, "2." may be a dotted note of three beats.
  if text.ends_with(".") { return none }

  if text.cut('/') is (top, some(bottom)) {
    return (Int(try read_digits(top)), Int(try read_digits(bottom)))
  }

  (whole, places) = text.cut('.')
  digits = places else ""
  if digits.size > 9 { return none }
  (Int(try read_digits("{whole}{digits}")), 10.pow(digits.size))
}

fn read_digits(text: Str) -> u32? { u32.of(try text.to_u64()) }

// Beats a minute.
pub type Tempo = Int where 20 <= it <= 400

pub const ms_per_minute = 60_000

// How long some ticks last, rounded up to a whole millisecond.
pub fn milliseconds(ticks: Int, tempo: Tempo) -> Int {
  claim (result - 1) * tempo * ticks_per_beat < ticks * 60_000 <= result * tempo * ticks_per_beat

  (ticks * ms_per_minute).ceil_div(tempo * ticks_per_beat)
}

// ## Notes and rests

pub type Sound = rest | sung(Pitch)

pub Sound is Shown {
  fn text(self) -> Text {
    match self {
      :rest => "rest"
      :sung(pitch) => "{pitch}"
    }
  }
}

pub Sound is FromText {
  misfit = `must be "rest", or a pitch such as C4, F#3 or Bb2`

  fn read(text: Str) -> Sound? {
    if text == "rest" { :rest } else { :sung(try Pitch.read(text)) }
  }
}

// What's sung on one note. It's empty where the last syllable carries on.
pub type Words = Text where it.size <= 100

// Scores print underscores, hyphens, en dashes or em dashes under a held syllable. By themselves,
// or with spaces, they're no words.
pub fn is_wordless(typed: Str) -> Bool { typed.chars.all(c => c is '_' | '-' | '–' | '—' | ' ') }

pub spec fn has_no_extenders(notes: [Note]) -> Bool {
  every note in notes { note.words.is_empty() or not is_wordless(note.words) }
}

// A note or a rest. On the first note of a phrase, `carries_on` is any syllable that goes on from
// the phrase before (syllables.stet). A `breath` ends the phrase after this note, and takes no
// time. `==` compares that too, so compare phrases by `Span.music_in`.
pub data Note {
  pitch: Sound,
  beats: Beats,
  words: Words = "",
  carries_on: Words? = none,
  breath: Bool = false,
}
  where pitch is :sung(_) or words.is_empty(), "can't be a rest with words",
    pitch is :sung(_) or not breath, "can't be a rest with a breath"

pub Note is Json

pub fn Note.is_sung(self) -> Bool { @pitch is :sung(_) }

// Whether a sung note after this one begins a new phrase.
pub fn Note.is_break(self) -> Bool { @pitch is :rest or @breath }

pub type TypedWords = Text where it.size <= 100 or is_wordless(it), "must have at most 100 bytes"

// A note's words: one text for every verse, as in a refrain, or one for each.
pub type Lyrics = same(TypedWords) | by_verse(List<TypedWords>)
pub Lyrics is Json { tag = :untagged }

fn Lyrics.are_wordless(self) -> Bool {
  match self {
    :same(text) => is_wordless(text)
    :by_verse(texts) => texts.all(text => is_wordless(text))
  }
}

// A note or a rest as the director types it, which may be with extender marks. She may send back a
// `carries_on` that she was shown, and it's ignored.
pub data TypedNote {
  pitch: Sound,
  beats: Beats,
  words: Lyrics = :same(""),
  carries_on: Words? = none,
  breath: Bool = false,
}
  where pitch is :sung(_) or words.are_wordless(), "can't be a rest with words",
    pitch is :sung(_) or not breath, "can't be a rest with a breath"

pub TypedNote is Json

// The note as it's sung after this many earlier verses.
pub fn TypedNote.to_note(self, earlier: Size) -> Note {
  require @words is not :by_verse(listed) or earlier < listed.size

  typed = match @words {
    :same(text) => text
    :by_verse(texts) => texts[earlier]
  }

  words = if is_wordless(typed) { "" } else { typed }
  Note { pitch: @pitch, beats: @beats, words, breath: @breath }
}

// A note in a reply. It always has `words`, and only has `breath` where that's true.
pub data NoteView {
  pitch: Sound,
  beats: Beats,
  words: Lyrics,
  carries_on: Words?,
  breath: Bool = false,
}

pub NoteView is Json { omits_defaults = true }

pub fn Note.view(self) -> NoteView {
  words = Lyrics.same(@words)
  NoteView { pitch: @pitch, beats: @beats, words, carries_on: @carries_on, breath: @breath }
}

pub fn TypedNote.view(self) -> NoteView {
  NoteView { pitch: @pitch, beats: @beats, words: @words, carries_on: none, breath: @breath }
}

pub fn total_ticks(notes: [Note]) -> Int { notes.sum(note => Int(note.beats.ticks)) }

// `ms` is how long these notes and rests last, rounded up.
pub spec fn lasts(notes: [Note], tempo: Tempo, ms: Int) -> Bool {
  exact = notes.sum(note => Int(note.beats.ticks)) * 60_000
  (ms - 1) * tempo * ticks_per_beat < exact <= ms * tempo * ticks_per_beat
}

pub fn duration_ms(notes: [Note], tempo: Tempo) -> Int {
  claim lasts(notes, tempo, result)

  milliseconds(total_ticks(notes), tempo)
}

pub spec fn is_within(notes: [Note], range: Range) -> Bool {
  opaque
  every note in notes {
    if note.pitch is :sung(pitch) {
      range.lowest.height() <= pitch.height() <= range.highest.height()
    }
  }
}

pub fn Range.has_all(self, notes: [Note]) -> Bool {
  claim result == is_within(notes, self)

  notes.all(note => note.pitch is not :sung(pitch) or @has(pitch))
}

// The range has all these notes, and both of its ends are among them.
pub spec fn is_range_of(notes: [Note], range: Range) -> Bool {
  is_within(notes, range)
    and (any note in notes { note.pitch == :sung(range.lowest) })
    and any note in notes { note.pitch == :sung(range.highest) }
}

// The narrowest range that has all these notes, or none if they're all rests.
pub fn range_of(notes: [Note]) -> Range? {
  claim if result is some(range) { is_range_of(notes, range) }

  pitches = notes.filter_map(note => if note.pitch is :sung(pitch) { some(pitch) } else { none })
  lowest = try pitches.min_by(pitch => pitch.height())
  highest = try pitches.max_by(pitch => pitch.height())
  Range { lowest, highest }
}
