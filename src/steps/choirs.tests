// A choir does generated things in a generated order, and the rules are checked after each.
import server/saved_state { Tx }
import ../edit_list { EditList }
import ../music { Note, Tempo }
import ../shorthand { director_tx, notes, part_of, range, typed_notes }
import ../state { Part, Passage, Piece, State, Take }
import ../verses { shortened, Verses }
import ./moves { move }
import ./offers { change_offer, remove_singer }
import ./score { delete_part, delete_piece, enter }
import ./takes { accept }
import ./work { find, Preference }

// There are few of each, so that phrases repeat and steps collide. Most differ from the first in
// only a pitch, a length, a word or how they end. E4 carries on whichever word came before it, and
// "#" is a different word in each verse.
const vocabulary: List<Text> = [
  "C4:20:a rest",
  "C4:20:b rest",
  "C4:21:a rest",
  "G3:20:a rest",
  "C4:20:a G5 rest:1/3",
  "C4:20:a",
  "rest:5",
  "E4:20 rest",
  "C4:20:a'",
  "C4:20:a' rest",
  "E4:20'",
  "C4:20:#'",
  "C4:20:#",
]

const verse_words: List<Text> = ["a", "b", ""]
const endings: List<Text> = ["C4", "C4'", "C4 rest"]

type Few = Int where 0 <= it < 3
type Snippet = Int where 0 <= it < 13

type Step =
  | add_piece(piece: Few, tempo: Tempo)
  | delete_piece(piece: Few)
  | enter(piece: Few, voice: Few, snippets: [Snippet; 6], ending: Few, more_verses: Few)
  | delete_part(piece: Few, voice: Few)
  | offer(singer: Few, lowest: Few, highest: Few, minutes: Few)
  | leave(singer: Few)
  | ask(singer: Few, piece: Few?)
  | accept(which: Few)
  | withdraw(which: Few)
  | move(which: Few, singer: Few)

// What a singer really sang. It outlasts its passage and its piece, as a file would.
data Recording { notes: List<Note>, tempo: Int }

// A listener hears a syllable on every note, and a note with no words carries on the last one.
// A singer only knows what came before their passage if its first note tells them.
fn Recording.of(written: [Note], tempo: Int) -> Recording {
  var heard = List<Note>(), syllable: Text = written[0].carries_on else ""
  for note in written {
    if not note.words.is_empty() { syllable = note.words }
    words = if note.is_sung() and note.words.is_empty() { "-{syllable}" } else { copy note.words }
    heard.push(Note { pitch: note.pitch, beats: note.beats, words })
  }

  Recording { notes: heard, tempo }
}

const lead_in_ms = 700

// The saved state, and what the tests know without it.
type Choir {
  state: State = State {},
  recordings: Map<Text, Recording> = Map(),             // by reference
  sung_ms: Map<Text, Int> = Map(),                      // by singer
  scores: Map<(Text, Text), List<List<Note>>> = Map(),  // each part's verses, without breaths
  last_id: Int = 0,
}

// ## Steps

fn Choir.new_id(edit self) -> Text {
  @last_id += 1
  @last_id.zero_pad(5)
}

fn Choir.tempo_of(self, passage: Passage) -> Int {
  (@state.pieces.get(passage.piece) else panic("a passage has outlived its piece")).tempo
}

fn Choir.ask(edit self, singer: Str, preference: Preference) -> Bool {
  passage = find(@state, singer, preference, Moment.epoch()) catch _ { return false }
  if @scores.get((passage.piece, passage.voice)) is some(score) {
    (verse, asked) = (score[passage.verse - 1], passage.notes.map(note => note.as_printed()))
    expect List
      .filled_by(verse.size, from => verse[from..].first_items(asked.size) == asked)
      .has(true)
  }

  id = @new_id()
  @state.passages.insert(id, passage)
  true
}

fn Note.as_printed(self) -> Note { Note { pitch: @pitch, beats: @beats, words: @words } }

fn Choir.enter(edit self, piece: Str, voice: Str, written: Str, verses: Verses) {
  words = verse_words[..verses]
  _ = enter(edit @state, piece, voice, typed_notes(written.replace("#", words.join("|"))), verses)
  part = @state.parts.get((piece, voice)) else panic("the part wasn't saved")
  expect Part.from_typed(shortened(part.notes, verses), verses) == part
  @scores[(piece, voice)] = words.map(word => notes(written.replace("#", word).replace("'", "")))
}

fn Choir.record(edit self, id: Str) {
  passage = @state.passages.get(id) else panic("no such passage")
  (reference, tempo) = ("{@new_id()}.wav", @tempo_of(passage))
  @recordings[reference] = Recording.of(passage.notes, tempo)
  if passage.accepted is none {
    @sung_ms.get_or_insert(passage.singer, 0) += whole_ms(passage.notes, tempo)
  }

  _ = accept(edit @state, id, Take { reference, lead_in_ms })
}

fn Choir.edit_lists(self) -> List<EditList?> {
  @state.parts.all().keys().map(((piece, voice)) => edit_list.of_part(@state, piece, voice))
}

// Whether or not it's refused, a move leaves all but that passage's singer as it was.
fn Choir.move(edit self, id: Str, singer: Str) {
  (before, lists) = (@state.passages.all().to_list(), @edit_lists())
  is_moved = (move(edit @state, id, copy singer).singer == singer) catch _ { false }
  expect @edit_lists() == lists
  expect @state.passages.all().to_list() == before.map(((key, was)) => {
    (copy key, if is_moved and key == id { Passage { ..was, singer } } else { copy was })
  })
}

fn Step.tx(self) -> Tx {
  match self {
    :offer(singer, _, _, _) | :leave(singer) | :ask(singer, _) =>
      saved_state.fake_tx("{singer}", Moment.epoch())
    else => director_tx()
  }
}

// Makes the change that the step's route would, by the same function in steps/ if it calls one, and
// expects the saved-data rules to allow it.
fn Choir.take_step(edit self, step: Step) {
  before = copy @state
  ids = @state.passages.all().keys()
  var tx = step.tx()
  match step {
    :add_piece(piece, tempo) => if not @state.pieces.has("{piece}") {
      @state.pieces.insert("{piece}", Piece { title: "Hymn", tempo })
    }
    :delete_piece(piece) => delete_piece(edit @state, "{piece}")
    :enter(piece, voice, snippets, ending, more_verses) => if @state.pieces.has("{piece}") {
      written = snippets.map(snippet => copy vocabulary[snippet]).join(" ")
      @enter("{piece}", "{voice}", "{written} {endings[ending]}", 1 + more_verses)
    }
    :delete_part(piece, voice) => if @state.parts.has(("{piece}", "{voice}")) {
      _ = delete_part(edit @state, "{piece}", "{voice}")
    }
    :offer(singer, lowest, highest, minutes) => {
      ends = range(["G3", "Ab3", "C4"][lowest], ["C4", "F#5", "G5"][highest])
      _ = change_offer(edit @state, "{singer}", ends, minutes)
    }
    :leave(singer) => {
      remove_singer(edit @state, edit tx, "{singer}")
      @sung_ms["{singer}"] = 0  // Whoever offers under this number next is a new member.
    }
    :ask(singer, piece) => _ = @ask("{singer}", Preference { piece: piece.map(it => "{it}") })
    :accept(which) => if ids.get(which) is some(id) { @record(id) }
    :withdraw(which) => if ids.get(which) is some(id) { @state.passages.remove(id) }
    :move(which, singer) => if ids.get(which) is some(id) { @move(id, "{singer}") }
  }

  saved_state.run_rules(before, @state, edit tx)
  expect tx.broken_rule.map(rule => "{rule.text()}") == none
}

// ## Checks

fn ticks(music: [Note]) -> Int { music.sum(note => Int(note.beats.ticks)) }
fn exact_ms(music: [Note], tempo: Int) -> F64 { F64(ticks(music) * 60_000) / F64(20_160 * tempo) }
fn whole_ms(music: [Note], tempo: Int) -> Int { (ticks(music) * 60_000).ceil_div(20_160 * tempo) }

fn breaths_as_rests(music: [Note]) -> List<Note> {
  music.flat_map(note => {
    if note.breath { [Note { ..note, breath: false }] + notes("rest") } else { [note] }
  })
}

fn Choir.check_passages(self) {
  var asked = List<(Text, List<Note>)>()
  for passage in @state.passages.all().values() {
    expect passage.duration_ms == whole_ms(passage.notes, @tempo_of(passage))
    expect passage.accepted is not none or @state.offers.has(passage.singer)
    for run in breaths_as_rests(passage.notes).split_where(note => note.pitch is :rest) {
      expect run.is_empty() or not asked.has((passage.piece, copy run))
      asked.push((passage.piece, copy run))
    }
  }
}

fn Choir.check_singers(self) {
  for (member, offer) in @state.offers.all().to_list() {
    expect offer.sung_ms == (@sung_ms.get(member) else 0)
    open = @state.passages.all().values().filter(it => it.singer == member and it.accepted is none)
    var total_ms = F64(offer.sung_ms)
    for passage in open {
      total_ms += exact_ms(passage.notes, @tempo_of(passage))
      for note in passage.notes {
        :sung(pitch) = note.pitch else continue
        expect offer.range.lowest.height() <= pitch.height() <= offer.range.highest.height()
      }
    }

    expect open.is_empty() or total_ms <= F64(offer.minutes) * 60_000.0
  }
}

// The notes that begin in a stretch of time, with how far into it each begins and ends. An edit
// list's times are rounded up to a millisecond, so a note may begin just before `from_ms`. Both
// ends are rounded, so the note after a breath may begin in the last 2 ms, and isn't counted. No
// note is that short.
fn Recording.sounding(self, from_ms: Int, duration: Int) -> List<(F64, F64, Note)> {
  var heard = List<(F64, F64, Note)>()
  for at, note in @notes {
    onset = exact_ms(@notes[..at], @tempo) - F64(from_ms)
    if note.pitch is not :rest and -1.0 < onset < F64(duration - 2) {
      heard.push((onset, min(onset + exact_ms([note], @tempo), F64(duration)), note))
    }
  }

  heard
}

// Follows the edit list as a sound editor would, by its references and times alone. Where a phrase
// is missing, somebody sings along from the score.
fn Choir.check_track(self, list: EditList, score: Recording) {
  cuts = list.clips.map(clip => {
    recording = @recordings.get(clip.reference) else panic("no such recording")
    (clip.at_ms, recording.sounding(clip.take_from_ms - lead_in_ms, clip.duration_ms))
  })

  gaps = list.missing.map(gap => (gap.at_ms, score.sounding(gap.at_ms, gap.duration_ms)))
  var track = List<(F64, F64, Note)>()
  for (at_ms, heard) in (cuts + gaps).sorted_by(it => it.0) {
    for (onset, end, note) in heard { track.push((F64(at_ms) + onset, F64(at_ms) + end, note)) }
  }

  expect list.duration_ms == whole_ms(score.notes, score.tempo)
  expect list.finished == gaps.is_empty() and cuts.map(it => it.0).is_sorted()
  wanted = score.sounding(0, list.duration_ms)
  expect track.size == wanted.size
  for at, (onset, end, note) in wanted {
    expect track[at].2 == note and (track[at].0 - onset).abs() < 1.0
    expect (track[at].1 - end).abs() < 1.0
  }
}

// Returns whether every track is finished.
fn Choir.check_tracks(self) -> Bool {
  var are_finished = true
  for (piece, voice) in @state.parts.all().keys() {
    tempo = (@state.pieces.get(piece) else panic("a part has outlived its piece")).tempo
    list = edit_list.of_part(@state, piece, voice) else panic("a part has no edit list")
    verses = @scores.get((piece, voice)) else panic("a part has no score")
    @check_track(list, Recording.of(verses.join([]), tempo))
    verse_of = List.filled_by(verses.size, at => verses[at].map(_ => at + 1)).join([])
    places =
      list.clips.map(it => (it.notes, it.verse)) + list.missing.map(it => (it.notes, it.verse))
    for (span, verse) in places { expect verse_of[span.from..span.to].all(it => it == verse) }
    are_finished = are_finished and list.finished
  }

  are_finished
}

test "the rules hold at every step, and the tracks can always be finished" (steps: List<Step>) {
  // Two pieces begin with the same notes, at different tempos.
  var choir = Choir {}
  for piece, tempo in [45, 132] {
    choir.take_step(:add_piece(piece, tempo))
    choir.take_step(:enter(piece, 0, [0, 1, 0, 4, 6, 3], 0, 0))
    choir.take_step(:enter(piece, 1, [11, 10, 8, 12, 7, 10], 0, 2))
  }

  for singer in 0..2 { choir.take_step(:offer(singer, 0, 2, 2)) }

  for step in steps {
    choir.take_step(step)
    choir.check_passages()
    choir.check_singers()
    _ = choir.check_tracks()
  }

  _ = change_offer(edit choir.state, "anyone", range("C0", "B8"), 10_000)
  while choir.ask("anyone", Preference {}) {}
  choir.check_passages()
  choir.check_singers()

  for id in choir.state.passages.all().keys() { choir.record(id) }
  expect choir.check_tracks()
}

// ## The order of work

// Each character, and its place in the alphabet. "_" comes between the capitals and the small
// letters in ASCII, and only A to Z have another case.
table Character   | written: Str | place: Int {
  space           | " "          | 0
  underscore      | "_"          | 1
  capital_a       | "A"          | 2
  small_a         | "a"          | 2
  capital_z       | "Z"          | 3
  small_z         | "z"          | 3
  capital_e_acute | "É"          | 4
  small_e_acute   | "é"          | 5
}

type Name = List<Character> where 1 <= it.size <= 3

fn spelled(name: Name) -> Text { name.map(it => copy it.written).join("") }

test "work comes by piece, and then by voice as if in lower case" (names: [Name; 8]) {
  var choir = Choir {}, expected = List<(Text, Text)>()
  for piece in 0..2 {
    choir.take_step(:add_piece(piece, 60))
    voices = Set.of(names[piece * 2..]).keys()
    for at, name in voices {
      choir.state.parts.put(("{piece}", spelled(name)), part_of("C4:1:{at}"))
    }

    for name in voices.sorted_by(it => (it.map(letter => letter.place), spelled(it))) {
      expected.push(("{piece}", spelled(name)))
    }
  }

  choir.take_step(:offer(0, 0, 2, 2))
  while choir.ask("0", Preference {}) {}
  expect choir.state.passages.all().values().map(it => (copy it.piece, copy it.voice)) == expected
}
