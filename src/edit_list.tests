import ./shorthand { notes, passage_for, range, with_take }

fn open(id: Str, written: Str) -> (Text, Passage) { (copy id, passage_for("ann", written)) }

fn sung(id: Str, written: Str, lead_in_ms: Int = 0) -> (Text, Passage) {
  (copy id, with_take(passage_for("ann", written), "{id}.wav", lead_in_ms))
}

fn one_verse(part: [Note], tempo: Tempo, passages: [(Text, Passage)]) -> EditList {
  assemble(part, part.size, tempo, passages)
}

fn Clip.summary(self) -> Text { "{@at_ms}: {@reference} {@take_from_ms}+{@duration_ms}" }

test "a repeat is cut from the middle of the take that has it" {
  part = notes("rest:2 C4 rest D4:2 rest:8 E4 rest:1/2 D4:2 rest")
  list = one_verse(part, 60, [sung("a", "C4 rest D4:2", 300), sung("b", "E4")])
  expect list.finished and list.duration_ms == 18_500
  expect list.clips.map(clip => clip.summary()) == [
    "2000: a.wav 300+1000",
    "4000: a.wav 2300+2000",
    "14000: b.wav 0+1000",
    "15500: a.wav 2300+2000",
  ]
}

test "a take isn't used for other pitches, rhythms or words, or for a piece of its phrase" {
  part = notes(each("C4:1:A E4:2:men", "C4:2:A D4:1:men", "C4:1:Ho D4:2:ly", "C4:1:A"))
  list = one_verse(part, 60, [sung("a", "C4:1:A D4:2:men")])
  expect not list.finished and list.clips.is_empty()
}

test "an unfinished list says what's been requested, and what range the rest needs" {
  list = one_verse(notes("C4 rest D4 rest G4 Bb3 F5"), 60, [sung("a", "C4"), open("b", "D4")])
  expect not list.finished and list.clips.size == 1
  expect list.missing.map(gap => gap.passage else "nobody") == ["b", "nobody"]
  expect list.missing[1].range == range("Bb3", "F5") and list.missing[1].duration_ms == 3_000
}

test "rounding doesn't drift over a long part" {
  list = one_verse(notes("C4:1/3 rest:1/3 ".repeat(2_500)), 70, [sung("a", "C4:1/3")])
  expect list.clips[2_499].at_ms == 1_428_000  // 1,666 beats at 70 a minute
}
