import ./phrases { add_phrases }
import ./shorthand { notes, range }

// Returns each passage in turn that a singer from C4 to C5 gets, by default at a beat a second.
fn passages(
  written: Str,
  seconds: Int = 600,
  tempo: Tempo = 60,
  verses: Int = 1,
) -> List<List<Note>> {
  part = notes(written)
  var capacity = Capacity { range: range("C4", "C5"), ms_left: seconds * 1_000 }
  var requested = PhraseSet(), found = List<List<Note>>()
  while choose(part, part.size / verses, tempo, capacity, requested) is some(span) {
    passage = span.notes_in(part)
    add_phrases(edit requested, passage)
    capacity.ms_left -= duration_ms(passage, tempo)
    found.push(passage)
  }

  found
}

test "phrases in a row make one passage, without the rests at its ends" {
  expect passages("rest C4 D4 rest E4 rest") == [notes("C4 D4 rest E4")]
}

test "a phrase with one note out of range is left for someone else" {
  expect passages("C4 rest D4 C#5 rest C5 rest B3 E4") == [notes("C4"), notes("C5")]
}

test "a repeat is asked for once, even inside one passage" {
  expect passages("C4 rest D4 rest C4 rest E4 rest D4") == [notes("C4 rest D4"), notes("E4")]
}

test "a second verse isn't a repeat" {
  expect passages("C4:1:one rest C4:1:two") == [notes("C4:1:one rest C4:1:two")]
}

test "a passage stays in its verse, even one that begins or ends with a rest" {
  expect passages("C4' D4' E4' F4", verses: 2) == [notes("C4' D4'"), notes("E4' F4")]
  expect passages("C4 rest D4 rest", verses: 2) == [notes("C4"), notes("D4")]
  expect passages("rest C4' rest D4", verses: 2) == [notes("C4'"), notes("D4")]
}

test "a passage ends before a rest of over four beats" {
  expect passages("C4 rest:4 D4 rest:4 rest:1/2 E4") == [notes("C4 rest:4 D4"), notes("E4")]
}

test "a passage stays within a minute, unless it has no rest to cut at" {
  expect passages("C4:30 rest D4:29 rest E4") == [notes("C4:30 rest D4:29"), notes("E4")]
  expect passages("C4:50 D4:50 rest E4") == [notes("C4:50 D4:50"), notes("E4")]
}

test "a passage goes on through a breath, or ends there under the same rules as at a rest" {
  expect passages("C4:30' D4:30' E4") == [notes("C4:30' D4:30'"), notes("E4")]
  expect passages("C4' A5' D4' rest:5 E4") == [notes("C4'"), notes("D4'"), notes("E4")]
  expect passages("C4:11' D4:4' E4:6' F4", 10) == [notes("D4:4' E4:6'")]
}

test "that minute is at the piece's tempo, and a long rest is in beats at any tempo" {
  expect passages("C4:60 rest:4 D4:56 rest E4", tempo: 120)
    == [notes("C4:60 rest:4 D4:56"), notes("E4")]
  expect passages("C4:10 rest:4 D4:6 rest E4", tempo: 20)
    == [notes("C4:10 rest:4 D4:6"), notes("E4")]
  expect passages("C4 rest:5 D4", tempo: 400) == [notes("C4"), notes("D4")]
}

test "the singer's time includes the rests, and what doesn't fit is passed over" {
  expect passages("C4:11 rest D4:4 rest:2 E4:4 rest F4", 10) == [notes("D4:4 rest:2 E4:4")]
  expect passages("C4", 0) == []
}
