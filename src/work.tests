// A choir does generated things in a generated order, and the rules are checked after each.
import ./edit_list { assemble }
import ./shorthand { notes, range }
import ./state { Piece }

// There are few of each, so that phrases repeat and steps collide. Most differ from the first in
// only a pitch, a length or a word.
const vocabulary: List<Text> = [
  "C4:20:a rest",
  "C4:20:b rest",
  "C4:21:a rest",
  "G3:20:a rest",
  "C4:20:a G5 rest:1/3",
  "C4:20:a",
  "rest:5",
]

type Few = Int where 0 <= it < 3
type Snippet = Int where 0 <= it < 7

type Step =
  | enter(voice: Few, snippets: [Snippet; 6])
  | offer(singer: Few, lowest: Few, highest: Few, minutes: Few)
  | ask(singer: Few)
  | accept(which: Few)
  | withdraw(which: Few)

fn ask(edit state: State, singer: Str, id: Str) -> Bool {
  capacity = state.capacity(singer) else return false
  passage = next_passage(state, singer, capacity, Preference {}, Moment.epoch()) else return false
  state.passages.insert(id, passage)
  true
}

fn take_step(edit state: State, step: Step, id: Str) {
  ids = state.passages.all().keys()
  match step {
    :enter(voice, snippets) => {
      written = snippets.map(snippet => copy vocabulary[snippet]).join(" ")
      state.parts.put(("hymn", "{voice}"), notes("{written} C4"))
      _ = withdraw_outdated(edit state, "hymn")
    }
    :offer(singer, lowest, highest, minutes) => {
      ends = range(["G3", "Ab3", "C4"][lowest], ["C4", "F#5", "G5"][highest])
      _ = change_offer(edit state, "{singer}", ends, minutes)
    }
    :ask(singer) => _ = ask(edit state, "{singer}", id)
    :accept(which) => if ids.get(which) is some(chosen) {
      _ = accept(edit state, chosen, Take { reference: id, lead_in_ms: 700 })
    }
    :withdraw(which) => if ids.get(which) is some(chosen) { state.passages.remove(chosen) }
  }
}

// At a beat a second, without the rounding that the code does.
fn exact_ms(music: [Note]) -> F64 {
  F64(music.sum(note => Int(note.beats.ticks))) * 1_000.0 / 20_160.0
}

fn check_passages(state: State) {
  var asked = List<List<Note>>()
  for passage in state.passages.all().values() {
    for run in passage.notes.split_where(note => note.pitch is :rest) {
      expect run.is_empty() or not asked.has(copy run)
      asked.push(copy run)
    }
  }

  for (member, singer) in state.singers.all().to_list() {
    open = state.passages.all().values().filter(it => it.singer == member and it.accepted is none)
    var total_ms = F64(singer.sung_ms)
    for passage in open {
      total_ms += exact_ms(passage.notes)
      for note in passage.notes {
        :sung(pitch) = note.pitch else continue
        expect singer.range.lowest.height() <= pitch.height() <= singer.range.highest.height()
      }
    }

    expect open.is_empty() or total_ms <= F64(singer.minutes) * 60_000.0
  }
}

// The notes that begin in a stretch of time, with when each begins. The music starts at `start_ms`.
// An edit list's times are rounded up to a millisecond, so a note may begin just before `from_ms`.
fn sounding(music: [Note], start_ms: F64, from_ms: F64, to_ms: F64) -> List<(F64, Note)> {
  var heard = List<(F64, Note)>()
  for at, note in music {
    onset = start_ms + exact_ms(music[..at])
    if note.pitch is not :rest and from_ms - 1.0 < onset < to_ms { heard.push((onset, note)) }
  }

  heard
}

// Follows the edit list as a sound editor would, by its references and times alone.
fn check_track(state: State, part: [Note]) {
  list = assemble(part, 60, state.passages.all().to_list())
  var track = List<(F64, Note)>()
  for clip in list.clips {
    recorded =
      state.passages.all().values().filter(it => it.accepted?.reference == some(clip.reference))
    (from_ms, to_ms) = (F64(clip.take_from_ms), F64(clip.take_from_ms + clip.duration_ms))
    for (onset, note) in sounding(recorded[0].notes, 700.0, from_ms, to_ms) {
      track.push((onset - from_ms + F64(clip.at_ms), note))
    }
  }

  score = sounding(part, 0.0, 0.0, F64.infinity())
  expect list.finished and track.size == score.size
  for at, (onset, note) in score {
    expect track[at].1 == note and (track[at].0 - onset).abs() < 1.0
  }
}

test "the rules hold at every step, and the tracks can always be finished" (steps: List<Step>) {
  var state = State {}
  state.pieces.put("hymn", Piece { title: "Hymn", tempo: 60 })
  take_step(edit state, :enter(0, [0, 1, 0, 4, 6, 3]), "")
  for singer in 0..2 { take_step(edit state, :offer(singer, 0, 2, 2), "") }

  for at, step in steps {
    take_step(edit state, step, "step {at.zero_pad(5)}")
    check_passages(state)
  }

  _ = change_offer(edit state, "anyone", range("C0", "B8"), 10_000)
  var count = 0
  while ask(edit state, "anyone", "last {count}") { count += 1 }
  check_passages(state)

  for id in state.passages.all().keys() {
    _ = accept(edit state, id, Take { reference: "{id}.wav", lead_in_ms: 700 })
  }

  for part in state.parts.all().values() { check_track(state, part) }
}
