// How rows that an earlier release saved are read.
part of state

// Version 1 was just the notes, without `carries_on`.
pub Part is store.Row {
  version = 2
  fn upgrade(take old: PartNotes) -> Part { part_from_v1(old) }
}

// Extender marks are kept, so that an old part goes on matching its takes.
fn part_from_v1(notes: PartNotes) -> Part {
  claim is_marked(result.notes)
  claim never panics  // So every saved part can be upgraded.

  Part { notes: marked(notes) }
}

// Version 1's notes had no `carries_on`. One that began part way through a syllable never told its
// singer which, so its first phrase stays unmarked, and is asked for again.
pub Passage is store.Row {
  version = 2
  fn upgrade(take old: PassageV1) -> Passage {
    PassageV1 { piece, voice, singer, notes, duration_ms: ms, requested_at, accepted } = take old
    Passage { piece, voice, singer, notes: marked(notes), duration_ms: ms, requested_at, accepted }
  }
}

data PassageV1 {
  piece: Text,
  voice: Text,
  singer: Text,
  notes: List<Note>,
  duration_ms: Int,
  requested_at: Moment,
  accepted: Take? = none,
}

pub PassageV1 is store.Row
