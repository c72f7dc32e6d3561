// The stored data, and the rules that every change to it has to pass.
import server/saved_state { Tx }
import server/store
import ./music { Note, Range, Tempo }

// The director's role in server/members. Singers have role 0.
pub const director_role = 1

pub type Title = Text where 1 <= it.size <= 200

pub data Piece { title: Title, tempo: Tempo }

pub type Voice = Text where 1 <= it.size <= 40

pub type PartNotes = List<Note>
  where it.size <= 5_000, "can't have more than 5,000 notes and rests",
    it.any(note => note.is_sung()), "must have a sung note"

pub type Minutes = Int where 0 <= it <= 10_000

pub data Singer { range: Range, minutes: Minutes }

pub type State {
  pub pieces: store.Table<Text, Piece> = store.Table(),
  pub parts: store.Table<(Text, Text), PartNotes> = store.Table(),  // by piece and voice
  pub singers: store.Table<Text, Singer> = store.Table(),           // by member
}

pub State is store.Tables

pub const database = saved_state.Database<State>.new()

pub State is saved_state.Stored {
  keeps_members = true

  fn rules(before: State, after: State, edit tx: Tx) {
    // A new table won't compile until it's listed here.
    State { pieces, parts, singers } = after

    has_same_music = pieces.all_changes(before.pieces, (_, _, _) => false)
      and parts.all_changes(before.parts, (_, _, _) => false)
    tx.guard_rule("only the director enters music", tx.role >= director_role or has_same_music)

    is_own_offer = singers.all_changes(before.singers, (id, _, _) => id == tx.user_id)
    tx.guard_rule("only a singer changes their offer", is_own_offer)

    if not has_same_music { check_quotas(before, after, edit tx) }
  }
}

// These bound the search for a singer's next passage, which may have to read all of the music.
fn check_quotas(before: State, after: State, edit tx: Tx) {
  tx.guard_rule(
    "there are at most 1,000 pieces",
    after.pieces.size() <= 1_000,
    message: "There can't be more than 1,000 pieces.",
  )
  tx.guard_rule(
    "a piece has at most 16 parts",
    after.parts.all_changes(
      before.parts,
      ((piece, _), _, _) => after.parts.count_under(piece) <= 16,
    ),
    message: "A piece can't have more than 16 parts.",
  )

  var note_count = 0
  for row in after.parts.all() { note_count += row.value().size }
  tx.guard_rule(
    "there are at most 500,000 notes",
    note_count <= 500_000,
    message: "There can't be more than 500,000 notes and rests in all. Delete an old piece first.",
  )
}
