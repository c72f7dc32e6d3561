// The stored data, and the rules that every change to it has to pass.
import server/saved_state { Tx }
import server/store
import ./music { Tempo }

// The director's role in server/members. Singers have role 0.
pub const director_role = 1

pub type Title = Text where 1 <= it.size <= 200

pub data Piece { title: Title, tempo: Tempo }

pub type State { pub pieces: store.Table<Text, Piece> = store.Table() }
pub State is store.Tables

pub const database = saved_state.Database<State>.new()

pub State is saved_state.Stored {
  keeps_members = true

  fn rules(before: State, after: State, edit tx: Tx) {
    // A new table won't compile until it's listed here.
    State { pieces } = after

    is_director = tx.role >= director_role
    tx.guard_rule(
      "only the director enters music",
      is_director or pieces.all_changes(before.pieces, (_, _, _) => false),
    )
  }
}
