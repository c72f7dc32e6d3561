// Saves sung pieces straight into DATA, for fullest.py, since hundreds of thousands of passages
// would take hours to ask for. Every phrase is one note with the longest words, and no two are
// alike.
//
// fullest.py runs a copy of this. Under its own name it would be one of the project's programs, whose
// saved types have to be accepted, and the server wouldn't open data with that other history.
import server/rules
import server/saved_state { Tx }
import server/store
import /src/music { Beats, duration_ms, Note, Pitch }
import /src/state { Part, Passage, Piece, Take }

// The tables of `State` that have music, without the rules about who may change them.
type Seeded {
  pieces: store.Table<Text, Piece> = store.Table(),
  parts: store.Table<(Text, Text), Part> = store.Table(),
  passages: store.Table<Text, Passage> = store.Table(),
}

Seeded is store.Tables

Seeded is saved_state.Stored {
  fn rules(_before: Seeded, _after: Seeded, edit _tx: Tx) {}
}

const database = saved_state.Database<Seeded>.new()

// A piece has this many parts, and the takes of this many earlier ones, each of 5,000 notes.
data Shape { parts: Int, old_parts: Int, passage_size: Int, reference_size: Int }

fn note(name: Str) -> Note {
  pitch = Pitch { letter: :c, accidental: :natural, octave: 4 }
  words = "\u{1}".repeat(100 - name.size) + name  // JSON takes six bytes for each of these.
  Note { pitch: :sung(pitch), beats: Beats { ticks: 315 }, words, breath: true }
}

fn add_piece(shape: Shape) {
  piece = database.change(rules.no_caller(), (state, tx) => {
    id = tx.new_id()
    state.pieces.insert(id, Piece { title: "Hymn", tempo: 400 })
    id
  })

  for voice in 0..shape.parts + shape.old_parts {
    part = List.filled_by(5_000, at => note("{voice} {at}"))
    database.change(rules.no_caller(), (state, tx) => {
      if voice < shape.parts { state.parts.put((piece, "{voice}"), Part { notes: part }) }
      for notes in part.chunks(shape.passage_size) {
        id = tx.new_id()

        // allow(slow-guard): this is only done once.
        accepted = Take { reference: id.pad_start(shape.reference_size, 'a'), lead_in_ms: 0 }
        state.passages.insert(id, Passage {
          piece,
          voice: "{voice}",
          singer: "someone who has left",
          notes,
          duration_ms: duration_ms(notes, 400),
          requested_at: tx.now,
          accepted,
        })
      }
    })
  }
}

// Each argument is a piece's `Shape`, such as 16,20,1,2000.
fn main() {
  with saved_state.Store = database.open() {
    for arg in Env.args() {
      numbers = arg.split(',').map(it => it.to_int() else panic("a shape is made of numbers"))
      [parts, old_parts, passage_size, reference_size] = numbers else panic("a shape has four")
      add_piece(Shape { parts, old_parts, passage_size, reference_size })
    }
  }
}
