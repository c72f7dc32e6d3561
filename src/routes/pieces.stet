// The routes for the choir's pieces and their voice parts. Every member may read them.
import error
import json { Json }
import server/http { Created, Reply, Request, Response, SignedIn, Staff, WithSlashes }
import server/verbs { Verbs }
import ../edit_list { EditList }
import ../music { NoteView, Tempo }
import ../names { new_voice, NewTitle }
import ../state { database, Part, Piece, State, TypedNotes }
import ../steps/score
import ../verses { shortened, Verses }

pub fn add_routes(edit router: http.Router<Text>) {
  router.write("POST /pieces", create)
  router.read("GET /pieces", list)
  router.read("GET /pieces/:id", show)
  router.read("GET /pieces/:id/parts/:voice*", show_part)
  router.read("GET /pieces/:id/parts/:voice*/edit-list", show_edit_list)
  router.write("DELETE /pieces/:id/parts/:voice*", delete_part)

  // Within the limits, a piece can have 180,000 passages, which take about 6 s and 200 MB to
  // delete.
  router.with(http.Options { cpu: 20s, memory: 512 << 20 }, group => {
    group.write("DELETE /pieces/:id", delete)
  })

  // The longest part fits even if every letter of its words is escaped.
  router.with(http.Options { max_body: 4 << 20 }, group => {
    // allow(mass-assignment): the director sets a note's fields, and `carries_on` is overwritten.
    group.write("PUT /pieces/:id/parts/:voice*", put_part)
  })
}

// ## Pieces

data NewPiece is Json { title: NewTitle, tempo: Tempo }
data PieceView is Json { id: Text, title: Text, tempo: Int, voices: List<Text> }
data Pieces is Json { pieces: List<PieceView> }

fn view(state: State, id: Str) -> PieceView {
  piece = error.found(state.pieces.get(id))
  voices = state.parts.all().under(id).keys().map(((_, voice)) => copy voice)
  PieceView { id, title: piece.title, tempo: piece.tempo, voices }
}

fn create(director: Staff<Text>, request: Request, new: NewPiece) -> Response {
  database.write(request, director, (state, tx) => {
    id = tx.new_id()
    state.pieces.insert(id, Piece { title: new.title, tempo: new.tempo })
    Created(view(state, id)).respond()
  })
}

fn list(_: SignedIn<Text>, request: Request) -> Pieces {
  database.read(request, state => Pieces {
    pieces: state.pieces.all().keys().map(id => view(state, id)),
  })
}

fn show(_: SignedIn<Text>, request: Request, id: Str) -> PieceView {
  database.read(request, state => view(state, id))
}

fn delete(director: Staff<Text>, request: Request, id: Str) -> Response {
  database.write(request, director, (state, _) => {
    if not state.pieces.has(id) { fail error.not_found() }
    score.delete_piece(edit state, id)
    http.empty(204)
  })
}

// ## Parts

data NewPart { notes: TypedNotes, verses: Verses? = none }
NewPart is Json { null_is_none = false }

data Reading is http.Query { short: Bool = false }
data PartView is Json { verses: Int? = none, notes: List<NoteView> }
data ChangedPart is Json { withdrawn: List<Text> }

fn put_part(
  director: Staff<Text>,
  request: Request,
  id: Str,
  voice: WithSlashes,
  new: NewPart,
) -> Response {
  name = new_voice(voice.text)
  database.write(request, director, (state, _) => {
    withdrawn = score.enter(edit state, id, name, new.notes, new.verses)
    http.json_of(200, ChangedPart { withdrawn })
  })
}

// Shows a part written out in full, or else in the short form that it can be entered in.
fn show_part(
  _: SignedIn<Text>,
  request: Request,
  id: Str,
  voice: WithSlashes,
  reading: Reading,
) -> PartView {
  database.read(request, state => {
    Part { notes, verses } = error.found(state.parts.get((id, voice.text)))
    if reading.short {
      PartView { verses, notes: shortened(notes, verses).map(note => note.view()) }
    } else {
      PartView { notes: notes.map(note => note.view()) }
    }
  })
}

fn delete_part(director: Staff<Text>, request: Request, id: Str, voice: WithSlashes) -> Response {
  database.write(request, director, (state, _) => {
    http.json_of(200, ChangedPart { withdrawn: score.delete_part(edit state, id, voice.text) })
  })
}

fn show_edit_list(_: SignedIn<Text>, request: Request, id: Str, voice: WithSlashes) -> EditList {
  database.read(request, state => error.found(edit_list.of_part(state, id, voice.text)))
}
