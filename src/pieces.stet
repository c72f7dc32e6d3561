// The routes for the choir's pieces.
import json { Json }
import server/http { Created, Reply, Request, Response, Staff }
import server/verbs { Verbs }
import ./music { Tempo }
import ./state { database, Piece, Title }

pub fn add_routes(edit router: http.Router<Text>) { router.write("POST /pieces", create) }

data NewPiece is Json { title: Title, tempo: Tempo }
data PieceView is Json { id: Text, title: Text, tempo: Int }

fn create(director: Staff<Text>, request: Request, new: NewPiece) -> Response {
  database.write(request, director, (state, tx) => {
    id = tx.new_id()
    state.pieces.insert(id, Piece { title: new.title, tempo: new.tempo })
    Created(PieceView { id, title: new.title, tempo: new.tempo }).respond()
  })
}
