// The routes for passages that have been requested of singers.
import error
import json { Json }
import server/http { Created, Reply, Request, Response, SignedIn }
import server/verbs { Verbs }
import ./music { Note }
import ./state { database, Passage, State }
import ./work

pub fn add_routes(edit router: http.Router<Text>) { router.write("POST /passages", ask_for_work) }

data PassageView is Json {
  id: Text,
  piece: Text,
  title: Text,
  voice: Text,
  tempo: Int,
  singer: Text,
  requested_at: Moment,
  duration_ms: Int,
  notes: List<Note>,
}

fn view(state: State, id: Str, passage: Passage) -> PassageView {
  piece = state.pieces.get(passage.piece) else panic("a passage's piece exists")
  PassageView {
    id,
    piece: passage.piece,
    title: piece.title,
    voice: passage.voice,
    tempo: piece.tempo,
    singer: passage.singer,
    requested_at: passage.requested_at,
    duration_ms: passage.duration_ms,
    notes: passage.notes,
  }
}

data Asking is http.Query { piece: Text? = none, voice: Text? = none }

// The passage is chosen and saved in one change, so two singers can't both be given it.
fn ask_for_work(caller: SignedIn<Text>, request: Request, asking: Asking) -> Response {
  preference = work.Preference { piece: asking.piece, voice: asking.voice }
  database.write(request, caller, (state, tx) => {
    if asking.piece is some(piece) and not state.pieces.has(piece) { fail error.not_found() }
    capacity = state.capacity(tx.user_id)
      else fail error.conflict("give your range and minutes first", code: "no_offer")
    passage = work.next_passage(state, tx.user_id, capacity, preference, tx.now)
      else fail error.conflict("nothing that's left fits your range and minutes", code: "no_work")

    id = tx.new_id()
    state.passages.insert(id, passage)
    Created(view(state, id, passage)).respond()
  })
}
