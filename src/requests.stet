// The routes for passages that have been requested of singers.
import error
import json { Json }
import server/http { Created, MaybeStaff, Reply, Request, Response, SignedIn }
import server/verbs { Verbs }
import ./access
import ./music { Note }
import ./state { database, Passage, State }
import ./work

pub fn add_routes(edit router: http.Router<Text>) {
  router.write("POST /passages", ask_for_work)
  router.read("GET /passages", list)
  router.read("GET /passages/:id", show)
  router.write("DELETE /passages/:id", withdraw)
}

data PassageView is Json {
  id: Text,
  piece: Text,
  title: Text,
  voice: Text,
  tempo: Int,
  singer: Text,
  requested_at: Moment,
  duration_ms: Int,
  notes: List<Note>,
}

fn view(state: State, id: Str, passage: Passage) -> PassageView {
  piece = state.pieces.get(passage.piece) else panic("a passage's piece exists")
  PassageView {
    id,
    piece: passage.piece,
    title: piece.title,
    voice: passage.voice,
    tempo: piece.tempo,
    singer: passage.singer,
    requested_at: passage.requested_at,
    duration_ms: passage.duration_ms,
    notes: passage.notes,
  }
}

data Asking is http.Query { piece: Text? = none, voice: Text? = none }

// The passage is chosen and saved in one change, so two singers can't both be given it.
fn ask_for_work(caller: SignedIn<Text>, request: Request, asking: Asking) -> Response {
  preference = work.Preference { piece: asking.piece, voice: asking.voice }
  database.write(request, caller, (state, tx) => {
    if asking.piece is some(piece) and not state.pieces.has(piece) { fail error.not_found() }
    capacity = state.capacity(tx.user_id)
      else fail error.conflict("give your range and minutes first", code: "no_offer")
    passage = work.next_passage(state, tx.user_id, capacity, preference, tx.now)
      else fail error.conflict("nothing that's left fits your range and minutes", code: "no_work")

    id = tx.new_id()
    state.passages.insert(id, passage)
    Created(view(state, id, passage)).respond()
  })
}

type PageSize = Int where 1 <= it <= 200
data Listing is http.Query { from: Text = "", limit: PageSize = 50 }
data Passages is Json { passages: List<PassageView>, next: Text? }

// Lists the caller's passages, or everyone's for the director, oldest first.
fn list(member: MaybeStaff<Text>, request: Request, listing: Listing) -> Passages {
  database.read(request, state => {
    page = state.passages.all().page(listing.from, listing.limit, (id, passage) => {
      if not access.may_see(member, passage) { return none }
      view(state, id, passage)
    })

    Passages { passages: page.items, next: page.next }
  })
}

fn show(member: MaybeStaff<Text>, request: Request, id: Str) -> PassageView {
  database.read(request, state => view(state, id, access.passage(state, member, id)))
}

// A singer hands a passage back, or the director withdraws it. Its music can then be asked for
// again.
fn withdraw(member: MaybeStaff<Text>, request: Request, id: Str) -> Response {
  database.write(request, member.caller, (state, _) => {
    _ = access.passage(state, member, id)
    state.passages.remove(id)
    http.empty(204)
  })
}
