// The routes for passages that have been requested of singers.
import error
import json { Json }
import server/http { Created, MaybeStaff, Reply, Request, Response, SignedIn, Staff }
import server/verbs { Verbs }
import ../access
import ../music { NoteView }
import ../names { Reference }
import ../state { database, LeadInMs, Passage, State, Take }
import ../steps/moves
import ../steps/takes
import ../steps/work

pub fn add_routes(edit router: http.Router<Text>) {
  router.write("POST /passages", ask_for_work)
  router.read("GET /passages", list)
  router.read("GET /passages/:id", show)
  router.write("DELETE /passages/:id", withdraw)
  router.write("PUT /passages/:id/take", accept_take)
  router.write("PUT /passages/:id/singer", move)
}

data TakeBody is Json { reference: Reference, lead_in_ms: LeadInMs = 0 }

data PassageView {
  id: Text,
  piece: Text,
  title: Text,
  voice: Text,
  verse: Int,
  tempo: Int,
  singer: Text,
  requested_at: Moment,
  duration_ms: Int,
  notes: List<NoteView>,
  accepted: TakeBody?,
}

PassageView is Json { accepted as "take" }

fn view(state: State, id: Str, passage: Passage) -> PassageView {
  piece = state.pieces.get(passage.piece) else panic("a passage's piece exists")
  PassageView {
    id,
    piece: passage.piece,
    title: piece.title,
    voice: passage.voice,
    verse: passage.verse,
    tempo: piece.tempo,
    singer: passage.singer,
    requested_at: passage.requested_at,
    duration_ms: passage.duration_ms,
    notes: passage.notes.map(note => note.view()),
    accepted: passage.accepted.map(it => TakeBody {
      reference: it.reference,
      lead_in_ms: it.lead_in_ms,
    }),
  }
}

data Asking is http.Query { piece: Text? = none, voice: Text? = none }

fn explain_ask(refusal: work.AskRefusal) -> error.Error {
  match refusal {
    :no_such_piece => error.not_found()
    :no_such_voice => error.new(404, "there's no part for that voice", code: "no_such_voice")
    :no_offer => error.conflict("give your range and minutes first", code: "no_offer")
    :no_work => error.conflict("nothing that's left fits your range and minutes", code: "no_work")
  }
}

// The passage is chosen and saved in one change, so two singers can't both be given it.
fn ask_for_work(caller: SignedIn<Text>, request: Request, asking: Asking) -> Response {
  preference = work.Preference { piece: asking.piece, voice: asking.voice }
  database.write(request, caller, (state, tx) => {
    passage = work.find(state, tx.user_id, preference, tx.now) catch why { fail explain_ask(why) }
    id = tx.new_id()
    state.passages.insert(id, passage)
    Created(view(state, id, passage)).respond()
  })
}

type PageSize = Int where 1 <= it <= 200
data Listing is http.Query { open: Bool? = none, from: Text = "", limit: PageSize = 50 }
data Passages is Json { passages: List<PassageView>, next: Text? }

// Lists the caller's passages, or everyone's for the director, oldest first.
fn list(member: MaybeStaff<Text>, request: Request, listing: Listing) -> Passages {
  viewer = access.reader(member)
  database.read(request, state => {
    page = state.passages.all().page(listing.from, listing.limit, (id, passage) => {
      if not access.may_see(viewer, passage) { return none }
      if listing.open is some(wanted) and passage.is_open() != wanted { return none }
      view(state, id, passage)
    })

    Passages { passages: page.items, next: page.next }
  })
}

fn show(member: MaybeStaff<Text>, request: Request, id: Str) -> PassageView {
  database.read(request, state => view(state, id, access.passage(state, access.reader(member), id)))
}

// A singer hands a passage back, or the director withdraws it. Its music can then be asked for
// again.
fn withdraw(caller: SignedIn<Text>, request: Request, id: Str) -> Response {
  database.write(request, caller, (state, tx) => {
    viewer = access.writer(tx)
    access.permit_withdrawal(viewer, access.passage(state, viewer, id))
    state.passages.remove(id)
    http.empty(204)
  })
}

fn accept_take(director: Staff<Text>, request: Request, id: Str, sent: TakeBody) -> Response {
  accepted = Take { reference: sent.reference, lead_in_ms: sent.lead_in_ms }
  database.write(request, director, (state, _) => {
    passage = takes.accept(edit state, id, accepted)
    http.json_of(200, view(state, id, passage))
  })
}

data NewSinger is Json { singer: Text }

fn explain_move(refusal: moves.MoveRefusal) -> error.Error {
  match refusal {
    :no_such_passage => error.not_found("there's no such passage")
    :no_such_singer => error.new(404, "nobody in the choir has that id", code: "no_such_singer")
    :already_accepted =>
      error.conflict("the passage already has a take from its singer", code: "already_accepted")
    :no_offer => error.conflict("that singer hasn't given a range and minutes", code: "no_offer")
    :out_of_range =>
      error.conflict("the passage has a note outside that singer's range", code: "out_of_range")
    :not_enough_minutes => error.conflict(
      "the passage is longer than the time that singer has left",
      code: "not_enough_minutes",
    )
  }
}

// A removed singer's offer outlasts their account for a moment, so it's the account that counts.
fn move(director: Staff<Text>, request: Request, id: Str, sent: NewSinger) -> Response {
  database.write(request, director, (state, tx) => {
    member = tx.members.get(sent.singer)?.id
    passage = moves.move(edit state, id, member) catch why { fail explain_move(why) }
    http.json_of(200, view(state, id, passage))
  })
}
