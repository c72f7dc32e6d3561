// The routes for what each singer offers: their range and their minutes.
import error
import json { Json }
import server/http { Request, Response, SignedIn, Staff }
import server/verbs { Verbs }
import ../music { Range }
import ../state { database, Minutes, State }
import ../steps/offers

pub fn add_routes(edit router: http.Router<Text>) {
  router.write("PUT /me/offer", put_offer)
  router.read("GET /me/offer", show_offer)
  router.read("GET /singers", list)
}

data NewOffer is Json { range: Range, minutes: Minutes }
pub data OfferView is Json { range: Range, minutes: Int, sung_ms: Int, ms_left: Int }

pub fn view(state: State, id: Str) -> OfferView? {
  offer = try state.offers.get(id)
  capacity = try state.capacity(id)

  // A singer may lower their minutes to less than they've already sung.
  ms_left = max(capacity.ms_left, 0)
  OfferView { range: offer.range, minutes: offer.minutes, sung_ms: offer.sung_ms, ms_left }
}

data ChangedOffer is Json { offer: OfferView, withdrawn: List<Text> }

fn put_offer(caller: SignedIn<Text>, request: Request, new: NewOffer) -> Response {
  database.write(request, caller, (state, tx) => {
    withdrawn = offers.change_offer(edit state, tx.user_id, new.range, new.minutes)
    offer = view(state, tx.user_id) else panic("the offer was just saved")
    http.json_of(200, ChangedOffer { offer, withdrawn })
  })
}

fn show_offer(caller: SignedIn<Text>, request: Request) -> OfferView {
  database.read(request, state => error.found(view(state, caller.id)))
}

data SingerView is Json { id: Text, name: Text, offer: OfferView? }
data Singers is Json { singers: List<SingerView> }

// Lists everyone who has an account, whether or not they've made an offer.
fn list(_: Staff<Text>, request: Request) -> Singers {
  everyone = database.members().list().items
  database.read(request, state => {
    singers = everyone.map(member => {
      SingerView { id: member.id, name: member.name, offer: view(state, member.id) }
    })

    Singers { singers }
  })
}
