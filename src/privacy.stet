// A proof that a singer's offer is hidden from the other singers. Nothing calls this.
import error
import ./access { Viewer }
import ./edit_list { EditList }
import ./routes/singers { OfferView }
import ./state { Offer, Passage, State }
import ./steps/work { Preference }

// Whatever one member offers, it makes no difference to what another is told. This trusts each
// handler to pass the real caller, and to add nothing of its own.
pub fn hides_offer(
  edit state: State,
  viewer: Viewer,
  question: Question,
  other: Str,
  offer: Offer,
) -> ProofOnly<Bool> fails nothing {
  claim result

  if other == viewer.id { return proof_only(true) }
  before = answer(state, viewer, question)
  state.offers.put(other, offer)
  after = answer(state, viewer, question)
  proof_only(identical(before, after))
}

pub type Question =
  | own_offer
  | work(preference: Preference, now: Moment)
  | passage(id: Text)
  | edit_list(piece: Text, voice: Text)

type Answer =
  | offer(OfferView?)
  | passage(Passage)
  | edit_list(EditList?)
  | turned_away(work.AskRefusal)
  | refused(error.Error)

fn answer(state: State, viewer: Viewer, question: Question) -> Answer {
  match question {
    :own_offer => :offer(singers.view(state, viewer.id))
    :work(preference, now) =>
      :passage(work.find(state, viewer.id, preference, now) catch why { return :turned_away(why) })
    :passage(id) =>
      :passage(access.passage(state, viewer, id) catch refusal { return :refused(refusal) })
    :edit_list(piece, voice) => :edit_list(edit_list.of_part(state, piece, voice))
  }
}
