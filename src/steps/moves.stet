// Moving an open passage to another singer.
import ../music { is_within }
import ../open_time { open_ms }
import ../state { Passage, State }

pub type MoveRefusal =
  | no_such_passage
  | no_such_singer
  | already_accepted
  | no_offer
  | out_of_range
  | not_enough_minutes

// The first reason that's true, if there is one.
spec fn why_not_moved(state: State, id: Str, member: Text?) -> MoveRefusal? {
  passage = state.passages.row(id) else return :no_such_passage
  singer = member else return :no_such_singer
  if passage.accepted is not none { return :already_accepted }
  if passage.singer == singer { return none }
  offer = state.offers.row(singer) else return :no_offer
  if not is_within(passage.notes, offer.range) { return :out_of_range }
  total_ms = offer.sung_ms + open_ms(state, singer) + passage.duration_ms
  if total_ms > offer.minutes * 60_000 { :not_enough_minutes } else { none }
}

// Gives an open passage to a member whose offer covers it, and returns the passage. `member` is
// none if the choir has nobody with the id that was sent.
pub fn move(edit state: State, id: Str, member: Text?) -> Passage {
  claim if why_not_moved(old state, id, member) is some(why) {
    fails why and identical(state, old state)
  } else {
    succeeds
      and (old state).passages.row(id) is some(was)
      and member is some(singer)
      and result == Passage { ..was, singer }
      and state.passages.row(id) == result
  }

  claim state.passages.differs_only_at(old state.passages, id)
  claim identical(state.offers, old state.offers)

  // Its time goes from the first singer to the new one, and nobody else's changes.
  claim if succeeds and (old state).passages.row(id) is some(was) {
    every anyone: Text {
      gained = if anyone == result.singer { was.duration_ms } else { 0 }
      freed = if anyone == was.singer { was.duration_ms } else { 0 }
      open_ms(state, anyone) == open_ms(old state, anyone) + gained - freed
    }
  }

  passage = state.passages.get(id) else fail MoveRefusal.no_such_passage
  singer = member else fail MoveRefusal.no_such_singer
  if not passage.is_open() { fail MoveRefusal.already_accepted }

  // Its time has come off this singer's minutes already, so it needn't fit in what's left.
  if passage.singer == singer { return passage }

  capacity = state.capacity(singer) else fail MoveRefusal.no_offer
  if not capacity.range.has_all(passage.notes) { fail MoveRefusal.out_of_range }
  if passage.duration_ms > capacity.ms_left { fail MoveRefusal.not_enough_minutes }

  moved = Passage { ..passage, singer }
  state.passages.put(id, moved)
  moved
}
