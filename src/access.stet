// Who may see and withdraw a passage. Everything else is either for every member, or takes `Staff`
// and is for the director alone.
import error
import server/http { MaybeStaff }
import server/saved_state { Tx }
import ./state { is_by_director, Passage, State }

pub data Viewer { id: Text, is_director: Bool }

pub fn reader(member: MaybeStaff<Text>) -> Viewer {
  Viewer { id: member.caller.id, is_director: member.staff is not none }
}

// In a change, this is the member whom `State.rules` asks about.
pub fn writer(tx: Tx) -> Viewer { Viewer { id: tx.user_id, is_director: is_by_director(tx) } }

pub fn may_see(viewer: Viewer, passage: Passage) -> Bool {
  viewer.is_director or passage.singer == viewer.id
}

// Another singer's passage gets 404, as if it didn't exist.
pub fn passage(state: State, viewer: Viewer, id: Str) -> Passage {
  claim if state.passages.row(id) is some(saved)
      and (viewer.is_director or saved.singer == viewer.id) {
    succeeds and result == saved
  } else {
    fails
  }

  found = error.found(state.passages.get(id))
  if not may_see(viewer, found) { fail error.not_found() }
  found
}

pub fn permit_withdrawal(viewer: Viewer, withdrawn: Passage) {
  if not viewer.is_director and not withdrawn.is_open() {
    fail error.forbidden("only the director can discard a take", code: "already_accepted")
  }
}
