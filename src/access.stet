// Who may see and withdraw a passage. Everything else is either for every member, or takes `Staff`
// and is for the director alone.
import error
import server/http { MaybeStaff }
import ./state { Passage, State }

pub fn may_see(member: MaybeStaff<Text>, passage: Passage) -> Bool {
  member.staff is not none or passage.singer == member.caller.id
}

// Another singer's passage gets 404, as if it didn't exist.
pub fn passage(state: State, member: MaybeStaff<Text>, id: Str) -> Passage {
  found = error.found(state.passages.get(id))
  if not may_see(member, found) { fail error.not_found() }
  found
}

pub fn permit_withdrawal(member: MaybeStaff<Text>, withdrawn: Passage) {
  if member.staff is none and not withdrawn.is_open() {
    fail error.forbidden("only the director can discard a take", code: "already_accepted")
  }
}
