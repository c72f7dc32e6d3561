// Joining and leaving the choir, logging in and out, and changing a password.
import error
import json { Json }
import settings
import sha256
import unicode
import server/account
import server/config
import server/http { Anyone, NoLimit, Request, Response, SignedIn, Staff }
import server/members
import server/rate
import server/verbs { Verbs }
import ../state { database, has_director, is_by_director }
import ../steps/offers

pub fn add_routes(edit router: http.Router<Text>) {
  router.write("POST /logout", log_out)

  // These hash a password, so they get a longer time limit.
  router.with(members.slow, group => {
    group.write("POST /join", join)
    group.write("POST /login", log_in)
    group.write("PUT /me/password", change_password)
    group.write("DELETE /me", leave)
  })

  router.write("DELETE /singers/:id", remove)
  members.on_removed(edit router, database, offers.remove_singer)
}

// The hash of the code that the director gives her singers. Without one, a stranger could join and
// tie up every passage.
pub type JoinCode { hash: [u8; 32] }

pub fn JoinCode.from_settings() -> JoinCode { JoinCode { hash: config.secret_hash("JOIN_CODE") } }

fn JoinCode.matches(self, code: Str) -> Bool { sha256.constant_time_eq(sha256.sha256(code), @hash) }

// This slows down guesses at the code, but lets a whole choir join from the church's network.
type Joins {}

Joins is http.Limit {
  rate = rate.Rate { name: "joins", n: 200, per: 1h, burst: 200 }
}

data Joining is Json { name: Text, password: account.Password, code: Text }

fn join(_: Anyone<Joins>, request: Request, joining: Joining) -> Response {
  if not settings.Given<JoinCode>.get().matches(joining.code) {
    fail error.forbidden("that isn't the choir's code", code: "wrong_code")
  }

  login = members.Login(joining.name, joining.password)
  members.sign_up_and_log_in(request, login, database, (_, member) => {
    member.to_member().to_response(201)
  })
}

// server/members limits guessing itself.
fn log_in(_: Anyone<NoLimit>, request: Request) -> Response {
  members.log_in_by_name(request, database)
}

fn log_out(caller: SignedIn<Text>, request: Request) -> Response {
  members.log_out(request, caller, database)
}

// The new one is text, since an `account.Password` can't be compared with a name.
data Passwords is Json { old_password: account.Password, new_password: Text }

// All of the member's tokens end, and the reply has a new one.
fn change_password(caller: SignedIn<Text>, request: Request, sent: Passwords) -> Response {
  // server/members has all the other rules for a password, but only applies this one on joining.
  if database.members().get(caller.id) is some(member)
      and unicode.name_key(member.name) == unicode.name_key(sent.new_password) {
    fail error.bad_request(
      "the password can't be the name that you sign in with",
      code: "bad_password",
    )
  }

  chosen = account.Password(sent.new_password)
  members.new_password(request, caller, sent.old_password, chosen, database, (_, member) => {
    member.to_response()
  })
}

// Ten minutes after logging in, a member has to send their password to do this.
fn leave(caller: SignedIn<Text>, request: Request) -> Response {
  password = account.password_if_sent(request)
  members.confirm_caller(request, caller, password, database, grace: 600s)

  // This is one change, so two directors who leave at once can't each count on the other.
  database.write(request, caller, (_, tx) => {
    is_director = is_by_director(tx)
    members.remove_account(edit tx, copy tx.user_id, members.as_self(), database)
    if is_director and not has_director(tx.members) {
      fail error.conflict("the choir's last director can't leave", code: "last_director")
    }

    http.empty(204)
  })
}

fn remove(director: Staff<Text>, request: Request, id: Str) -> Response {
  database.write(request, director, (_, tx) => {
    members.remove_account(edit tx, id, members.as_staff(director), database)
    http.empty(204)
  })
}
