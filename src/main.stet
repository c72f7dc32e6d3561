// A service that divides choir parts into passages for volunteers, and lists how to join their
// takes. NOTES.md has the rules that must always hold.

import cores
import error
import settings
import system
import server/auth
import server/config
import server/http
import server/members
import server/saved_state
import ./names
import ./privacy
import ./routes/accounts
import ./routes/passages
import ./routes/pieces
import ./routes/singers
import ./state { database, director_role }

const store_options = saved_state.Options { members: members.Options { max_members: 1_000 } }

fn add_routes(edit router: http.Router<Text>) {
  accounts.add_routes(edit router)

  // With the most music that the quotas allow, one change can take half a second. This leaves room
  // for a slow machine. All of these routes need a signed-in member.
  router.with(http.Options { cpu: 5s }, group => {
    pieces.add_routes(edit group)
    singers.add_routes(edit group)
    passages.add_routes(edit group)
  })

  router.health("/healthz", () => true)
}

fn sign_in(request: http.SignInRequest) -> auth.SignIn<Text> {
  members.identify_caller(request, database.members())
}

fn errors(request: http.Request, failure: error.Error) -> http.Response {
  http.coded_errors(request, names.refusal_of_voice(request, failure) else failure)
}

fn main() {
  system.private_file_modes()  // so that this machine's other users can't read what it saves
  host = settings.host("HOST") else "127.0.0.1"
  port = settings.port("PORT") else 8080
  http_config = http.Config { max_body: 65_536, staff_role: director_role, logged_params: ["id"] }

  // Check the settings first, since opening the data may upgrade it, and that can't be undone.
  http_config.validate(host)
  join_code = accounts.JoinCode.from_settings()
  with settings.Given = settings.give(join_code), saved_state.Store = database.open(store_options) {
    members.add_admin_from_env("DIRECTOR_NAME", "DIRECTOR_PASSWORD", database, role: director_role)
    cores.each(config.core_count(port), _ => {
      http.serve(host, port, http_config, sign_in, errors, add_routes, store: database.upkeep())
    })
  }
}
