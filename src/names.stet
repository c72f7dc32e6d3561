// What the director calls a piece, a voice and a take. None may begin or end with a space, since
// it would look just like the name without one. A title or a voice that an earlier release saved
// may, so those two are only refused when they're new.
import error
import server/http { Request }

pub type Title = Text where 1 <= it.size <= 200
pub type Voice = Text where 1 <= it.size <= 40

fn has_stray_space(text: Str) -> Bool { text != text.trim() }

// Where the director keeps a take, such as a file name or a link. The service never opens it.
pub type Reference = Text
  where 1 <= it.size <= 2_000, "must have 1 to 2,000 bytes",
    not has_stray_space(it), "can't begin or end with a space"

// A type's message can't be a constant, so scenes/spaces.tests sees that these three stay alike.
pub type NewTitle = Title where not has_stray_space(it), "can't begin or end with a space"

fn stray_space_in_voice() -> error.Error {
  error.with_field(error.bad_request("can't begin or end with a space"), "voice")
}

pub type NewVoice = Voice where not has_stray_space(it)

// Reads the voice of a part that's being entered. It comes in the path, where a text that didn't
// fit a type would get 404, and not 400.
pub fn new_voice(text: Str) -> NewVoice {
  voice = error.check_field("voice", Voice.of(text), "must have 1 to 40 bytes")
  NewVoice.of(voice) else fail stray_space_in_voice()
}

// The server refuses a path with a tab or a line break before any route sees it, and names no
// field. If that's for a stray space in the voice of a part that's being entered, this returns the
// refusal that `new_voice` would have given.
pub fn refusal_of_voice(request: Request, failure: error.Error) -> error.Error? {
  if request.method != "PUT" or failure.client_code() != "odd_path" { return none }
  ["", "pieces", _, "parts", voice] = request.target().cut('?').0.split('/').list() else return none
  if has_stray_space(try voice.percent_decode()) { stray_space_in_voice() } else { none }
}
