// A short way for tests to write music, and to make a change as the director.
import server/members
import server/saved_state { Tx }
import ./music { Beats, Note, Pitch, Range, Sound }
import ./state { database, director_role }

// Reads notes such as "C4:2:Glo D4 rest:1/2". Each is a pitch, its beats (1 if they're left out),
// its words, and any syllable that it carries on, as in "E4:1::Glo". A final ' is a breath.
pub fn notes(written: Str) -> List<Note> {
  written.words().map(word => {
    fields = word.trim_suffix("'").split(':').list()
    Note {
      pitch: Sound.read(fields[0]) else panic("bad pitch"),
      beats: Beats.read(fields.get(1) else "1") else panic("bad length"),
      words: fields.get(2) else "",
      carries_on: fields.get(3).map(it => copy it),
      breath: word.ends_with("'"),
    }
  })
}

pub fn pitch(written: Str) -> Pitch { Pitch.read(written) else panic("bad pitch") }

pub fn range(lowest: Str, highest: Str) -> Range {
  Range { lowest: pitch(lowest), highest: pitch(highest) }
}

// A change by the director, in a choir that has her account.
pub fn director_tx() -> Tx {
  var tx = saved_state.fake_tx("director", Moment.epoch(), role: director_role)
  account = members.add_account(edit tx, "director", members.no_password(), database)
  members.set_role(edit tx, account.id, director_role, members.allowed_by_app(), database)
  tx
}
