// A short way for tests to write music and passages, and to make a change as the director.
import json { Json }
import server/members
import server/saved_state { Tx }
import ./music { Beats, duration_ms, Note, Pitch, Range, Sound }
import ./state { database, director_role, Part, Passage, Take, TypedNotes }
import ./syllables { marked }

// A note or a rest as it's sent or shown. It's all text, so a test can send what the server
// refuses.
data Entry {
  pitch: Text,
  beats: Text,
  words: EntryWords? = none,
  carries_on: Text? = none,
  breath: Bool = false,
}

Entry is Json { omits_defaults = true }

type EntryWords = same(Text) | by_verse(List<Text>)
EntryWords is Json { tag = :untagged }

// Reads notes such as "C4:2:Glo D4 rest:1/2". Each is a pitch, its beats (1 if they're left out),
// its words, and any syllable that it carries on, as in "E4:1::Glo". A final ' is a breath. Words
// such as "one|two" are a list, with a text for each verse.
fn entries(written: Str) -> List<Entry> {
  written.words().map(word => {
    fields = word.trim_suffix("'").split(':').list()
    texts = (fields.get(2) else "").split('|').map(text => copy text)
    words: EntryWords = if texts.size == 1 { :same(texts[0]) } else { :by_verse(texts) }
    Entry {
      pitch: fields[0],
      beats: fields.get(1) else "1",
      words,
      carries_on: fields.get(3).map(it => copy it),
      breath: word.ends_with("'"),
    }
  })
}

// The notes of one verse, as they're saved.
pub fn notes(written: Str) -> List<Note> {
  entries(written).map(entry => {
    some(:same(words)) = entry.words else panic("one verse has no lists of words")
    Note {
      pitch: Sound.read(entry.pitch) else panic("bad pitch"),
      beats: Beats.read(entry.beats) else panic("bad length"),
      words,
      carries_on: entry.carries_on.map(it => copy it),
      breath: entry.breath,
    }
  })
}

pub fn notes_json(written: Str) -> Text { json.encode(entries(written)) }

// The notes as the route reads them.
pub fn typed_notes(written: Str) -> TypedNotes { json.decode<TypedNotes>(notes_json(written)) }

data PartBody is Json { verses: Int? = none, notes: List<Entry> }

// A part's JSON, as it's entered or read back.
pub fn part_body(written: Str, verses: Int? = none) -> Text {
  json.encode(PartBody { verses, notes: entries(written) })
}

// The same for words that the shorthand can't spell, or with `words` left out. Each pitch or rest
// lasts a beat.
pub fn part_with_words(typed: [(Text, Text?)]) -> Text {
  json.encode(PartBody {
    notes: typed.map(((pitch, words)) => {
      Entry { pitch, beats: "1", words: words.map(text => EntryWords.same(text)) }
    }),
  })
}

pub fn pitch(written: Str) -> Pitch { Pitch.read(written) else panic("bad pitch") }

pub fn range(lowest: Str, highest: Str) -> Range {
  Range { lowest: pitch(lowest), highest: pitch(highest) }
}

// A part of one verse, as it's saved.
pub fn part_of(written: Str) -> Part { Part { notes: marked(notes(written)) } }

// An open passage from the alto part of the piece "hymn", at a beat a second.
pub fn passage_for(singer: Str, written: Str) -> Passage {
  music = notes(written)
  Passage {
    piece: "hymn",
    voice: "alto",
    singer,
    notes: music,
    duration_ms: duration_ms(music, 60),
    requested_at: Moment.epoch(),
  }
}

pub fn with_take(passage: Passage, reference: Str, lead_in_ms: Int = 0) -> Passage {
  Passage { ..passage, accepted: Take { reference, lead_in_ms } }
}

// A change by the director, in a choir that has her account.
pub fn director_tx() -> Tx {
  var tx = saved_state.fake_tx("director", Moment.epoch(), role: director_role)
  account = members.add_account(edit tx, "director", members.no_password(), database)
  members.set_role(edit tx, account.id, director_role, members.allowed_by_app(), database)
  tx
}
