// The stored data, and the rules that every change to it has to pass.
part state/capacity, state/indexes, state/quotas, state/upgrades

import json
import sha256
import server/members { Members }
import server/saved_state { Tx }
import server/store
import ./music { has_no_extenders, lasts, ms_per_minute, Note, Range, Tempo, TypedNote }
import ./open_time { open_ms }
import ./passages { Capacity, duration_ms }
import ./phrases { has_no_repeat, has_phrase, is_cut_at_breaks, is_phrase, phrases, Span }
import ./soundness
import ./syllables { is_marked, marked }
import ./verses {
  has_words_for, is_in_verse, is_written_out, verse_at, Verses, VerseSize, written_out,
}

// The director's role in server/members. Singers have role 0.
pub const director_role = 1

// What's typed with a space at either end looks just like what's typed without.
pub fn has_stray_space(text: Str) -> Bool { text != text.trim() }

// A new title or voice can't have a stray space, but one that an earlier release saved may.
pub type Title = Text where 1 <= it.size <= 200

pub data Piece { title: Title, tempo: Tempo }

pub type Voice = Text where 1 <= it.size <= 40

pub const max_notes = 5_000

pub type PartNotes = List<Note>
  where it.size <= max_notes, "can't have more than 5,000 notes and rests",
    it.any(note => note.is_sung()), "must have a sung note"

// `notes` has all the verses, written out. They're equally long, and no phrase runs from one into
// the next.
pub data Part { notes: PartNotes, verses: Verses = 1 }
  where notes.size % verses == 0,
    every done in 1..verses { notes[done * (notes.size / verses) - 1].is_break() }

pub fn Part.verse_size(self) -> VerseSize { @notes.size / @verses }

pub proof fn phrases_stay_in_their_verses(part: Part) {
  claim every span: Span {
    if is_phrase(part.notes, span) {
      is_in_verse(span, verse_at(span.from, part.verse_size()), part.verse_size())
    }
  } by {
    verse = verse_at(span.from, part.verse_size())
    prove if verse < part.verses { part.notes[verse * part.verse_size() - 1].is_break() }
  }
}

// These notes are cut at breaks from this one verse of the part.
pub spec fn Part.has_passage(self, verse: Int, notes: [Note]) -> Bool {
  any span: Span {
    is_cut_at_breaks(@notes, span)
      and is_in_verse(span, verse, @verse_size())
      and @notes[span.from..span.to] == notes
  }
}

pub type TypedNotes = List<TypedNote>
  where it.size <= max_notes, "can't have more than 5,000 notes and rests",
    it.any(note => note.pitch is :sung(_)), "must have a sung note"

// Writes out the verses, drops extender marks and names the syllables that carry on.
pub fn Part.from_typed(typed: TypedNotes, verses: Verses) -> Part {
  require verses * typed.size <= max_notes, typed.all(entry => has_words_for(entry, verses))
  claim never panics  // So its limits are those of `PartNotes`.
  claim is_marked(result.notes) and has_no_extenders(result.notes)
  claim result.verses == verses and is_written_out(result.notes, typed, verses)

  Part { notes: marked(written_out(typed, verses)), verses }
}

pub type Minutes = Int where 0 <= it <= 10_000

// `sung_ms` adds up the passages whose takes were accepted. That time stays spent, even if a take
// or its piece is deleted.
pub data Singer { range: Range, minutes: Minutes, sung_ms: Int = 0 }

// Where the director keeps a take, such as a file name or a link. The service never opens it.
pub type Reference = Text
  where 1 <= it.size <= 2_000, "must have 1 to 2,000 bytes",
    not has_stray_space(it), "can't begin or end with a space"

// How far into a recording the passage's first note begins. It's at most a day.
pub type LeadInMs = Int where 0 <= it <= 86_400_000

pub data Take { reference: Reference, lead_in_ms: LeadInMs }

// A passage that a singer has been asked for. It has its own copy of the music, so it always says
// what they were asked to sing, and from which verse, even if the part is corrected later.
pub data Passage {
  piece: Text,
  voice: Text,
  verse: Verses = 1,
  singer: Text,
  notes: List<Note>,
  duration_ms: Int,
  requested_at: Moment,
  accepted: Take? = none,
}

pub fn Passage.is_open(self) -> Bool { @accepted is none }

pub spec fn Passage.is_open_for(self, member: Str) -> Bool {
  @singer == member and @accepted is none
}

pub type State {
  pub pieces: store.Table<Text, Piece> = store.Table(),
  pub parts: store.Table<(Text, Text), Part> = store.Table(),  // by piece and voice
  pub singers: store.Table<Text, Singer> = store.Table(),      // by member
  pub passages: store.Table<Text, Passage, store.InMemory, PassageIndexes> = store.Table(),
}

pub State is store.Tables

pub const database = saved_state.Database<State>.new()

// Some passage of the piece, with a take or not, has this phrase.
pub spec fn State.is_requested(self, piece: Str, music: [Note]) -> Bool {
  any id: Text {
    @passages.row(id) is some(passage)
      and passage.piece == piece
      and has_phrase(passage.notes, music)
  }
}

// The passage is cut at breaks from the verse of its voice's part that it names, and lasts as long
// as that does at its piece's tempo.
pub spec fn State.is_from_score(self, passage: Passage) -> Bool {
  @pieces.row(passage.piece) is some(piece)
    and @parts.row((passage.piece, passage.voice)) is some(part)
    and part.has_passage(passage.verse, passage.notes)
    and lasts(passage.notes, piece.tempo, passage.duration_ms)
}

// No phrase comes twice in these notes, or is in a passage of the piece already.
pub spec fn State.is_unrequested(self, piece: Str, notes: [Note]) -> Bool {
  has_no_repeat(notes) and every music: List<Note> {
    if has_phrase(notes, music) { not @is_requested(piece, music) }
  }
}

pub State is saved_state.Stored {
  keeps_members = true

  fn rules(before: State, after: State, edit tx: Tx) {
    // A new table won't compile until it's listed here.
    State { pieces, parts, singers, passages } = after
    is_director = tx.role >= director_role

    // A singer has no permission to remove a director. Singers aren't held to this, since old data
    // may have none.
    if is_director {
      tx.guard_rule("the choir keeps a director", has_director(tx.members))
    }

    has_same_music = pieces.all_changes(before.pieces, (_, _, _) => false)
      and parts.all_changes(before.parts, (_, _, _) => false)
    kept_music = tx.keeps_rule("only the director enters music", is_director or has_same_music)
    proved require kept_music

    is_own_offer = singers.all_changes(before.singers, (id, was, now) => {
      id == tx.user_id or (was?.range == now?.range and was?.minutes == now?.minutes)
    })

    kept_is_own_offer = tx.keeps_rule("only a singer changes their offer", is_own_offer)
    proved require kept_is_own_offer

    is_own_passage = passages.all_old_rows(before.passages, passage => passage.singer == tx.user_id)
    kept_is_own_passage =
      tx.keeps_rule("a singer can't change another's passage", is_director or is_own_passage)
    proved require kept_is_own_passage

    has_same_takes =
      passages.all_changes(before.passages, (_, was, now) => was?.accepted == now?.accepted)
    kept_takes =
      tx.keeps_rule("only the director accepts or discards a take", is_director or has_same_takes)
    proved require kept_takes

    has_same_singers = passages.all_changes(before.passages, (_, was, now) => {
      was is none or now is none or was?.singer == now?.singer
    })

    kept_singers =
      tx.keeps_rule("only the director moves a passage", is_director or has_same_singers)
    proved require kept_singers

    is_piece_fixed =
      pieces.all_changes(before.pieces, (_, was, now) => was is none or now is none or was == now)
    kept_is_piece_fixed = tx.keeps_rule("a piece's title and tempo never change", is_piece_fixed)
    proved require kept_is_piece_fixed

    has_piece = parts.all_changes(before.parts, ((id, _), _, now) => now is none or pieces.has(id))
      and pieces.all_changes(before.pieces, (id, _, now) => {
        now is not none
          or (parts.count_under(id) == 0
            and passages.all_with_key(it => it.piece, id).keys().is_empty())
      })

    kept_has_piece = tx.keeps_rule("nothing outlasts its piece", has_piece)
    proved require kept_has_piece

    is_request_fixed = passages.all_changes(before.passages, (_, was, now) => match (was, now) {
      (some(earlier), some(later)) => if later.is_open() {
        earlier.is_open() and later == Passage { ..earlier, singer: later.singer }
      } else {
        later == Passage { ..earlier, accepted: later.accepted }
      }
      (none, some(new)) => new.is_open()
      (_, none) => true
    })

    kept_is_request_fixed = tx.keeps_rule(
      "a passage starts out open, and changes only by moving while open or by getting a take",
      is_request_fixed,
    )
    proved require kept_is_request_fixed

    is_timed = passages.all_changes(before.passages, (_, was, now) => {
      was is not none
        or now is not some(passage)
        or (pieces.get(passage.piece) is some(piece)
          and passage.duration_ms == duration_ms(passage.notes, piece.tempo))
    })

    kept_is_timed =
      tx.keeps_rule("a passage lasts as long as its notes do at its piece's tempo", is_timed)
    proved require kept_is_timed

    is_in_range = passages.all_changes(before.passages, (_, _, new) => {
      new is not some(passage)
        or not passage.is_open()
        or (singers.get(passage.singer) is some(singer) and singer.range.has_all(passage.notes))
    })

    kept_is_in_range = tx.keeps_rule("a singer is only given notes in their range", is_in_range)
    proved require kept_is_in_range

    // These two are only checked here. What they're for is proved below, as `is_in_minutes` and
    // `is_in_range`.
    is_in_time = passages.all_new_values(
      before.passages,
      it => it.singer,
      member => {
        after.capacity(member) is some(capacity) and capacity.ms_left >= 0
      },
    )
    tx.guard_rule("a singer is only given the minutes that they offered", is_in_time)

    fits_offer = singers.all_changes(before.singers, (member, _, _) => after.fits_offer(member))
    tx.guard_rule("a singer keeps only the passages that fit their offer", fits_offer)

    stays_spent = singers.all_changes(before.singers, (_, was, now) => {
      now is not some(singer) or singer.sung_ms >= (was?.sung_ms else 0)
    })

    // This is proved below, since it depends on the saved durations.
    tx.guard_rule("time that's been sung stays spent", stays_spent)

    is_counted = passages.all_changes(before.passages, (_, was, now) => {
      was is not some(passage)
        or not passage.is_open()
        or now?.accepted is none
        or after.sung_ms(passage.singer) - before.sung_ms(passage.singer) >= passage.duration_ms
    })

    kept_is_counted = tx.keeps_rule("a first take is counted as time sung", is_counted)
    proved require kept_is_counted

    if not has_same_music { check_quotas(before, after, edit tx) }

    // These are only proved, so they cost nothing as the server runs.
    if not tx.skips_proof {
      proved require if soundness.is_in_range(before) { soundness.is_in_range(after) }
      proved require if soundness.is_timed(before) { soundness.is_timed(after) and stays_spent }
      proof open_time.never_grows(before, after)
      proved require if soundness.is_timed(before) and soundness.is_in_minutes(before) {
        soundness.is_in_minutes(after)
      }

      proved require if soundness.asks_once(before) { soundness.asks_once(after) }
      proved require if soundness.shares_no_take(before) { soundness.shares_no_take(after) }

      proved require if soundness.names_syllables(before) { soundness.names_syllables(after) }

      // No part is entered with extender marks for words, though an old one may keep them.
      proved require every key: (Text, Text) {
        if parts.row(key) is some(part) and before.parts.row(key) != part {
          has_no_extenders(part.notes)
        }
      }

      // No piece is added or part entered under a name with a stray space, though old ones stay.
      proved require every id: Text {
        if pieces.row(id) is some(piece) and before.pieces.row(id) is none {
          piece.title == piece.title.trim()
        }
      }

      proved require every key: (Text, Text) {
        if parts.row(key) is some(part) and before.parts.row(key) != part { key.1 == key.1.trim() }
      }

      // A change that moves a passage changes no other.
      proved require every id: Text {
        if before.passages.row(id) is some(was)
            and passages.row(id) is some(now)
            and now.singer != was.singer {
          passages.differs_only_at(before.passages, id)
        }
      }

      // A new passage is cut at rests or breaths from one verse of its part as that stands.
      proved require every id: Text {
        if before.passages.row(id) is none and passages.row(id) is some(passage) {
          after.is_from_score(passage)
        }
      }
    }
  }
}

pub fn has_director(choir: Members) -> Bool {
  choir.list().items.any(member => member.role >= director_role and not member.disabled)
}

fn State.fits_offer(self, member: Str) -> Bool {
  open = @passages.all_with_key(it => it.open_for, member).values()
  if open.is_empty() { return true }
  capacity = @capacity(member) else return false
  capacity.ms_left >= 0 and open.all(passage => capacity.range.has_all(passage.notes))
}
