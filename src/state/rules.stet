// The rules that every change to the saved data has to pass. A `guard_rule` is checked as the
// server runs. A `keeps_rule` is too, and is also proved of every route.
part of state

import server/members { Members }
import ../soundness

pub State is saved_state.Stored {
  keeps_members = true

  fn rules(before: State, after: State, edit tx: Tx) {
    // A new table won't compile until it's listed here.
    State { pieces, parts, offers: _, passages: _ } = after
    has_same_music = pieces.all_changes(before.pieces, (_, _, _) => false)
      and parts.all_changes(before.parts, (_, _, _) => false)

    // Who may change what.
    choir_keeps_a_director(edit tx)
    only_director_enters_music(has_same_music, edit tx)
    only_singer_changes_offer(before, after, edit tx)
    singer_changes_only_own_passages(before, after, edit tx)
    only_director_changes_takes(before, after, edit tx)
    only_director_moves_passages(before, after, edit tx)

    // What never changes.
    piece_never_changes(before, after, edit tx)
    nothing_outlasts_its_piece(before, after, edit tx)
    passage_only_moves_or_gets_take(before, after, edit tx)

    // A singer's range and time.
    new_passage_lasts_as_its_notes_do(before, after, edit tx)
    given_notes_are_in_range(before, after, edit tx)
    given_time_was_offered(before, after, edit tx)
    changed_offer_covers_passages(before, after, edit tx)
    sung_time_stays_spent(before, after, edit tx)
    first_take_counts_as_sung(before, after, edit tx)

    if not has_same_music { check_quotas(before, after, edit tx) }

    // What's only proved, and so costs nothing as the server runs. Keep a `proved require` in this
    // function, since that's what passes the ones in its helpers on to the routes.
    if not tx.skips_proof {
      data_stays_sound(before, after)
      proved require new_parts_have_no_extenders(before, after)
      proved require new_titles_are_trimmed(before, after)
      proved require new_voices_are_trimmed(before, after)
      proved require move_changes_no_other_passage(before, after)
      proved require new_passages_are_from_score(before, after)
    }
  }
}

// ## Who may change what

pub fn is_by_director(tx: Tx) -> Bool { tx.role >= director_role }

pub fn has_director(choir: Members) -> Bool {
  choir.list().items.any(member => member.role >= director_role and not member.disabled)
}

// A singer has no permission to remove a director. Singers aren't held to this, since old data may
// have none.
fn choir_keeps_a_director(edit tx: Tx) {
  if is_by_director(tx) {
    tx.guard_rule("the choir keeps a director", has_director(tx.members))
  }
}

fn only_director_enters_music(has_same_music: Bool, edit tx: Tx) {
  kept = tx.keeps_rule("only the director enters music", is_by_director(tx) or has_same_music)
  proved require kept
}

fn only_singer_changes_offer(before: State, after: State, edit tx: Tx) {
  holds = after.offers.all_changes(before.offers, (id, was, now) => {
    id == tx.user_id or (was?.range == now?.range and was?.minutes == now?.minutes)
  })

  kept = tx.keeps_rule("only a singer changes their offer", holds)
  proved require kept
}

fn singer_changes_only_own_passages(before: State, after: State, edit tx: Tx) {
  are_own = after.passages.all_old_rows(before.passages, passage => passage.singer == tx.user_id)
  kept = tx.keeps_rule("a singer can't change another's passage", is_by_director(tx) or are_own)
  proved require kept
}

fn only_director_changes_takes(before: State, after: State, edit tx: Tx) {
  are_same =
    after.passages.all_changes(before.passages, (_, was, now) => was?.accepted == now?.accepted)
  kept =
    tx.keeps_rule("only the director accepts or discards a take", is_by_director(tx) or are_same)
  proved require kept
}

fn only_director_moves_passages(before: State, after: State, edit tx: Tx) {
  are_unmoved = after.passages.all_changes(before.passages, (_, was, now) => {
    was is none or now is none or was?.singer == now?.singer
  })

  kept = tx.keeps_rule("only the director moves a passage", is_by_director(tx) or are_unmoved)
  proved require kept
}

// ## What never changes

fn piece_never_changes(before: State, after: State, edit tx: Tx) {
  holds = after.pieces.all_changes(before.pieces, (_, was, now) => {
    was is none or now is none or was == now
  })

  kept = tx.keeps_rule("a piece's title and tempo never change", holds)
  proved require kept
}

fn nothing_outlasts_its_piece(before: State, after: State, edit tx: Tx) {
  State { pieces, parts, passages, .. } = after
  holds = parts.all_changes(before.parts, ((id, _), _, now) => now is none or pieces.has(id))
    and pieces.all_changes(before.pieces, (id, _, now) => {
      now is not none
        or (parts.count_under(id) == 0
          and passages.all_with_key(it => it.piece, id).keys().is_empty())
    })

  kept = tx.keeps_rule("nothing outlasts its piece", holds)
  proved require kept
}

// So its music never changes, and a take is always of the notes that were asked for.
fn passage_only_moves_or_gets_take(before: State, after: State, edit tx: Tx) {
  holds = after.passages.all_changes(before.passages, (_, was, now) => match (was, now) {
    (some(earlier), some(later)) => if later.is_open() {
      earlier.is_open() and later == Passage { ..earlier, singer: later.singer }
    } else {
      later == Passage { ..earlier, accepted: later.accepted }
    }
    (none, some(new)) => new.is_open()
    (_, none) => true
  })

  kept = tx.keeps_rule(
    "a passage starts out open, and changes only by moving while open or by getting a take",
    holds,
  )
  proved require kept
}

// ## A singer's range and time

fn new_passage_lasts_as_its_notes_do(before: State, after: State, edit tx: Tx) {
  holds = after.passages.all_changes(before.passages, (_, was, now) => {
    was is not none
      or now is not some(passage)
      or (after.pieces.get(passage.piece) is some(piece)
        and passage.duration_ms == duration_ms(passage.notes, piece.tempo))
  })

  kept = tx.keeps_rule("a passage lasts as long as its notes do at its piece's tempo", holds)
  proved require kept
}

fn given_notes_are_in_range(before: State, after: State, edit tx: Tx) {
  holds = after.passages.all_changes(before.passages, (_, _, now) => {
    now is not some(passage)
      or not passage.is_open()
      or (after.offers.get(passage.singer) is some(offer) and offer.range.has_all(passage.notes))
  })

  kept = tx.keeps_rule("a singer is only given notes in their range", holds)
  proved require kept
}

// This and the next are only checked. What they're for is proved by `data_stays_sound`.
fn given_time_was_offered(before: State, after: State, edit tx: Tx) {
  holds = after.passages.all_new_values(
    before.passages,
    it => it.singer,
    member => {
      after.capacity(member) is some(capacity) and capacity.ms_left >= 0
    },
  )
  tx.guard_rule("a singer is only given the minutes that they offered", holds)
}

fn changed_offer_covers_passages(before: State, after: State, edit tx: Tx) {
  holds = after.offers.all_changes(before.offers, (member, _, _) => after.fits_offer(member))
  tx.guard_rule("a singer keeps only the passages that fit their offer", holds)
}

fn State.fits_offer(self, member: Str) -> Bool {
  open = @passages.all_with_key(it => it.open_for, member).values()
  if open.is_empty() { return true }
  capacity = @capacity(member) else return false
  capacity.ms_left >= 0 and open.all(passage => capacity.range.has_all(passage.notes))
}

fn sung_time_stays_spent(before: State, after: State, edit tx: Tx) {
  holds = after.offers.all_changes(before.offers, (_, was, now) => {
    now is not some(offer) or offer.sung_ms >= (was?.sung_ms else 0)
  })

  tx.guard_rule("time that's been sung stays spent", holds)

  // Its proof depends on the saved durations.
  if not tx.skips_proof {
    proved require if soundness.is_timed(before) { holds }
  }
}

fn first_take_counts_as_sung(before: State, after: State, edit tx: Tx) {
  holds = after.passages.all_changes(before.passages, (_, was, now) => {
    was is not some(passage)
      or not passage.is_open()
      or now?.accepted is none
      or after.sung_ms(passage.singer) - before.sung_ms(passage.singer) >= passage.duration_ms
  })

  kept = tx.keeps_rule("a first take is counted as time sung", holds)
  proved require kept
}

// ## What's only proved

// What soundness.stet says of all the data stays true.
fn data_stays_sound(before: State, after: State) {
  proof open_time.never_grows(before, after)
  proved require if soundness.is_in_range(before) { soundness.is_in_range(after) }
  proved require if soundness.is_timed(before) { soundness.is_timed(after) }
  proved require if soundness.is_timed(before) and soundness.is_in_minutes(before) {
    soundness.is_in_minutes(after)
  }

  proved require if soundness.asks_once(before) { soundness.asks_once(after) }
  proved require if soundness.shares_no_take(before) { soundness.shares_no_take(after) }
  proved require if soundness.names_syllables(before) { soundness.names_syllables(after) }
}

// An old part may keep extender marks for words, until it's entered again.
spec fn new_parts_have_no_extenders(before: State, after: State) -> Bool {
  every key: (Text, Text) {
    if after.parts.row(key) is some(part) and before.parts.row(key) != part {
      has_no_extenders(part.notes)
    }
  }
}

// An old title or voice may keep a stray space.
spec fn new_titles_are_trimmed(before: State, after: State) -> Bool {
  every id: Text {
    if after.pieces.row(id) is some(piece) and before.pieces.row(id) is none {
      piece.title == piece.title.trim()
    }
  }
}

spec fn new_voices_are_trimmed(before: State, after: State) -> Bool {
  every key: (Text, Text) {
    if after.parts.row(key) is some(part) and before.parts.row(key) != part {
      key.1 == key.1.trim()
    }
  }
}

spec fn move_changes_no_other_passage(before: State, after: State) -> Bool {
  every id: Text {
    if before.passages.row(id) is some(was)
        and after.passages.row(id) is some(now)
        and now.singer != was.singer {
      after.passages.differs_only_at(before.passages, id)
    }
  }
}

// Each is cut at rests or breaths from one verse of its part as that stands.
spec fn new_passages_are_from_score(before: State, after: State) -> Bool {
  every id: Text {
    if before.passages.row(id) is none and after.passages.row(id) is some(passage) {
      after.is_from_score(passage)
    }
  }
}
