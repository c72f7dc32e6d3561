// The limits on how much is saved. They bound the work of one request, which may have to read all
// of the music and all of the passages.
part of state

import error

// ## Old takes

// How many notes and rests the passages of a piece, or of the whole choir, may hold for a part to
// be entered. Corrections keep their takes, so nothing else would stop those from piling up.
pub table TakeLimit | max_notes: Int | message: error.Sentence {
  piece             | 100_000        | "this piece's passages hold over 100,000 notes and rests, so discard old takes first"
  choir             | 600_000        | "the choir's passages hold over 600,000 notes and rests, so discard old takes first"
}

// The first of those limits that stops a part from being entered in this piece, if any does.
pub fn State.exceeded_limit(self, piece: Str) -> TakeLimit? {
  if @notes_in_passages(piece) > TakeLimit.piece.max_notes { return :piece }
  in_choir = @pieces.all().keys().sum(id => @notes_in_passages(id))
  if in_choir > TakeLimit.choir.max_notes { :choir } else { none }
}

fn State.notes_in_passages(self, piece: Str) -> Int { @passages.sum_by(it => it.piece, piece) }

// ## The check

// `State.rules` runs this at each change to a piece or a part. Breaking a rule that has a message
// gets a 409 with that text, so no route has to test it.
fn check_quotas(before: State, after: State, edit tx: Tx) {
  tx.guard_rule(
    "there are at most 1,000 pieces",
    after.pieces.size() <= 1_000,
    message: "There can't be more than 1,000 pieces.",
  )
  tx.guard_rule(
    "a piece has at most 16 parts",
    after.parts.all_changes(
      before.parts,
      ((piece, _), _, _) => after.parts.count_under(piece) <= 16,
    ),
    message: "A piece can't have more than 16 parts.",
  )

  // `enter` refuses this itself, since a part that's entered again unchanged isn't seen here.
  tx.guard_rule(
    "no part is entered while the passages hold too many notes",
    after.parts.all_changes(
      before.parts,
      ((piece, _), _, now) => now is none or before.exceeded_limit(piece) is none,
    ),
  )

  var note_count = 0
  for row in after.parts.all() { note_count += row.value().notes.size }
  tx.guard_rule(
    "there are at most 500,000 notes",
    note_count <= 500_000,
    message: "There can't be more than 500,000 notes and rests in all. Delete an old piece first.",
  )
}
