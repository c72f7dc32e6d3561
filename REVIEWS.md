# Reviews

## 2027-01-07, at 4d2d702

Two small bugs, both on far more music than a choir has. I found none at ordinary sizes.

### Bugs, worst first

**1. A singer who holds all the work can't narrow her range.**
- Input: at tempo 400, enter 100 parts, 16 to a piece. Each has 5,000 notes like
  `{"pitch": "C4", "beats": "1/64", "words": "7 123", "breath": true}`, whose words are the part's number
  and the note's. Ann offers C3 to C6 and 10,000 minutes, and asks until `no_work`, which gives her 100
  passages. She then sends `PUT /me/offer` with D4 to C6.
- Right answer: 200, with all 100 `withdrawn`. This is within NOTES.md's limits, which let one singer hold
  all the work, and say that a changed offer withdraws what's outside the new range.
- What it did: 422 `over_cpu` after 5.1 s, five times out of five. Her old range and her passages stayed.
  It depends on the machine, and a like input passed twice in three tries. Once she had handed back half
  of the passages, the same request got 200 in 3.6 s.

**2. A piece that has been corrected and sung many times can't be deleted.**
- Input: 160 times, replace one part of one piece with 5,000 such notes, with new words of 100 bytes. Each
  time, have Ann ask for it, and accept her take. Then send `DELETE /pieces/:id`.
- Right answer: 204. README.md says that deleting a piece deletes its parts, passages and takes. The piece
  has just 5,000 notes, and no limit covers the takes that its corrections keep.
- What it did: 422 `over_cpu` after 5.1 s, and deleted nothing.

### For the owner to decide

README.md or NOTES.md allows each of these. I tried them, and they could hurt someone.

1. **Other extender marks can put the wrong syllable in a finished track.** Enter C4 "Glo", a rest, E4 F4,
   a rest, D4 "A", a rest, E4 F4, with a mark as the words of each E4 and F4. If the mark is a Unicode
   hyphen (U+2010), a no-break space or `~`, both runs share one take, with no warning. The first two
   look just like marks that are dropped, and could be pasted from a score. Should they be dropped too?
2. **So can a part that an earlier release saved with `_`.** That same part stayed finished after the
   upgrade, with one take for both runs. Reading it short and sending it back mended it, but nothing
   tells the director which parts need that.
3. **A verse that skips its pickup note sings the last verse's word there.** With the words
   `["The", "_"]` on the first note, verse 2 began with `carries_on: "reigns"`, from the end of verse 1.
   Should a verse be able to leave a note out?
4. **Mending one word loses a recording that isn't accepted yet.** Changing "hve" to "have" withdrew the
   whole open passage, with its two unchanged phrases, and accepting its take then got 404. Only the
   director's reply lists what was withdrawn, so the singer may still be practicing it.
5. **After a move, two singers may think that the passage is theirs.** The first, repeating her request
   with its `Idempotency-Key`, gets 201 and the passage in her own name. If the director then accepts
   her recording, its time is spent from the new singer's minutes.
6. **A hymn that's entered with no breaths or rests is one passage,** with no warning. A singer was asked
   for four minutes unbroken.

NOTES.md's open question still stands too: a move to a singer whose offer doesn't cover it gets 409.

### Tried, with no bug found

All of this was over HTTP, against the built server.
- About 10,000 random steps against a model written for this review, with 85 kills. They had verses,
  breaths, corrections, offers, moves, takes and singers who leave. Every passage, page, withdrawal,
  time and clip matched.
- About 11,000 writes from eight callers at once, through five kills. No take was lost, no phrase was
  asked for twice, and ranges and minutes held.
- Odd lengths, pitches, words, voices, names, ids and unknown fields. Each was kept as meant, or refused.
- A stranger and a singer on the director's routes, a removed singer's token, a key that's used again by
  another caller or with another query, and removing a director.
- Data from two earlier releases, and 1,000 members. The next to join gets 507 `full`.
- Removing a singer who holds all 500,000 notes, with and without a kill just after she leaves. Her
  passages always went, but 5 to 10 s after the reply.
