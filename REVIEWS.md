# Reviews

## 2027-01-07, a second review, at 7a4508a

Two more small bugs, both on far more takes than a choir has. I found none at ordinary sizes. The code
hasn't changed since the review below, so its bugs and questions still stand.

### Bugs, worst first

Both start as bug 2 below does. In a piece at tempo 400, enter the alto part again and again, each time as
5,000 notes like `{"pitch": "C4", "beats": "1/64", "words": …, "breath": true}`, with new words of 100
bytes on every note. Each time, have Ann ask for it, and accept her take.

**1. One piece with very many takes stops every singer from getting work in later pieces.**
- Input: do that 220 times. A second, newer piece has just C4 "a". Bob offers C3 to C6 and 10 minutes, and
  sends `POST /passages`.
- Right answer: 201 and a passage. There's work that fits him, and the choir has 5,001 notes of the
  500,000 that are allowed.
- What it did: 413 `over_memory`, "ask for less at once", which doesn't name the piece. It was the same
  after a restart, and after the alto part was deleted. Deleting the piece got 422 `over_cpu`. Asking with
  `?piece=` worked, and so did a plain request once the director had discarded 130 takes, one by one.

**2. A finished part's edit list can't be read.**
- Input: do that 110 times, and then send `GET /pieces/:id/parts/alto/edit-list`.
- Right answer: 200, finished, with 5,000 clips from the last take, as after 109 times. NOTES.md says that
  takes are kept and used wherever they match, and sets no limit on them.
- What it did: 507 `over_memory`, "ask for less at a time", though an edit list has no pages. It was the
  same after a restart, and 200 again once old takes were discarded. README.md warns of running out of
  time, but not of memory.

### For the owner to decide

1. **A password can't be changed, so a director's that leaks stays good.** After a restart with a new
   `DIRECTOR_PASSWORD`, the new one got 401, and the old one and its token still worked, with no warning
   in the log. A second director who tried to remove her got 403. Only her own leaving ends the account.
   A singer who forgets hers has to be removed, which drops her open passages.
2. **A dotted length is read without its dot.** `"beats": "2."` got 200 and was saved as 2 beats, where a
   musician could mean 3. Every later note of the track then comes early. `"1/4."` and `"4.."` get 400.
   Should this too?
3. **A take that's accepted for the wrong passage costs that singer the passage and its time.** Bob offered
   a minute and held 40 s. The director gave his passage Cat's recording, so Cat's own passage got 409
   `reference_in_use`. Discarding the take deleted Bob's passage and left his 40 s spent, and he then got
   `no_work`. Should she be able to reopen a passage?
4. **Correcting a hymn from its full form loses its verses.** Reading three verses without `?short=true`
   and sending that back got 200, with no warning. The part then had one verse, and the next passage ran
   through all three as "verse 1".
5. **A request for a voice is ignored if it's sent a little wrong.** `POST /passages` with the body
   `{"voice": "bass"}`, or with `?Voice=bass`, got 201 and an alto passage.
6. **Upgrading from the first release can ask again for more than NOTES.md says.** A finished part had C4
   "Glo", a long rest, E4 F4, a rest, G4 A4, a rest, D4 "ri". After the upgrade it was unfinished, and lacked
   both phrases without words, where NOTES.md names just a passage's first. Singing them again mended it.

### Tried, with no bug found

All of this was over HTTP, against the built server, and aimed at what the review below left out.
- A full library of ordinary music: 780 four-part hymns of five verses, sung by 30 singers in 22,800
  passages. Every track was finished. Asking took 0.12 s, and 30 asks at once took 2.6 s in all.
- Saved files that were cut short, damaged, deleted, replaced in use, reached through a link, opened by a
  second server, or not allowed to grow. The server refused to start or to write, or else kept everything.
  The exception is a journal that's cut short after a kill: it starts without the lost writes, and logs that.
- Eight stops by SIGTERM under load, with retries by `Idempotency-Key`. No passage was lost or given twice.
- Requests whose bodies were still arriving as their singer was removed or logged out, their director
  left, or their piece was deleted. Each was refused.
- Going back to two earlier releases, which refused to start and left the data whole. Upgrading 150 random
  pieces from the first release and finishing them, after which all 1,146 clips had the right syllables.
- Voices with names like `alto/edit-list`, `100%` and `S+A`, repeated JSON keys and query fields, odd
  settings, a `DIRECTOR_NAME` that a singer has, one key shared by people who join, and README.md's example.

## 2027-01-07, at 4d2d702

Two small bugs, both on far more music than a choir has. I found none at ordinary sizes.

### Bugs, worst first

**1. A singer who holds all the work can't narrow her range.**
- Input: at tempo 400, enter 100 parts, 16 to a piece. Each has 5,000 notes like
  `{"pitch": "C4", "beats": "1/64", "words": "7 123", "breath": true}`, whose words are the part's number
  and the note's. Ann offers C3 to C6 and 10,000 minutes, and asks until `no_work`, which gives her 100
  passages. She then sends `PUT /me/offer` with D4 to C6.
- Right answer: 200, with all 100 `withdrawn`. This is within NOTES.md's limits, which let one singer hold
  all the work, and say that a changed offer withdraws what's outside the new range.
- What it did: 422 `over_cpu` after 5.1 s, five times out of five. Her old range and her passages stayed.
  It depends on the machine, and a like input passed twice in three tries. Once she had handed back half
  of the passages, the same request got 200 in 3.6 s.

**2. A piece that has been corrected and sung many times can't be deleted.**
- Input: 160 times, replace one part of one piece with 5,000 such notes, with new words of 100 bytes. Each
  time, have Ann ask for it, and accept her take. Then send `DELETE /pieces/:id`.
- Right answer: 204. README.md says that deleting a piece deletes its parts, passages and takes. The piece
  has just 5,000 notes, and no limit covers the takes that its corrections keep.
- What it did: 422 `over_cpu` after 5.1 s, and deleted nothing.

### For the owner to decide

README.md or NOTES.md allows each of these. I tried them, and they could hurt someone.

1. **Other extender marks can put the wrong syllable in a finished track.** Enter C4 "Glo", a rest, E4 F4,
   a rest, D4 "A", a rest, E4 F4, with a mark as the words of each E4 and F4. If the mark is a Unicode
   hyphen (U+2010), a no-break space or `~`, both runs share one take, with no warning. The first two
   look just like marks that are dropped, and could be pasted from a score. Should they be dropped too?
2. **So can a part that an earlier release saved with `_`.** That same part stayed finished after the
   upgrade, with one take for both runs. Reading it short and sending it back mended it, but nothing
   tells the director which parts need that.
3. **A verse that skips its pickup note sings the last verse's word there.** With the words
   `["The", "_"]` on the first note, verse 2 began with `carries_on: "reigns"`, from the end of verse 1.
   Should a verse be able to leave a note out?
4. **Mending one word loses a recording that isn't accepted yet.** Changing "hve" to "have" withdrew the
   whole open passage, with its two unchanged phrases, and accepting its take then got 404. Only the
   director's reply lists what was withdrawn, so the singer may still be practicing it.
5. **After a move, two singers may think that the passage is theirs.** The first, repeating her request
   with its `Idempotency-Key`, gets 201 and the passage in her own name. If the director then accepts
   her recording, its time is spent from the new singer's minutes.
6. **A hymn that's entered with no breaths or rests is one passage,** with no warning. A singer was asked
   for four minutes unbroken.

NOTES.md's open question still stands too: a move to a singer whose offer doesn't cover it gets 409.

### Tried, with no bug found

All of this was over HTTP, against the built server.
- About 10,000 random steps against a model written for this review, with 85 kills. They had verses,
  breaths, corrections, offers, moves, takes and singers who leave. Every passage, page, withdrawal,
  time and clip matched.
- About 11,000 writes from eight callers at once, through five kills. No take was lost, no phrase was
  asked for twice, and ranges and minutes held.
- Odd lengths, pitches, words, voices, names, ids and unknown fields. Each was kept as meant, or refused.
- A stranger and a singer on the director's routes, a removed singer's token, a key that's used again by
  another caller or with another query, and removing a director.
- Data from two earlier releases, and 1,000 members. The next to join gets 507 `full`.
- Removing a singer who holds all 500,000 notes, with and without a kill just after she leaves. Her
  passages always went, but 5 to 10 s after the reply.
