# Notes

## Open questions

None.

## Rules that must always hold

1. No singer gets a note outside their stated range.
2. Passages share a take only when their notes, rhythms and words are identical, and only within one
   piece. A syllable that carries on over a rest or a breath is one of the next phrase's words.
3. A finished edit list covers every sung note of the part exactly once and in order. So its track sings
   every verse, with the same pitches, words and times as the part written out in full without breaths.
4. No singer is asked for more minutes than they offered.
5. A passage starts and ends at a rest, a breath or an end of the part, and lies within the one verse that
   it names. That's the verse it was cut from, and a later correction doesn't change it.
6. Repeated music, such as a refrain, is requested only once, however it ends.
7. Every time is at its piece's tempo, which never changes.
8. A part entered with extender marks is treated just as the same part entered without them.
9. Correcting a part never changes its number of verses unless the director sends that number.
10. A singer who asks for a voice, in any capitals, gets `no_work` only if that voice exists and nothing
    left in it fits.
11. Only the director enters music, accepts takes and moves a passage to another singer.
12. A passage is only moved while it's open. That changes nothing about it but its singer, and changes no
    other passage.
13. Only a singer and the director are shown that singer's offer, or that a passage is theirs.
14. The choir's last director can never leave.
15. Once a member changes their password, the old one and every earlier token stop working.
16. Within the limits, old takes never stop a singer from getting work, an edit list from being read, or a
    piece from being deleted. Every part that was entered can still be sung, so this covers up to 180,000
    notes and rests in a piece's passages, and 1,100,000 in the choir's.

## Other rules

The owner has settled those that are marked "(owner)".

**Members**
- One server is for one choir. (owner)
- Starting with a new `DIRECTOR_NAME` adds another director. One can leave while another remains, but
  can't be removed. Her password is checked before she's told that she's the last.
- When a singer leaves or is removed, their offer and open passages go, and their accepted takes stay.
- A removed singer may rejoin until the server is started with a new `JOIN_CODE`. That's also the only
  way back from a forgotten password, which can't be reset. (owner)
- A new password is checked before the old one, so a request with both wrong gets 400. It may be the same
  as the old one, which then just ends the member's tokens.

**Music**
- "Repeated music" is whole phrases, in any voice of one piece, so a unison phrase is sung once for all
  its voices. A breath in the middle makes two phrases, which don't share a take with the unbroken one.
  Music is compared as it's written, so F#4 isn't Gb4, and "Lord" isn't "Lord,". (owner)
- A tab, a no-break space or a minus sign is a word, and not an extender mark. A run of marks alone isn't
  held to the limit on a note's words.
- A verse whose first note has no words carries on the last syllable of the verse before.
- The short form compares the verses' words after extender marks are dropped, so `["_", ""]` reads back
  as `""`. It always has `verses`, even if that's 1.
- A part is refused for its voice, then with `has_verses`, then for words that don't suit the number of
  verses, and only then for an unknown piece. So a short form that has lost its `verses` gets
  `has_verses`. `"verses": null` gets 400.
- Changing breaths or verses is a correction like any other. A passage that's kept shows the breaths that
  it was cut with, even if its phrases now end another way.
- Lists of voices have A to Z before a to z.

**Work**
- A comfortable passage is up to a minute of music, with no rest of over four beats. A longer stretch
  with no rest or breath can't be cut, so it's asked for whole, of someone who has the minutes. (owner)
- Work comes from the oldest piece first, then its voices in order as if A to Z were lower case, with
  capitals first in a tie, then the earliest phrase that fits.
- A request for work ignores a body, and any query field but `?piece=` and `?voice=`. (owner)
- One singer may hold all the work, until the director withdraws it or removes them. (owner)
- A passage never expires.
- A request that's repeated with its `Idempotency-Key` gets its first reply for a day, even if that
  passage has since been withdrawn (owner), or moved to another singer.

**Minutes**
- A singer's minutes count the length of the music, with the rests inside a passage. Time for learning
  it, or for second tries, isn't added. (owner)
- `minutes` is a total, which includes open passages and accepted takes. A passage that's withdrawn while
  it's open gives its time back, but a take's time stays spent, even if it or its piece is deleted.
- A changed offer withdraws the open passages that are outside the new range, and those that no longer
  fit the minutes, keeping older ones first. A moved passage is as old as its first request.

**Takes**
- A reference serves one passage, in any piece, and references are compared exactly. A singer who sends
  one long file needs a reference for each passage, such as "ann.wav#2". (owner)
- Every member may see a reference in an edit list, even if a name like "ann-amen.wav" shows who sang it.
  The director chooses those names, and the choir hears the takes anyway. (owner)
- A passage with a take can't be reopened, even if the take was accepted by mistake. (owner)

**Data from earlier releases**
- Parts from before verses have one verse and no breaths, and their passages are from verse 1.
- In data from before `carries_on`, a passage that begins part way through a syllable doesn't count for
  the phrases that carry that syllable on, which are asked for again. If it's open, the next correction
  withdraws it.
