# Notes

## Open questions

None.

## Rules that must always hold

1. No singer gets a note outside their stated range.
2. No singer is asked for more minutes than they offered.
3. A passage starts and ends at a rest, a breath or an end of the part.
4. Repeated music, such as a refrain, is requested only once, however it ends.
5. Passages share a take only when their notes, rhythms and words are identical. A syllable that
   carries on over a rest or a breath is one of the next phrase's words.
6. A finished edit list covers every sung note of the part exactly once and in order.
7. Only the director enters music and accepts takes.
8. Every time is at its piece's tempo, which never changes, and a take is only used in its own piece.
9. Only a singer and the director are shown that singer's offer, or that a passage is theirs.
10. A part entered with extender marks is treated just as the same part entered without them.
11. The choir's last director can never leave.
12. A singer who asks for a voice, in any capitals, gets `no_work` only if that voice exists and
    nothing left in it fits.
13. A finished track sings every verse in order, with the same pitches, words and times as the part
    written out in full without breaths.
14. A passage lies within the one verse that it names. That's the verse it was cut from, and a later
    correction doesn't change it.
15. Only the director moves a passage to another singer, and only while it's open.
16. A move changes nothing about the passage but its singer, and changes no other passage.
17. Once a member changes their password, the old one and every earlier token stop working.
18. Correcting a part never changes its number of verses unless the director sends that number.
19. Within the limits, old takes never stop a singer from getting work, an edit list from being read, or
    a piece from being deleted.

## Other rules

The owner has settled these:
- One server is for one choir. It starts with one director, and singers join with a code that she gives
  them.
- A singer's minutes count the length of the music, with the rests inside a passage. Time for learning
  it, or for second tries, isn't added.
- A comfortable passage is up to a minute of music, with no rest of over four beats. A longer stretch
  with no rest or breath can't be cut, so it's asked for whole, of someone who has the minutes.
- "Repeated music" is whole phrases, in any voice of one piece. So a unison phrase is sung once for all
  its voices. A breath in the middle makes two phrases, which don't share a take with the unbroken one.
  Two pieces never share a take.
- Music is compared as it's written, so F#4 isn't Gb4, and "Lord" isn't "Lord,".
- Every member may see edit lists and their references, even if a name like "ann-amen.wav" shows who
  sang it. The director chooses those names, and the choir hears the takes anyway.
- A reference serves one passage, in any piece, and references are compared exactly. A singer who sends
  one long file needs a reference for each passage, such as "ann.wav#2".
- A removed singer may rejoin until the server is started with a new `JOIN_CODE`. One singer may hold all
  the work, until the director withdraws it or removes them.
- A request that's repeated with its `Idempotency-Key` gets its first reply for a day, even if that
  passage has since been withdrawn, as by a narrower range.
- A move that the new singer's offer doesn't cover is refused, since it would break rule 1 or 2.
- A passage with a take can't be reopened, even if the take was accepted by mistake.
- A request for work only reads `?piece=` and `?voice=`. It ignores a body, and any other query field.
- A forgotten password can't be reset. A singer has to be removed, and join again.

And the rest:
- Work comes from the oldest piece first, then its voices in order as if A to Z were lower case, with
  capitals first in a tie, then the earliest phrase that fits. Lists of voices have A to Z before a to z.
- A singer may hold several passages at once. They never expire, but the director can move or
  withdraw them.
- `minutes` is a total, which includes open passages and takes already accepted. To sing more, raise it.
- A passage that's withdrawn before it has a take gives its time back. Once a take is accepted the time
  stays spent, even if the take or its piece is deleted.
- A changed offer withdraws the open passages that are outside the new range, and those that no longer
  fit the minutes, keeping older ones first. A moved passage is as old as its first request.
- A request for work that's repeated with its `Idempotency-Key` after a move still gets its first reply,
  which names the first singer.
- Correcting or deleting a part withdraws the open passages that have a phrase which is no longer in
  the piece. Accepted takes are kept, and used wherever their phrases still match.
- Changing breaths or verses is such a correction. A passage that's kept shows the breaths that it was
  cut with, even if its phrases now end another way.
- A verse whose first note has no words carries on the last syllable of the verse before, as it would if
  the part were written out.
- The short form compares the verses' words after extender marks are dropped, so `["_", ""]` reads back
  as `""`. It always has `verses`, even if that's 1.
- `has_verses` comes before any refusal of words that don't suit the number of verses, so a short form
  that has lost its `verses` gets it too. `"verses": null` gets 400.
- Parts from before verses have one verse and no breaths, and their passages are from verse 1.
- The extender marks are just the five characters that README.md lists, so a tab, a no-break space or a
  minus sign is a word. A run of marks alone isn't held to the limit on a note's words.
- In data from before `carries_on`, a passage that begins part way through a syllable doesn't count for
  the phrases that carry that syllable on, which are asked for again. If it's open, the next correction
  withdraws it.
- A piece has one tempo, from 20 to 400. It and the title can't be changed once the piece is added.
- When a singer leaves or is removed, their offer and open passages go, and their accepted takes stay.
- A new password is checked before the old one, so a request with both wrong gets 400. It may be the same
  as the old one, which then just ends the member's tokens.
- Starting with a new `DIRECTOR_NAME` adds another director. One can leave while another remains, but
  can't be removed. Her password is checked before she's told that she's the last.
- Limits: 1,000 members, 1,000 pieces, 16 parts in a piece, 20 verses in a part, 5,000 notes and rests
  in a part and 500,000 in all, with the verses written out, and 10,000 minutes in an offer. A note is
  from octave 0 to 8, and lasts from 1/64 of a beat to 1,000 beats, in whole 20,160ths. A title has up to
  200 bytes, a voice's name 40, a note's words 100 in each verse and a reference 2,000.
- README.md's limits on old takes only stop parts from being entered. Every part can still be sung, so a
  piece's passages can reach 180,000 notes and rests, and the choir's 1,100,000. Rule 19 covers those.
