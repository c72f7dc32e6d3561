# Choir practice track requests

An HTTP service that divides choir parts into passages that volunteers can comfortably sing, and
lists how to join their takes into a practice track for each voice. It handles no audio: singers send
their recordings to the director however they like, and she gives the service a file name or a link.

## Running it

    stet build
    DIRECTOR_NAME=ruth DIRECTOR_PASSWORD='a long password' JOIN_CODE='psalm 150' tmp/main

It listens on 127.0.0.1:8080 and saves its data in data/. `HOST`, `PORT` and `DATA` change those, and
`HOSTS` lists the names that it's reached by. The director's account is made at the first start.
`DIRECTOR_PASSWORD` only counts when the account is made, so change it later with `PUT /me/password`.
`JOIN_CODE` is what she gives her singers so that they can join.

## From a score to a track

```sh
url=127.0.0.1:8080
field() { python3 -c "import json, sys; print(json.load(sys.stdin)['$1'])"; }

# The director enters a part.
ruth="Authorization: Bearer $(curl -s $url/login --json '{"name": "ruth", "password": "a long password"}' | field token)"
piece=$(curl -s $url/pieces -H "$ruth" --json '{"title": "Amen", "tempo": 60}' | field id)
curl -s -X PUT $url/pieces/$piece/parts/alto -H "$ruth" --json '{"notes": [
  {"pitch": "Eb4", "beats": 1.5, "words": "A"}, {"pitch": "D4", "beats": 2, "words": "men"},
  {"pitch": "rest", "beats": "1/2"},
  {"pitch": "Eb4", "beats": 1.5, "words": "A"}, {"pitch": "D4", "beats": 2, "words": "men"}]}'

# A singer joins, makes an offer and asks for work. She gets one "Amen".
ann="Authorization: Bearer $(curl -s $url/join --json '{"name": "ann", "password": "another password", "code": "psalm 150"}' | field token)"
curl -s -X PUT $url/me/offer -H "$ann" --json '{"range": {"lowest": "G3", "highest": "D5"}, "minutes": 10}'
passage=$(curl -s -X POST $url/passages -H "$ann" | field id)

# The director accepts the take, whose first note is 0.8 s in. The edit list uses it twice.
curl -s -X PUT $url/passages/$passage/take -H "$ruth" --json '{"reference": "ann-amen.wav", "lead_in_ms": 800}'
curl -s $url/pieces/$piece/parts/alto/edit-list -H "$ruth"
```

**Notes.** A pitch is `"rest"`, or a letter, any of `bb`, `b`, `#` or `##`, and an octave. It's the
pitch that sounds, with C4 as middle C, so a tenor line in treble clef is entered an octave down.
`beats` is a number or a fraction such as `"1/3"`, and the tempo is beats a minute. A length that ends in
a dot, such as `"2."`, is refused, so give a dotted note its whole length. Enter tied notes as
one, and write out repeats other than verses. A *phrase* is the notes from one rest or breath to the
next, and a *passage* is one or more phrases in a row from one verse, sung in tempo with any rests
between them.

**Breaths.** `"breath": true` on a sung note ends its phrase, like a rest that takes no time. Parts and
passages only show it where it's true. A phrase is the same music whether it ends at a breath, a rest or
the end of the part.

**Verses.** Send `verses`, from 1 to 20, beside `notes`, and the notes are sung that many times. A
note's `words` is one text for every verse, or a list with exactly one for each:

```json
{"verses": 3, "notes": [
  {"pitch": "C4", "beats": 1, "words": ["one", "two", "three"]}, {"pitch": "D4", "beats": 1, "breath": true},
  {"pitch": "G4", "beats": 1, "words": "A"}, {"pitch": "E4", "beats": 1, "words": "men"}]}
```

The part reads back written out in full, with a breath where a verse ends on a sung note and another
follows. Positions and limits count those notes. With `?short=true` it reads back in the form above, to
correct and send again. Entering a part of several verses again without `verses` gets 409 `has_verses`,
so to make it one verse, send `"verses": 1`. A passage's `verse` is the one that it was cut from, counted
from 1. A clip's or a missing phrase's is where it falls in the part as it now stands.

**Words.** Put each syllable on its first note, and leave `words` out of the notes that carry it on. If
it goes on after a rest or a breath, the service shows it as `carries_on` on the next note, so that the
singer knows what to sing. It works that out again whenever a part is entered.

**Extender marks.** Words that are only underscores (`_`), hyphens (`-`), en dashes (`–`), em dashes (`—`)
and spaces are the same as leaving `words` out, on a note or a rest, and are shown back as `""`. Words
with any other character, such as "Glo-", stay exactly as written. A part that an earlier release saved
with such marks keeps them as words until it's entered again, and those phrases may then be asked for
again. So enter it again, since until then runs on different syllables can share a take.

**Voices.** A name goes in a URL percent-encoded, so Tenor/Bass is `Tenor%2FBass`. In a path it's
exact, so "Alto" and "alto" can be two parts. `?voice=` ignores the case of A to Z, and so covers both.
An empty one means any voice. A request for work is refused for the first of these that applies: 404
`not_found` for an unknown `?piece=`, 404 `no_such_voice` if that piece, or else every piece, lacks the
voice, 409 `no_offer`, and 409 `no_work`.

**Spaces.** A voice, a title or a reference can't begin or end with a space, a tab, a line feed, a carriage
return or a form feed, and gets 400 if it does. What an earlier release saved under such a name can still
be read, sung and deleted. To correct such a part, enter it under a good name and then delete the old
one, which keeps its takes.

**Moving a passage.** The director sends `{"singer": id}`, with an id from `GET /singers`, to give an open
passage to that singer. Only its `singer` changes, and its time goes with it. A move is refused for the
first of these that applies: 404 `not_found` for an unknown passage, 404 `no_such_singer`, 409
`already_accepted` if it has a take, and then 409 `no_offer`, `out_of_range` or `not_enough_minutes` if
the new singer's offer doesn't cover it. They can change their offer, and she can then try again. Moving an
open passage to the singer who has it gets 200, and changes nothing.

**Old takes.** A correction keeps every accepted take, and they're never discarded for the director. So
entering a part gets 409 `conflict` while its piece's passages hold over 100,000 notes and rests, or the
whole choir's hold over 600,000. Open passages count too, even those that the correction would withdraw.
That comes after `has_verses`. To make room, she finds old takes with `GET /passages?open=false` and
deletes their passages. Asking for work, accepting a take and deleting are never refused for these limits.

**Edit lists.** Start with `duration_ms` of silence. For each of the `clips`, cut its `duration_ms` from
the recording at `reference`, starting at `take_from_ms`, and put that at `at_ms`. Its `notes` are
positions in the part, counted from 0, up to but not including `to`. Until the list is `finished`,
`missing` has each phrase without a take, with the range that it needs and any open request for it.

## Routes

| Route | Who | What |
|-|-|-|
| `POST /join`, `POST /login` | anyone | Returns a `token`, to send as a bearer token |
| `POST /logout`, `DELETE /me` | member | Leaving needs `{"password": …}`, ten minutes after logging in. The last director gets 409 `last_director` |
| `PUT /me/password` | member | Takes `old_password` and `new_password`, ends all of their tokens and returns a new `token`. A wrong old one gets 403 `bad_password`, and a new one is refused as it would be on joining |
| `PUT /me/offer`, `GET /me/offer` | member | A range and minutes. The reply to a PUT lists any passages `withdrawn` |
| `POST /passages` | member | Asks for work, with `?piece=` or `?voice=` if wanted. 409 `no_work` if nothing fits |
| `GET /passages`, `GET /passages/:id` | member | Their own, or all for the director. The list takes `?open=true`, `?limit=`, and its `next` as `?from=` |
| `DELETE /passages/:id` | member | Hands an open passage back. The director can withdraw any, and so discard its take |
| `PUT /passages/:id/take` | director | Accepts a take, or replaces one |
| `PUT /passages/:id/singer` | director | Moves an open passage to another singer, whose offer has to cover it |
| `GET /pieces`, `GET /pieces/:id` | member | Titles, tempos and voices |
| `POST /pieces`, `DELETE /pieces/:id` | director | Deleting a piece deletes its parts, passages and takes |
| `GET /pieces/:id/parts/:voice`, and its `/edit-list` | member | A part's notes, with `?short=true` if wanted, and how to join its takes |
| `PUT`, `DELETE /pieces/:id/parts/:voice` | director | Enters, corrects or deletes a part. The reply lists any passages `withdrawn` |
| `GET /singers`, `DELETE /singers/:id` | director | Members with their offers, and removing one |
| `GET /healthz` | anyone | Whether it's up |

A refusal is `{"error": code, "message": …}`, with the `field` at fault if there is one. A write that's
sent again with the same `Idempotency-Key` header isn't done twice.

## What's proved, checked and tested

**Proved of the saved data,** whichever route changes it (src/state.stet and src/soundness.stet):
- No open passage has a note outside its singer's range, even after it's moved or they change their offer.
- A singer with open passages has offered enough minutes for those and for what they've sung. A
  passage's time is that of its notes at its piece's tempo, rounded up to a millisecond. Its first take
  adds that to the time sung, which never goes down while the singer has an offer.
- A new passage is cut from its voice's part, within the one verse that it names, and starts and ends at
  rests, breaths or the part's ends.
- No phrase is in two passages of a piece, or twice in one, however it ends. No reference is the take of
  two passages.
- A phrase that begins part way through a syllable names that syllable, so equal phrases have the same
  syllable on every note.
- No part is entered with words that are only extender marks.
- No piece is added or part entered under a name that begins or ends with a space.
- A piece's tempo and title never change, and no part or passage outlasts its piece. Nothing about a
  passage changes but its take, or its singer while it's open.
- Only a director moves a passage. A move changes nothing else about it, and no other passage.
- Only a director changes music and takes. No singer changes or withdraws another's passage.
- Nobody changes another's range or minutes, though removing a singer deletes their offer.

**Proved of the functions that the routes call,** for every input:
- A part has the pitches, lengths and words that were typed, for each verse in order, with no words in
  place of extender marks. Its breaths are those that were typed, and those between its verses.
- A correction leaves a part with the number of verses that was sent, or else with as many as it had.
- Read back with `?short=true`, such a part stands for the same notes. It has just the breaths that were
  typed, and a list of words only where the verses differ.
- An edit list has each phrase of its part once, as a clip or as missing, and both are in order. It's
  finished exactly when nothing is missing, which is when every sung note is in a clip. Each clip
  and missing phrase lies within the verse that it names.
- Each clip is cut from an accepted take of the same piece, at a place with the same pitches, lengths
  and words as the part. A phrase is only missing if it's in the open passage that's named, or in no
  passage of the piece, and it comes with the narrowest range that has its notes.
- The times of the clips, the missing phrases and the whole track are right to the millisecond, at the
  piece's tempo.
- Work comes from the piece and voice that were asked for, ignoring the case of A to Z. Each refusal gives
  the first reason that's true. So a singer only gets `no_work` if the piece or voice that they named
  exists, and no unrequested phrase there fits their range and their time.
- A passage lasts a minute at most, unless it's a single phrase, which may be any length. That's proved
  of the step that cuts it from the part. That the singer gets that same cut is only tested.
- A take is only refused if there's no such passage, or another has its reference. Accepting it
  changes no other passage.
- A move is only refused for the reasons under "Moving a passage", gives the first that's true, and then
  changes nothing. Otherwise the passage goes to the singer who was named, and its time goes from the
  first singer's open passages to theirs. No offer or time sung changes.
- A new offer only withdraws that singer's open passages, and only those that are out of range or no
  longer fit their minutes.
- A correction withdraws exactly the open passages that have a phrase which is no longer in their piece.
- Deleting a piece removes its parts, passages and takes, and no others.
- Clearing up after a singer who has left removes their offer and open passages, and no other passage.
  That it happens is only tested. It runs just after they leave, and can take a few seconds.
- Only a passage's singer or a director can look it up by its id.
- A singer learns nothing of another's offer from their own offer, the work that they're given, a passage
  that they look up or an edit list (src/privacy.stet), except through which phrases are requested. Those
  do depend on offers, as when a narrower range frees a passage. A take's reference may also give away
  who sang it.

**Where the proofs stop.** They don't promise that a request succeeds. Even where a rule says "only
refused", the request can fail because it's malformed, isn't the caller's to make, fails a check below,
panics or runs out of time. It then saves nothing. With the most music that's allowed, changing an offer
can run out of time (REVIEWS.md). If an earlier release let a piece go far over the limits on old takes,
asking for work or deleting it can run out of time or memory, until the director discards some.

The proofs take the store's and the sign-in library's word for what those do. The ones about the saved
data start from a new server, so they don't cover what an earlier release saved. These feed the proofs,
or use their answers, and are only tested:
- reading pitches and lengths from text, and working out a pitch's height
- which characters are extender marks
- refusing words that don't suit the number of verses, and too many written-out notes
- counting the notes in passages, and refusing a part for that
- looking up whether the singer that a move names is in the choir
- that each route calls those functions, with the real caller and the request's values, and replies with
  their answers

**Checked at every change,** which isn't saved if it breaks one: the limits on pieces, parts, notes and
old takes, and that the last director stays. Those aren't proved. Most of the proved rules about saved
data are checked too, on whatever changes. The ones that aren't are where a passage is cut, its verse,
which syllable a phrase names, extender marks, spaces in names, and that a move changes no other passage.

**Only tested:** the rest, including the order in which work is given and kept, the longest rest in a
passage, who's shown the lists of passages and singers, that a move leaves edit lists as they were, the
join code, changing a password, leaving, requests that arrive together, and crashes. Scenes that are
played twice, with different secrets, look for any reply that gives away another singer's offer or who has
a passage.
Generated choirs have several pieces and tempos, breaths, verses, moves, deletions and singers who leave.
After every step they play their edit lists back against the score, written out without breaths.
test/largest.py runs the built server on the most music that it allows, and on the largest hymn.
test/old_takes.py sings it up to the limits on old takes. slow/fullest.py, which is run by hand, starts
it on the most takes that those allow, and checks that work, edit lists and deleting aren't jammed.

**Nothing checks** that a recording has what the singer was asked for, in tempo. That's the director's ear.
