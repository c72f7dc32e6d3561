# Choir practice track requests

This HTTP service helps a church music director get a sung recording of every voice part, for members
who don't read music. She enters each part, and her singers say what range and how many minutes they can
offer. The service gives each singer passages that they can comfortably sing, and asks for repeated
music only once. When she has accepted their recordings, or *takes*, it gives her an *edit list*, which
says how to join them into a practice track.

It handles no audio. Singers send her their takes however they like, and she gives the service a
*reference* for each, such as a file name or a link.

## From a score to an edit list

Build the server and start it. It prints `ready 8080`. **Leave it running**, and stop it with Ctrl-C
when you've finished.

```sh
stet build
DIRECTOR_NAME=ruth DIRECTOR_PASSWORD='a long password' JOIN_CODE='psalm 150' tmp/main
```

Run the rest in a second terminal, with Python 3 and curl 7.82 or later. Your ids and dates will differ
from those in the replies here, which are spaced out for reading.

**1. The director logs in, adds a piece and enters its alto part,** which sings "Amen" twice.

```sh
url=127.0.0.1:8080
field() { python3 -c "import json, sys; print(json.load(sys.stdin)['$1'])"; }

ruth="Authorization: Bearer $(curl -s $url/login --json '{"name": "ruth", "password": "a long password"}' | field token)"
piece=$(curl -s $url/pieces -H "$ruth" --json '{"title": "Amen", "tempo": 60}' | field id)
curl -s -X PUT $url/pieces/$piece/parts/alto -H "$ruth" --json '{"notes": [
  {"pitch": "Eb4", "beats": 1.5, "words": "A"}, {"pitch": "D4", "beats": 2, "words": "men"},
  {"pitch": "rest", "beats": "1/2"},
  {"pitch": "Eb4", "beats": 1.5, "words": "A"}, {"pitch": "D4", "beats": 2, "words": "men"}]}'
```

```json
{"withdrawn": []}
```

The part is saved. A correction would list here any passages that it took back from singers.

**2. A singer joins with the choir's code, and makes an offer.**

```sh
ann="Authorization: Bearer $(curl -s $url/join --json '{"name": "ann", "password": "another password", "code": "psalm 150"}' | field token)"
curl -s -X PUT $url/me/offer -H "$ann" --json '{"range": {"lowest": "G3", "highest": "D5"}, "minutes": 10}'
```

```json
{"offer": {"range": {"lowest": "G3", "highest": "D5"}, "minutes": 10, "sung_ms": 0, "ms_left": 600000},
 "withdrawn": []}
```

**3. She asks for work, and looks at her passage.** It has just one "Amen", since the second is a repeat.

```sh
passage=$(curl -s -X POST $url/passages -H "$ann" | field id)
curl -s $url/passages/$passage -H "$ann"
```

```json
{"id": "0664804ac6e8…", "piece": "0664804abea3…", "title": "Amen", "voice": "alto", "verse": 1, "tempo": 60,
 "singer": "m0664804ac2f…", "requested_at": "2027-01-07T20:00:33.405Z", "duration_ms": 3500,
 "notes": [{"pitch": "Eb4", "beats": "3/2", "words": "A"}, {"pitch": "D4", "beats": "2", "words": "men"}]}
```

**4. She records it in tempo, and the director accepts the take.** Its first note is 0.8 seconds into the
recording. The reply is the passage again, and this shows just its `take`.

```sh
curl -s -X PUT $url/passages/$passage/take -H "$ruth" --json '{"reference": "ann-amen.wav", "lead_in_ms": 800}' | field take
```

```text
{'reference': 'ann-amen.wav', 'lead_in_ms': 800}
```

**5. The director reads the edit list.**

```sh
curl -s $url/pieces/$piece/parts/alto/edit-list -H "$ruth"
```

```json
{"finished": true, "duration_ms": 7500,
 "clips": [
   {"notes": {"from": 0, "to": 2}, "verse": 1, "at_ms": 0, "duration_ms": 3500,
    "reference": "ann-amen.wav", "take_from_ms": 800, "passage": "0664804ac6e8…", "passage_from": 0},
   {"notes": {"from": 3, "to": 5}, "verse": 1, "at_ms": 4000, "duration_ms": 3500,
    "reference": "ann-amen.wav", "take_from_ms": 800, "passage": "0664804ac6e8…", "passage_from": 0}],
 "missing": []}
```

### How to read an edit list

In a sound editor, start with the list's `duration_ms` of silence. For each of the `clips`, cut its
`duration_ms` from the recording at `reference`, starting at `take_from_ms`, and put that at `at_ms`. So
this track lasts 7.5 seconds. Ann's take, from 0.8 to 4.3 seconds, goes at its start and again 4 seconds
in. The silence between them is the rest.

A clip's `notes` are positions among the part's notes and rests, counted from 0, up to but not including
`to`. They come from the take of `passage`, starting at its position `passage_from`. Until the list is
`finished`, `missing` has each phrase without a take, with its times, the `range` that it needs and any
open `passage` that asks for it.

## Setting up a choir

The server listens on 127.0.0.1:8080 and saves its data in data/. `HOST`, `PORT` and `DATA` change those,
and `HOSTS` lists the names that it's reached by. The director's account is made at the first start.
`DIRECTOR_PASSWORD` only counts then, so she changes it later with `PUT /me/password`. She gives her
singers the `JOIN_CODE` so that they can join.

## Entering music

**Notes.** A pitch is `"rest"`, or a letter, any of `bb`, `b`, `#` or `##`, and an octave. It's the pitch
that sounds, with C4 as middle C, so a tenor line in treble clef is entered an octave down. `beats` is a
number or a fraction such as `"1/3"`, and the tempo is beats a minute. A length that ends in a dot, such
as `"2."`, is refused, so give a dotted note its whole length. Enter tied notes as one, and write out
repeats other than verses. A piece's title and tempo can't be changed once it's added.

**Words.** Put each syllable on its first note, and leave `words` out of the notes that carry it on. If
it goes on after a rest or a breath, the service shows it as `carries_on` on the next note, so that the
singer knows what to sing. It works that out again whenever a part is entered.

Words that are only underscores (`_`), hyphens (`-`), en dashes (`–`), em dashes (`—`) and spaces are
*extender marks*. They're the same as leaving `words` out, on a note or a rest, and are shown back as
`""`. Words with any other character, such as "Glo-", stay exactly as written.

**Breaths.** Music is only cut at rests and breaths, and a *phrase* is the notes from one of those to the
next. `"breath": true` on a sung note ends its phrase, like a rest that takes no time. Parts and passages
only show it where it's true. A phrase is the same music whether it ends at a breath, a rest or the end
of the part.

**Verses.** Send `verses` beside `notes`, and the notes are sung that many times. A note's `words` is one
text for every verse, or a list with exactly one for each:

```json
{"verses": 3, "notes": [
  {"pitch": "C4", "beats": 1, "words": ["one", "two", "three"]}, {"pitch": "D4", "beats": 1, "breath": true},
  {"pitch": "G4", "beats": 1, "words": "A"}, {"pitch": "E4", "beats": 1, "words": "men"}]}
```

A verse can't leave a note out. If it has no words for a note, it still sings that note, on the syllable
before. So a hymn whose verses differ in their notes has to be written out, as one long verse.

The part reads back written out in full, with a breath where a verse ends on a sung note and another
follows. Positions and limits count those notes. A passage's `verse` is the one that it was cut from,
counted from 1. A clip's or a missing phrase's is where it falls in the part as it now stands.

**Names.** A voice goes in a URL percent-encoded, so Tenor/Bass is `Tenor%2FBass`. In a path it's exact,
so "Alto" and "alto" can be two parts. A voice, a title or a reference gets 400 if it begins or ends with
a space, a tab, a line feed, a carriage return or a form feed.

**Corrections.** To correct a part, enter it again. With `?short=true` it reads back in the form above,
ready to change and send. Entering a part of several verses again without `verses` gets 409 `has_verses`,
so to make it one verse, send `"verses": 1`. Correcting or deleting a part withdraws the open passages
that have a phrase which is no longer in the piece. Accepted takes are kept, and used wherever their
phrases still match.

## Sharing out the work

A *passage* is one or more phrases in a row from one verse, sung in tempo with any rests between them.
It's *open* until the director accepts a take for it.

**Asking.** A singer may ask for one `?piece=`, one `?voice=` or both. The voice ignores the case of A to
Z, so it covers both "Alto" and "alto", and an empty one means any voice. A request is refused for the
first of these that applies:
1. It gets 404 `not_found` if the piece is unknown.
2. It gets 404 `no_such_voice` if that piece, or else every piece, lacks the voice.
3. It gets 409 `no_offer` if the singer hasn't made an offer.
4. It gets 409 `no_work` if nothing that's left fits their range and minutes.

**Moving a passage.** The director sends `{"singer": id}`, with an id from `GET /singers`, to give an open
passage to that singer. Only its `singer` changes, and its time goes with it. Moving an open passage to
the singer who has it gets 200, and changes nothing. A move is refused for the first of these that applies:
1. It gets 404 `not_found` for an unknown passage, or 404 `no_such_singer` for an unknown singer.
2. It gets 409 `already_accepted` if the passage has a take.
3. It gets 409 `no_offer`, `out_of_range` or `not_enough_minutes` if the new singer's offer doesn't cover
   it. They can change their offer, and she can then try again.

## Routes

| Route | Who | What it does |
|-|-|-|
| `POST /join`, `POST /login` | anyone | Returns a `token`, to send as a bearer token. |
| `POST /pieces`, `DELETE /pieces/:id` | director | Adds a piece, or deletes it with its parts, passages and takes. |
| `GET /pieces`, `GET /pieces/:id` | member | Shows titles, tempos and voices. |
| `PUT`, `DELETE /pieces/:id/parts/:voice` | director | Enters, corrects or deletes a part, and lists any passages `withdrawn`. |
| `GET /pieces/:id/parts/:voice` | member | Shows a part's notes, with `?short=true` if wanted. |
| `PUT /me/offer`, `GET /me/offer` | member | Sets or shows a range and minutes. A PUT lists any passages `withdrawn`. |
| `POST /passages` | member | Asks for work, with `?piece=` or `?voice=` if wanted. |
| `GET /passages`, `GET /passages/:id` | member | Shows their own, or all for the director. The list takes `?open=`, `?limit=`, and its `next` as `?from=`. |
| `DELETE /passages/:id` | member | Hands an open passage back. The director can withdraw any, and so discard its take. |
| `PUT /passages/:id/singer` | director | Moves an open passage to another singer. |
| `PUT /passages/:id/take` | director | Accepts a take, or replaces one. |
| `GET /pieces/:id/parts/:voice/edit-list` | member | Shows how to join a part's takes. |
| `GET /singers`, `DELETE /singers/:id` | director | Lists the members with their offers, or removes one. |
| `PUT /me/password` | member | Takes `old_password` and `new_password`, ends all of their tokens and returns a new `token`. A wrong old one gets 403 `bad_password`, and a new one is refused as it would be on joining. |
| `POST /logout`, `DELETE /me` | member | Logs out, or leaves the choir. Ten minutes after logging in, leaving needs `{"password": …}`. The last director gets 409 `last_director`. |
| `GET /healthz` | anyone | Says whether the server is up. |

A refusal is `{"error": code, "message": …}`, with the `field` at fault if there is one. A write that's
sent again with the same `Idempotency-Key` header isn't done twice.

## Limits

- A choir may have 1,000 members and 1,000 pieces, and a piece may have 16 parts.
- A part may have 20 verses and 5,000 notes and rests, and all the parts together may have 500,000.
- A tempo is from 20 to 400. A note is from octave 0 to 8, and lasts from 1/64 of a beat to 1,000 beats,
  in whole 20,160ths of a beat.
- A title may have 200 bytes, a voice 40, a note's words 100 in each verse and a reference 2,000.
- An offer may have 10,000 minutes, and a lead-in may last a day.
- A page of passages has 50, or any `?limit=` from 1 to 200.

**Old takes** are never discarded for the director. So entering a part gets 409 `conflict` while its
piece's passages hold over 100,000 notes and rests, or the whole choir's hold over 600,000. Open passages
count too, even those that the correction would withdraw. That refusal comes after `has_verses`. To make
room, she finds old takes with `GET /passages?open=false` and deletes their passages. Asking for work,
accepting a take and deleting are never refused for these limits.

**Changing an offer** may use 5 seconds of the processor's time. That can be too little to withdraw the
open passages of a singer who holds hundreds of thousands of notes. The request then gets 422 `over_cpu`,
and their old offer and passages stay. They can hand some passages back, and try again.

## Data from earlier releases

- A part that was saved with extender marks keeps them as words, so runs on different syllables can share
  a take. Enter it again to mend that. Those phrases may then be asked for again.
- What was saved under a name with a space at either end can still be read, sung and deleted. To correct
  such a part, enter it under a good name and then delete the old one, which keeps its takes.
- If a piece is far over the limits on old takes, asking for work or deleting it can run out of time or
  memory, until the director discards some.

## What's proved, and what's only tested

`stet prove` checks the proofs, which cover every input, and `stet test --scripts` runs the tests.

**The brief's three rules are proved.**
1. **No singer gets a note outside their stated range.** No open passage has one, whichever route changes
   the data, even after it's moved or its singer changes their offer.
2. **Passages share a take only when their notes, rhythms and words are identical.** Each clip is cut from
   an accepted take of the same piece, at a place with the same pitches, lengths and words as the part.
   Those include a syllable that carries on. No reference is the take of two passages.
3. **A finished edit list covers every sung note of the part exactly once and in order.** A list has each
   phrase once, as a clip or as missing, and both are in order. It's finished exactly when every sung note
   is in a clip.

**These are proved too.**
- A part has the notes, words and verses that were typed, without extender marks, and its short form
  stands for the same notes. A correction keeps its number of verses unless one is sent. No new title or
  voice begins or ends with a space, and a piece's title and tempo never change.
- A new passage is cut at rests or breaths from one verse of its part. No phrase is in two passages of a
  piece, or twice in one. Nothing about a passage changes but its take, or its singer while it's open.
- A singer with open passages has offered enough minutes for those and for what they've sung. The time
  that they've sung never goes down while they have an offer.
- Work comes from the piece and voice that were asked for. A request for work or a move is refused for
  just the reasons above, and a take only if its passage is unknown or another has its reference. A move
  changes no other passage and no offer.
- A new offer only withdraws that singer's open passages that no longer fit it, and a correction withdraws
  exactly those with a phrase that has left the piece. Deleting a piece removes its own parts, passages
  and takes, and no others.
- An edit list's times are right to the millisecond, and its verses and ranges are right. A phrase is only
  missing if it has no take.
- Only a director changes music, accepts takes or moves a passage. No singer changes another's passage or
  looks it up by its id, and nobody changes another's offer, though removing a singer deletes it.
- A singer learns nothing of another's offer from their own, the work that they're given, a passage that
  they look up or an edit list, except through which phrases are requested. A take's reference may give
  away who sang it.

The proofs don't promise that a request succeeds. It can still be malformed, be forbidden, break a limit,
panic or run out of time, and it then saves nothing. They take the word of the store and the sign-in
library. Those about saved data start from a new server, so they don't cover what an earlier release saved.

**These are checked at every change, and not proved.** They are the limits on pieces, parts, notes and old
takes, and that the last director stays. A change that breaks one isn't saved. Most of the proved rules
about saved data are checked in that way too.

**The rest is only tested.** That includes:
- reading pitches and lengths from text, how high a pitch is, which characters are extender marks, and
  refusing words that don't suit the verses
- that each route passes the real caller and the request's values to the proved functions, and replies
  with their answers, and looking up whether the singer that a move names is in the choir
- the order in which work is given and kept, and the longest rest in a passage
- that a passage of several phrases lasts a minute at most, which is proved only of the step that cuts it
- that a singer who leaves is cleared up after, which can take a few seconds, though it's proved that this
  removes just their offer and open passages
- who's shown the lists of passages and singers, joining, passwords, requests that arrive together, and
  crashes

Generated choirs take random steps, and play their edit lists back against the score after each. The
scripts in test/ run the built server on the most music that it allows, and up to the limits on old takes.
slow/fullest.py, which is run by hand, starts it on the most takes that those allow.

**Nothing checks** that a recording has what the singer was asked for, in tempo. That takes the director's ear.
