# Choir practice track requests

An HTTP service that divides choir parts into passages that volunteers can comfortably sing, and
lists how to join their takes into a practice track for each voice. It handles no audio: singers send
their recordings to the director however they like, and she gives the service a file name or a link.

## Running it

    stet build
    DIRECTOR_NAME=ruth DIRECTOR_PASSWORD='a long password' JOIN_CODE='psalm 150' tmp/main

It listens on 127.0.0.1:8080 and saves its data in data/. `HOST`, `PORT` and `DATA` change those, and
`HOSTS` lists the names that it's reached by. The director's account is made at the first start.
`JOIN_CODE` is what she gives her singers so that they can join.

## From a score to a track

```sh
url=127.0.0.1:8080
field() { python3 -c "import json, sys; print(json.load(sys.stdin)['$1'])"; }

# The director enters a part.
ruth="Authorization: Bearer $(curl -s $url/login --json '{"name": "ruth", "password": "a long password"}' | field token)"
piece=$(curl -s $url/pieces -H "$ruth" --json '{"title": "Amen", "tempo": 60}' | field id)
curl -s -X PUT $url/pieces/$piece/parts/alto -H "$ruth" --json '{"notes": [
  {"pitch": "Eb4", "beats": 1.5, "words": "A"}, {"pitch": "D4", "beats": 2, "words": "men"},
  {"pitch": "rest", "beats": "1/2"},
  {"pitch": "Eb4", "beats": 1.5, "words": "A"}, {"pitch": "D4", "beats": 2, "words": "men"}]}'

# A singer joins, makes an offer and asks for work. She gets one "Amen".
ann="Authorization: Bearer $(curl -s $url/join --json '{"name": "ann", "password": "another password", "code": "psalm 150"}' | field token)"
curl -s -X PUT $url/me/offer -H "$ann" --json '{"range": {"lowest": "G3", "highest": "D5"}, "minutes": 10}'
passage=$(curl -s -X POST $url/passages -H "$ann" | field id)

# The director accepts the take, whose first note is 0.8 s in. The edit list uses it twice.
curl -s -X PUT $url/passages/$passage/take -H "$ruth" --json '{"reference": "ann-amen.wav", "lead_in_ms": 800}'
curl -s $url/pieces/$piece/parts/alto/edit-list -H "$ruth"
```

**Notes.** A pitch is `"rest"`, or a letter, any of `bb`, `b`, `#` or `##`, and an octave. It's the
pitch that sounds, with C4 as middle C, so a tenor line in treble clef is entered an octave down.
`beats` is a number or a fraction such as `"1/3"`, and the tempo is beats a minute. Enter tied notes as
one, and write out repeats and verses in full. A *phrase* is the notes from one rest to the next, and a
*passage* is one or more phrases in a row, sung in tempo with the rests between them.

**Edit lists.** Start with `duration_ms` of silence. For each of the `clips`, cut its `duration_ms` from
the recording at `reference`, starting at `take_from_ms`, and put that at `at_ms`. Its `notes` are
positions in the part, counted from 0, up to but not including `to`. Until the list is `finished`,
`missing` has each phrase without a take, with the range that it needs and any open request for it.

## Routes

| Route | Who | What |
|-|-|-|
| `POST /join`, `POST /login` | anyone | Returns a `token`, to send as a bearer token |
| `POST /logout`, `DELETE /me` | member | Leaving needs `{"password": …}`, ten minutes after logging in |
| `PUT /me/offer`, `GET /me/offer` | member | A range and minutes. The reply to a PUT lists any passages `withdrawn` |
| `POST /passages` | member | Asks for work, with `?piece=` or `?voice=` if wanted. 409 `no_work` if nothing fits |
| `GET /passages`, `GET /passages/:id` | member | Their own, or all for the director. The list takes `?open=true`, `?limit=`, and its `next` as `?from=` |
| `DELETE /passages/:id` | member | Hands an open passage back. The director can withdraw any, and so discard its take |
| `PUT /passages/:id/take` | director | Accepts a take, or replaces one |
| `GET /pieces`, `GET /pieces/:id` | member | Titles, tempos and voices |
| `POST /pieces`, `DELETE /pieces/:id` | director | Deleting a piece deletes its parts, passages and takes |
| `GET /pieces/:id/parts/:voice`, and its `/edit-list` | member | A part's notes, and how to join its takes |
| `PUT`, `DELETE /pieces/:id/parts/:voice` | director | Enters, corrects or deletes a part. The reply lists any passages `withdrawn` |
| `GET /singers`, `DELETE /singers/:id` | director | Members with their offers, and removing one |
| `GET /healthz` | anyone | Whether it's up |

A refusal is `{"error": code, "message": …}`, with the `field` at fault if there is one. A write that's
sent again with the same `Idempotency-Key` header isn't done twice.

## What's proved, checked and tested

**Proved,** for every input:
- No route can give a singer a passage with a note outside their range, or change a passage's music.
  Reading a pitch's name and working out its height are only tested.
- The passage that's chosen from a part starts and ends at rests or the part's ends, and fits the time
  that the singer has left. It has no phrase twice, and none that's been requested. If the part has an
  unrequested phrase that fits, a passage is chosen. Adding up the time that's left, gathering the
  requested phrases and going through the pieces and voices are only tested.
- Each clip is cut from an accepted take, at a place with the same pitches, lengths and words as the
  part, and its times are right to the millisecond.
- A finished edit list has every sung note of the part in exactly one clip, in order, and no rest in
  any. That it does finish once every phrase has a take is only tested, as is finding the piece's
  passages for it.

**Checked at every change,** which isn't saved if it breaks one:
- No phrase of a piece is in two passages, and no reference is the take of two.
- A singer's open passages fit their range and their minutes, even after they change their offer.
- Only the director changes music and takes, and only a singer changes their own offer.

**Only tested:** the rest, including who may see what, the limits on a comfortable passage, corrections,
requests that arrive together, and crashes. Generated choirs play their edit lists back against the
score, and test/largest.py runs the built server on the most music that it allows.

**Nothing checks** that a recording has what the singer was asked for, in tempo. That's the director's ear.
