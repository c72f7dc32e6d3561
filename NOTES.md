# Notes

## Open questions

- **Is one server for one choir?** Assumed so. It has one director, and singers join with a code that
  she gives them.
- **What do a singer's minutes count?** Assumed: the length of the music, with the rests inside a
  passage. Time for learning it, or for second tries, isn't added.
- **What is comfortable?** Assumed: up to a minute of music, with no rest of over four beats. A longer
  stretch with no rest can't be cut, so it's asked for whole, of someone who has the minutes. A hymn
  that's printed without rests needs its breaths entered as short rests.
- **How far does "repeated music" reach?** Assumed: whole phrases, from rest to rest, in any voice of
  one piece. So a unison phrase is sung once for all its voices. Two pieces never share a take.
- **Are F#4 and Gb4 identical? Are "Lord" and "Lord,"?** Assumed not. Music is compared as it's
  written, since asking twice does less harm than using the wrong take.

## Rules that must always hold

1. No singer gets a note outside their stated range.
2. No singer is asked for more minutes than they offered.
3. A passage starts and ends at a rest, or at an end of the part.
4. Repeated music is requested only once.
5. Passages share a take only when their notes, rhythms and words are identical.
6. A finished edit list covers every sung note of the part exactly once and in order.
7. Only the director enters music and accepts takes.
