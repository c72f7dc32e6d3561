// Reading how to join the takes of a part.
import server/scenarios { Reply }
import ./choir {
  accept, add_piece, ask_and_get, ask_for, finish_track, log_in, put_part, volunteer, with_server,
}

with scenarios

test "an edit list is finished once every phrase has a take, from any voice of the piece" {
  with_server(() => {
    (director, ann) = (log_in("director"), volunteer("ann", "G3", "C5"))
    hymn = add_piece(director, "Hymn")
    alto = put_part(director, hymn, "alto", "C4:1:Sing rest G3:2:low")
    tenor = put_part(director, hymn, "tenor", "rest:4 G3:2:low rest C4:1:Sing")
    elsewhere = put_part(director, add_piece(director, "Psalm"), "alto", "C4:1:Sing")
    passage = ask_and_get(ann, "C4:1:Sing rest G3:2:low")
    waiting = ann.get("{alto}/edit-list")
    expect waiting.json_at("finished") == "false"
      and passage.ends_with(waiting.text_at("missing.1.passage"))

    _ = accept(director, passage, "ann.wav", 500)
    list = ann.get("{tenor}/edit-list")
    expect list.json_at("finished") == "true" and list.int_at("clips.size") == 2
    expect list.text_at("clips.0.reference") == "ann.wav"
      and list.json_at("clips.0.notes") == `{"from":1,"to":2}`
    expect list.int_at("clips.0.at_ms") == 4_000 and list.int_at("clips.0.take_from_ms") == 2_500
    expect ann.get("{elsewhere}/edit-list").int_at("clips.size") == 0
    expect ann.get("{hymn}/parts/bass/edit-list").status() == 404

    expect director.delete(passage).status() == 204
    expect ann.get("{tenor}/edit-list").json_at("finished") == "false"
  })
}

// When an entry of an edit list begins and ends in the track.
fn times(list: Reply, entry: Str) -> (Int, Int) {
  at_ms = list.int_at("{entry}.at_ms")
  (at_ms, at_ms + list.int_at("{entry}.duration_ms"))
}

test "two pieces with the same notes each have their own takes, and times at their own tempo" {
  with_server(() => {
    (director, ann) = (log_in("director"), volunteer("ann", "C4", "C5"))
    music = "rest:2 C4 rest D4:3 rest:8 G5 rest"
    slow = put_part(director, add_piece(director, "Slow", 20), "alto", music)
    fast = put_part(director, add_piece(director, "Fast", 90), "alto", music)
    _ = accept(director, ask_and_get(ann, "C4 rest D4:3"), "slow.wav", 500)
    expect ann.get("{fast}/edit-list").int_at("clips.size") == 0
    _ = accept(director, ask_and_get(ann, "C4 rest D4:3"), "fast.wav", 100)

    // A beat is three seconds.
    slow_list = ann.get("{slow}/edit-list")
    expect slow_list.int_at("duration_ms") == 51_000
    expect times(slow_list, "clips.1") == (12_000, 21_000)
    expect times(slow_list, "missing.0") == (45_000, 48_000)
    expect slow_list.text_at("clips.1.reference") == "slow.wav"
    expect slow_list.int_at("clips.1.take_from_ms") == 6_500

    // A beat is two thirds of a second, and times are rounded up.
    fast_list = ann.get("{fast}/edit-list")
    expect fast_list.int_at("duration_ms") == 11_334
    expect times(fast_list, "clips.1") == (2_667, 4_667)
    expect times(fast_list, "missing.0") == (10_000, 10_667)
    expect fast_list.text_at("clips.1.reference") == "fast.wav"
    expect fast_list.int_at("clips.1.take_from_ms") == 1_434
  })
}

test "phrases only share a take if they're spelled and punctuated alike" {
  with_server(() => {
    (director, ann) = (log_in("director"), volunteer("ann", "C3", "C6"))
    unlike = "F#4:1:Lord rest Gb4:1:Lord rest F#4:1:Lord,"
    alto = put_part(director, add_piece(director, "Hymn"), "alto", "{unlike} rest F#4:1:Lord")
    passage = ask_and_get(ann, unlike)
    expect ann.get(passage).int_at("duration_ms") == 5_000 and ask_for(ann, "") == "409 no_work"
    expect finish_track(director, alto, passage) == [0, 2_000, 4_000, 0]
  })
}
