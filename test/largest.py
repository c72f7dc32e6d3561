#!/usr/bin/env python3
"""Runs the built server on the most music that it allows, and kills it to see that it's all saved.

Every phrase is one note with the longest words, and no two are alike, which is the most work for
the server. One piece is then replaced by a hymn, whose breaths make twice as many phrases.
"""
from choir import ONE_NOTE, add_piece, call, join, log_in_director, offer, print_times, start

PARTS, PARTS_PER_PIECE, PHRASES_PER_PART = 100, 16, 2500


def part(number):
    notes = []
    for phrase in range(PHRASES_PER_PART):
        notes.append({"pitch": "C4", "beats": "1/64", "words": f"{number} {phrase}".rjust(100, "a")})
        notes.append({"pitch": "rest", "beats": "1/64"})
    return {"notes": notes}


def enter_music(director):
    pieces = []
    for number in range(PARTS):
        if number % PARTS_PER_PIECE == 0:
            pieces.append(f"/pieces/{add_piece(director)}")
        call("enter part", director, "PUT", f"{pieces[-1]}/parts/{number}", part(number))
    call("enter part", director, "PUT", f"{pieces[-1]}/parts/extra", ONE_NOTE, 409)
    return pieces


def move_everything(director, passages):
    offer(join("bob"), "C4")
    bob = call("list singers", director, "GET", "/singers")["singers"][-1]["id"]
    for passage in passages:
        assert call("move", director, "PUT", f"/passages/{passage}/singer", {"singer": bob})["singer"] == bob


def record_everything(director, singer):
    offer(singer, "D4")
    call("ask", singer, "POST", "/passages", status=409)
    offer(singer, "C4")
    passages = [call("ask", singer, "POST", "/passages", status=201)["id"] for _ in range(PARTS)]
    call("ask", singer, "POST", "/passages", status=409)
    assert offer(singer, "B3")["withdrawn"] == []
    move_everything(director, passages)
    assert call("list passages", director, "GET", "/passages?limit=200")["passages"]
    for passage in passages:
        call("accept", director, "PUT", f"/passages/{passage}/take", {"reference": passage.rjust(2000, "a")})


def hymn_part(number, verses):
    def note(at):
        words = [f"{number} {verse} {at}".rjust(100, "a") for verse in range(verses)]
        return {"pitch": "C4", "beats": "1/64", "words": words, "breath": True}

    return {"verses": verses, "notes": [note(at) for at in range(5000 // verses)]}


def record_hymn(director, singer):
    piece = add_piece(director)
    parts = f"/pieces/{piece}/parts"
    for number in range(PARTS_PER_PIECE - 1):
        call("enter hymn", director, "PUT", f"{parts}/{number}", hymn_part(number, 1))
    hymn = hymn_part("last", 20)
    call("enter hymn", director, "PUT", f"{parts}/last", hymn)

    offer(singer, "C4")
    for verse in [1] * (PARTS_PER_PIECE - 1) + list(range(1, 21)):
        passage = call("ask for hymn", singer, "POST", f"/passages?piece={piece}", status=201)
        assert passage["verse"] == verse
        call("accept hymn", director, "PUT", f"/passages/{passage['id']}/take", {"reference": passage["id"]})
    call("ask for hymn", singer, "POST", "/passages", status=409)

    assert call("short hymn", singer, "GET", f"{parts}/last?short=true") == hymn
    assert len(call("full hymn", singer, "GET", f"{parts}/last")["notes"]) == 5000
    clips = call("hymn's edit list", singer, "GET", f"{parts}/last/edit-list")["clips"]
    assert [clip["verse"] for clip in clips] == [1 + at // 250 for at in range(5000)]
    assert all(a["at_ms"] + a["duration_ms"] == b["at_ms"] for a, b in zip(clips, clips[1:]))
    return piece


def main():
    server = start()
    try:
        director = log_in_director()
        singer = join("ann")
        pieces = enter_music(director)
        record_everything(director, singer)

        server.kill()
        server.wait()
        server = start()
        edit_list = call("edit list", singer, "GET", f"{pieces[0]}/parts/0/edit-list")
        assert edit_list["finished"]
        assert [clip["notes"]["from"] for clip in edit_list["clips"]] == list(range(0, 5000, 2))

        call("correct part", director, "PUT", f"{pieces[0]}/parts/0", part(PARTS))
        call("ask", singer, "POST", "/passages", status=201)
        assert len(offer(singer, "D4")["withdrawn"]) == 1
        call("delete piece", director, "DELETE", pieces[0], status=204)

        # The music is only at its limit again if every verse of the hymn counts.
        hymn = record_hymn(director, singer)
        call("enter part", director, "PUT", f"{pieces[-1]}/parts/extra", ONE_NOTE, 409)
        call("delete hymn", director, "DELETE", f"/pieces/{hymn}", status=204)

        server.terminate()
        assert server.wait(30) == 0, "the server didn't stop cleanly"
    finally:
        server.kill()
        print_times()


main()
