#!/usr/bin/env python3
"""Corrects the largest part again and again on the built server, with a take accepted each time,
until first one piece and then the whole choir reaches its limit on passages."""
import itertools
import os

from choir import ONE_NOTE, add_piece, call, join, log_in_director, offer, print_times, start

rounds = itertools.count()


def new_part():
    number = next(rounds)
    words = [f"{number} {at}".rjust(100, "a") for at in range(5000)]
    return {"notes": [{"pitch": "C4", "beats": "1/64", "words": text, "breath": True} for text in words]}


class Choir:
    def __init__(self):
        self.director, self.ann, self.bob = log_in_director(), join("ann"), join("bob")
        offer(self.ann)
        offer(self.bob)

    def enter(self, piece, voice, part, status=200):
        return call("enter part", self.director, "PUT", f"/pieces/{piece}/parts/{voice}", part, status)

    def expect_limit(self, piece, part, limit):
        refusal = self.enter(piece, "alto", part, 409)
        assert refusal["error"] == "conflict", refusal
        assert limit in refusal["message"] and "discard old takes" in refusal["message"].lower(), refusal

    def sing_round(self, piece):
        self.enter(piece, "alto", new_part())
        passage = call("ask", self.ann, "POST", f"/passages?piece={piece}", status=201)["id"]
        call("accept", self.director, "PUT", f"/passages/{passage}/take", {"reference": passage})
        return passage

    def give_bob_a_new_piece(self):
        piece = add_piece(self.director)
        self.enter(piece, "alto", ONE_NOTE)
        passage = call("ask anywhere", self.bob, "POST", "/passages", status=201)
        assert passage["piece"] == piece
        return piece, passage["id"]


def fill_a_piece(choir):
    piece = add_piece(choir.director)
    takes = [choir.sing_round(piece) for _ in range(21)]
    choir.expect_limit(piece, new_part(), "100,000")

    edit_list = call("edit list", choir.ann, "GET", f"/pieces/{piece}/parts/alto/edit-list")
    assert edit_list["finished"] and [clip["passage"] for clip in edit_list["clips"]] == takes[-1:] * 5000
    choir.give_bob_a_new_piece()

    call("discard", choir.director, "DELETE", f"/passages/{takes[0]}", status=204)
    choir.sing_round(piece)
    call("delete piece", choir.director, "DELETE", f"/pieces/{piece}", status=204)


def fill_the_choir(choir):
    pieces = [add_piece(choir.director) for _ in range(6)]
    for piece in pieces:
        for _ in range(20):
            choir.sing_round(piece)

    seventh, passage = choir.give_bob_a_new_piece()
    for piece in pieces + [seventh]:
        choir.expect_limit(piece, ONE_NOTE, "600,000")

    call("hand back", choir.bob, "DELETE", f"/passages/{passage}", status=204)
    choir.enter(seventh, "tenor", ONE_NOTE)


def main():
    for scene in fill_a_piece, fill_the_choir:
        os.environ["DATA"] = scene.__name__
        server = start()
        try:
            scene(Choir())
        finally:
            server.kill()
            server.wait()
    print_times()


main()
