#!/usr/bin/env python3
"""Starts the built server on the most takes that its limits allow, and on data that's over them.

Parts may be entered until a piece's passages hold 100,000 notes and the choir's 600,000, and all of
the parts may then be sung. So a piece can end with 180,000 and the choir with 1,100,000. It takes
about 3 GB of memory. Run `stet build` and then `slow/fullest.py`, from the project's top.
"""
import contextlib
import os
import shutil
import subprocess
import sys
import tempfile

sys.path.append("test")
from choir import ONE_NOTE, call, join, log_in_director, offer, print_times, start

os.environ.update(PROGRAM="tmp/main", PORT="8091", URL="http://127.0.0.1:8091")


@contextlib.contextmanager
def choir_with(shapes):
    """Yields the director, a singer and the first piece. seed.stet.in says what a shape is."""
    with tempfile.TemporaryDirectory(dir="tmp") as folder:
        os.environ["DATA"] = f"{folder}/data"
        seed = shutil.copy("slow/seed.stet.in", f"{folder}/seed.stet")
        subprocess.run(["stet", "run", seed, "--", *shapes], check=True)
        server = start()
        try:
            director, singer = log_in_director(), join("ann")
            offer(singer)
            yield director, singer, "/pieces/" + call("list pieces", singer, "GET", "/pieces")["pieces"][0]["id"]
        finally:
            server.kill()
            server.wait()


def discard_a_take(director):
    oldest = call("list passages", director, "GET", "/passages")["passages"][0]["id"]
    call("discard", director, "DELETE", f"/passages/{oldest}", status=204)


def at_the_limits(passage_size):
    shapes = [f"16,20,{passage_size},2000"] + [f"16,20,{passage_size},40"] * 5 + [f"4,0,{passage_size},40"]
    with choir_with(shapes) as (director, singer, piece):
        assert call("ask", singer, "POST", "/passages", status=409)["error"] == "no_work"
        edit_list = call("edit list", singer, "GET", f"{piece}/parts/0/edit-list")
        assert edit_list["finished"] and len(edit_list["clips"]) == 5000

        discard_a_take(director)
        call("ask", singer, "POST", "/passages", status=201)
        assert call("enter part", director, "PUT", f"{piece}/parts/0", ONE_NOTE, 409)["error"] == "conflict"
        assert len(call("delete part", director, "DELETE", f"{piece}/parts/0")["withdrawn"]) == 1
        call("delete piece", director, "DELETE", piece, status=204)


def over_the_limits():
    with choir_with(["1,219,5000,40"]) as (director, _, piece):
        assert call("enter part", director, "PUT", f"{piece}/parts/0", ONE_NOTE, 409)["error"] == "conflict"
        for _ in range(200):
            discard_a_take(director)
        call("enter part", director, "PUT", f"{piece}/parts/0", ONE_NOTE)


at_the_limits(passage_size=1)
at_the_limits(passage_size=5000)
over_the_limits()
print_times()
