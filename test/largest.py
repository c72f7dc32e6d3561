#!/usr/bin/env python3
"""Runs the built server on the most music that it allows, and kills it to see that it's all saved.

Every phrase is one note with the longest words, and no two are alike, which is the most work for
the server. PROGRAM is the server, and PORT and URL say where it's to listen.
"""
import json
import os
import subprocess
import time
import urllib.error
import urllib.request

PARTS, PARTS_PER_PIECE, PHRASES_PER_PART = 100, 16, 2500
SETTINGS = {"DIRECTOR_NAME": "director", "DIRECTOR_PASSWORD": "a long password", "JOIN_CODE": "psalm 150"}
slowest = {}


def start():
    began = time.monotonic()
    server = subprocess.Popen([os.environ["PROGRAM"]], env=os.environ | SETTINGS, stdout=subprocess.PIPE)
    assert server.stdout.readline(), "the server didn't start"
    slowest["start"] = time.monotonic() - began
    return server


def call(name, token, method, path, body=None, status=200):
    headers = {"content-type": "application/json"}
    if token:
        headers["authorization"] = f"Bearer {token}"
    data = None if body is None else json.dumps(body).encode()
    request = urllib.request.Request(os.environ["URL"].rstrip("/") + path, data, headers, method=method)
    began = time.monotonic()
    try:
        reply = urllib.request.urlopen(request, timeout=60)
    except urllib.error.HTTPError as refusal:
        reply = refusal
    text = reply.read()
    slowest[name] = max(slowest.get(name, 0), time.monotonic() - began)
    assert reply.status == status, f"{name}: {reply.status} {text[:200]}"
    return json.loads(text) if text else None


def part(number):
    notes = []
    for phrase in range(PHRASES_PER_PART):
        notes.append({"pitch": "C4", "beats": "1/64", "words": f"{number} {phrase}".rjust(100, "a")})
        notes.append({"pitch": "rest", "beats": "1/64"})
    return {"notes": notes}


def offer(singer, lowest):
    body = {"range": {"lowest": lowest, "highest": "C5"}, "minutes": 10_000}
    return call("offer", singer, "PUT", "/me/offer", body)


def enter_music(director):
    pieces = []
    for number in range(PARTS):
        if number % PARTS_PER_PIECE == 0:
            piece = call("add piece", director, "POST", "/pieces", {"title": "Hymn", "tempo": 400}, 201)
            pieces.append(f"/pieces/{piece['id']}")
        call("enter part", director, "PUT", f"{pieces[-1]}/parts/{number}", part(number))
    one_more = {"notes": [{"pitch": "C4", "beats": 1}]}
    call("enter part", director, "PUT", f"{pieces[-1]}/parts/extra", one_more, 409)
    return pieces


def record_everything(director, singer):
    offer(singer, "D4")
    call("ask", singer, "POST", "/passages", status=409)
    offer(singer, "C4")
    passages = [call("ask", singer, "POST", "/passages", status=201)["id"] for _ in range(PARTS)]
    call("ask", singer, "POST", "/passages", status=409)
    assert offer(singer, "B3")["withdrawn"] == []
    assert call("list passages", director, "GET", "/passages?limit=200")["passages"]
    for passage in passages:
        call("accept", director, "PUT", f"/passages/{passage}/take", {"reference": passage.rjust(2000, "a")})


def main():
    server = start()
    try:
        login = {"name": "director", "password": SETTINGS["DIRECTOR_PASSWORD"]}
        director = call("log in", None, "POST", "/login", login)["token"]
        joining = {"name": "ann", "password": "another password", "code": SETTINGS["JOIN_CODE"]}
        singer = call("join", None, "POST", "/join", joining, 201)["token"]
        pieces = enter_music(director)
        record_everything(director, singer)

        server.kill()
        server.wait()
        server = start()
        edit_list = call("edit list", singer, "GET", f"{pieces[0]}/parts/0/edit-list")
        assert edit_list["finished"]
        assert [clip["notes"]["from"] for clip in edit_list["clips"]] == list(range(0, 5000, 2))

        call("correct part", director, "PUT", f"{pieces[0]}/parts/0", part(PARTS))
        call("ask", singer, "POST", "/passages", status=201)
        assert len(offer(singer, "D4")["withdrawn"]) == 1
        call("delete piece", director, "DELETE", pieces[0], status=204)

        server.terminate()
        assert server.wait(30) == 0, "the server didn't stop cleanly"
    finally:
        server.kill()
        for name, seconds in slowest.items():
            print(f"{name}: {seconds:.3f} s at most")


main()
