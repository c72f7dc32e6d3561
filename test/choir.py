"""What the scripts share. PROGRAM is the built server, and PORT and URL say where it's to listen."""
import json
import os
import subprocess
import time
import urllib.error
import urllib.request

SETTINGS = {"DIRECTOR_NAME": "director", "DIRECTOR_PASSWORD": "a long password", "JOIN_CODE": "psalm 150"}
ONE_NOTE = {"notes": [{"pitch": "C4", "beats": 1, "words": "a"}]}
slowest = {}


def start():
    began = time.monotonic()
    server = subprocess.Popen([os.environ["PROGRAM"]], env=os.environ | SETTINGS, stdout=subprocess.PIPE)
    assert server.stdout.readline(), "the server didn't start"
    slowest["start"] = time.monotonic() - began
    return server


def call(name, token, method, path, body=None, status=200):
    headers = {"content-type": "application/json"}
    if token:
        headers["authorization"] = f"Bearer {token}"
    data = None if body is None else json.dumps(body).encode()
    request = urllib.request.Request(os.environ["URL"].rstrip("/") + path, data, headers, method=method)
    began = time.monotonic()
    try:
        reply = urllib.request.urlopen(request, timeout=60)
    except urllib.error.HTTPError as refusal:
        reply = refusal
    text = reply.read()
    slowest[name] = max(slowest.get(name, 0), time.monotonic() - began)
    assert reply.status == status, f"{name}: {reply.status} {text[:200]}"
    return json.loads(text) if text else None


def join(name):
    joining = {"name": name, "password": "another password", "code": SETTINGS["JOIN_CODE"]}
    return call("join", None, "POST", "/join", joining, 201)["token"]


def log_in_director():
    login = {"name": "director", "password": SETTINGS["DIRECTOR_PASSWORD"]}
    return call("log in", None, "POST", "/login", login)["token"]


def offer(singer, lowest="C3"):
    body = {"range": {"lowest": lowest, "highest": "C6"}, "minutes": 10_000}
    return call("offer", singer, "PUT", "/me/offer", body)


def add_piece(director):
    return call("add piece", director, "POST", "/pieces", {"title": "Hymn", "tempo": 400}, 201)["id"]


def print_times():
    for name, seconds in slowest.items():
        print(f"{name}: {seconds:.3f} s at most")
