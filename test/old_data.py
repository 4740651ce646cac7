#!/usr/bin/env python3
"""Opens data that was saved when a sitting named the passage of each occurrence.

before_joins.tar.gz was written by the program at commit 078ba57. Ann's film has the passages
`siku sila` and `una sila`, and both places of `sila` are in Uqi's open sitting. The first has the
ruling "The air", which Ann has settled.
"""
import json, os, subprocess, urllib.request


def start():
    server = subprocess.Popen([os.environ["PROGRAM"]], stdout=subprocess.PIPE)
    assert server.stdout.readline(), "the server didn't start"
    return server


def call(token, path, body=None):
    headers = {"content-type": "application/json"}
    if token:
        headers["authorization"] = "Bearer " + token
    data = None if body is None else json.dumps(body).encode()
    return json.load(urllib.request.urlopen(urllib.request.Request(os.environ["URL"] + path, data, headers)))


def log_in(name):
    return call(None, "/login", {"name": name, "password": "a long password"})["token"]


def occurrences_in(sitting):
    return [context["occurrence"] for context in call(uqi, sitting)["topics"][0]["contexts"]]


def meanings(occurrences):
    return [each.get("ruling", {}).get("meaning") for each in occurrences]


subprocess.run(["tar", "-xzf", os.path.join(os.path.dirname(__file__), "before_joins.tar.gz")], check=True)
server = start()
try:
    ann, uqi = log_in("ann"), log_in("uqi")
    film = "/films/" + call(ann, "/films")["films"][0]["id"]
    sitting = f"{film}/sittings/" + call(ann, film + "/sittings")["sittings"][0]["id"]
    first, second = call(ann, film + "/passages")["passages"]
    booked = occurrences_in(sitting)
    assert booked == first["occurrences"] + second["occurrences"]
    assert meanings(booked) == ["The air", None]

    call(uqi, sitting + "/rulings", {"meaning": "The world", "occurrences": [booked[1]["id"]]})
    ruled = occurrences_in(sitting)
    assert meanings(ruled) == ["The air", "The world"]
    assert [each["awaits_review"] for each in ruled] == [False, True]
finally:
    server.kill()
