#!/usr/bin/env python3
"""Opens films that earlier versions saved.

before_joins.tar.gz was written by the program at commit 078ba57, when a sitting named the passage of
each occurrence. Ann's film has the passages `siku sila` and `una sila`, and both places of `sila` are
in Uqi's open sitting. The first has the ruling "The air", which Ann has settled.

before_blanks.tar.gz was written at commit 589adb4, which took invisible characters for text.
"""
import json, os, shutil, subprocess, urllib.error, urllib.request


def start():
    server = subprocess.Popen([os.environ["PROGRAM"]], stdout=subprocess.PIPE)
    assert server.stdout.readline(), "the server didn't start"
    return server


def unpack(name):
    shutil.rmtree("data", ignore_errors=True)
    subprocess.run(["tar", "-xzf", os.path.join(os.path.dirname(__file__), name)], check=True)


def call(token, path, body=None, refusal=None, method=None):
    headers = {"content-type": "application/json"}
    if token:
        headers["authorization"] = "Bearer " + token
    data = None if body is None else json.dumps(body).encode()
    request = urllib.request.Request(os.environ["URL"] + path, data, headers, method=method)
    try:
        reply = json.load(urllib.request.urlopen(request))
    except urllib.error.HTTPError as refused:
        reply = json.load(refused)
    assert reply.get("error") == refusal, (path, reply)
    return reply


def log_in(name):
    return call(None, "/login", {"name": name, "password": "a long password"})["token"]


def occurrences_in(sitting):
    return [context["occurrence"] for context in call(uqi, sitting)["topics"][0]["contexts"]]


def meanings(occurrences):
    return [each.get("ruling", {}).get("meaning") for each in occurrences]


unpack("before_joins.tar.gz")
server = start()
try:
    ann, uqi = log_in("ann"), log_in("uqi")
    film = "/films/" + call(ann, "/films")["films"][0]["id"]
    sitting = f"{film}/sittings/" + call(ann, film + "/sittings")["sittings"][0]["id"]
    first, second = call(ann, film + "/passages")["passages"]
    booked = occurrences_in(sitting)
    assert booked == first["occurrences"] + second["occurrences"]
    assert meanings(booked) == ["The air", None]

    asked = {"revision": first["revision"], "next": second["id"], "next_revision": second["revision"]}
    call(ann, film + "/doubts", {"expression": "sila una"}, refusal="not_spoken")
    joined = call(ann, f"{film}/passages/{first['id']}/join", asked)
    assert joined["speech"] == "siku sila una sila"
    assert [(each["id"], each["before"]) for each in joined["occurrences"]] == [
        (booked[0]["id"], "siku "),
        (booked[1]["id"], "siku sila una "),
    ]
    assert meanings(joined["occurrences"]) == ["The air", None]

    server.kill()
    server.wait()
    server = start()
    assert occurrences_in(sitting) == joined["occurrences"]
    call(uqi, sitting + "/rulings", {"meaning": "The world", "occurrences": [booked[1]["id"]]})
    ruled = occurrences_in(sitting)
    assert meanings(ruled) == ["The air", "The world"]
    assert [each["awaits_review"] for each in ruled] == [False, True]
    assert [(task["job"], task["passage"]["id"]) for task in call(ann, film + "/tasks")["tasks"]] == [
        ("review", first["id"])
    ]
    assert len(call(ann, film + "/doubts", {"expression": "sila una"})["occurrences"]) == 1

    server.kill()
    server.wait()
    unpack("before_blanks.tar.gz")
    server = start()
    ann = log_in("ann")
    film = "/films/" + call(ann, "/films")["films"][0]["id"]
    passages = call(ann, film + "/passages")["passages"]
    assert [(each["translation"], each["shortened"]) for each in passages] == [
        ("We left.", "\u200e"),
        ("\u200e \u00ad", ""),
        ("\u200e", "Yes."),
    ]
    assert [each["lines"] for each in call(ann, film + "/subtitles")["subtitles"]] == [["We left."], ["Yes."]]
    assert [(task["job"], task["passage"]) for task in call(ann, film + "/tasks")["tasks"]] == [
        ("translate", passages[1]),
        ("translate", passages[2]),
    ]
    unchanged = {"revision": 2, "translation": "\u200e"}
    saved = call(ann, f"{film}/passages/{passages[2]['id']}/translation", unchanged, method="PUT")
    assert saved["shortened"] == "Yes."
finally:
    server.kill()
