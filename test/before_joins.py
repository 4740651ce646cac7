#!/usr/bin/env python3
"""Opens a film that was saved when a sitting named the passage of each occurrence.

The program at commit 078ba57 wrote before_joins.tar.gz. Ann's film has the passages `siku sila` and
`una sila`, and both places of `sila` are in Uqi's open sitting. The first has the ruling "The air",
which Ann has settled.
"""
from harness import call, join_passages, log_in, running, unpack


def occurrences_in(sitting):
    return [context["occurrence"] for context in call(uqi, "GET", sitting)["topics"][0]["contexts"]]


def meanings(occurrences):
    return [each.get("ruling", {}).get("meaning") for each in occurrences]


unpack("before_joins.tar.gz")
with running():
    ann, uqi = log_in("ann"), log_in("uqi")
    film = "/films/" + call(ann, "GET", "/films")["films"][0]["id"]
    sitting = f"{film}/sittings/" + call(ann, "GET", film + "/sittings")["sittings"][0]["id"]
    first, second = call(ann, "GET", film + "/passages")["passages"]
    booked = occurrences_in(sitting)
    assert booked == first["occurrences"] + second["occurrences"]
    assert meanings(booked) == ["The air", None]

    assert call(ann, "POST", film + "/doubts", {"expression": "sila una"}, 409)["error"] == "not_spoken"
    joined = join_passages(ann, film, first, second)
    assert joined["speech"] == "siku sila una sila"
    assert [(each["id"], each["before"]) for each in joined["occurrences"]] == [
        (booked[0]["id"], "siku "),
        (booked[1]["id"], "siku sila una "),
    ]
    assert meanings(joined["occurrences"]) == ["The air", None]

# The server has been killed, and starts again.
with running():
    assert occurrences_in(sitting) == joined["occurrences"]
    call(uqi, "POST", sitting + "/rulings", {"meaning": "The world", "occurrences": [booked[1]["id"]]}, 201)
    ruled = occurrences_in(sitting)
    assert meanings(ruled) == ["The air", "The world"]
    assert [each["awaits_review"] for each in ruled] == [False, True]
    tasks = call(ann, "GET", film + "/tasks")["tasks"]
    assert [(task["job"], task["passage"]["id"]) for task in tasks] == [("review", first["id"])]
    assert len(call(ann, "POST", film + "/doubts", {"expression": "sila una"})["occurrences"]) == 1
