#!/usr/bin/env python3
"""Opens a film that was saved when invisible characters were taken for text.

The program at commit 589adb4 wrote before_blanks.tar.gz.
"""
from harness import call, log_in, running, unpack

unpack("before_blanks.tar.gz")
with running():
    ann = log_in("ann")
    film = "/films/" + call(ann, "GET", "/films")["films"][0]["id"]
    passages = call(ann, "GET", film + "/passages")["passages"]
    assert [(each["translation"], each["shortened"]) for each in passages] == [
        ("We left.", "\u200e"),
        ("\u200e \u00ad", ""),
        ("\u200e", "Yes."),
    ]
    subtitles = call(ann, "GET", film + "/subtitles")["subtitles"]
    assert [each["lines"] for each in subtitles] == [["We left."], ["Yes."]]
    assert [(task["job"], task["passage"]) for task in call(ann, "GET", film + "/tasks")["tasks"]] == [
        ("translate", passages[1]),
        ("translate", passages[2]),
    ]
    unchanged = {"revision": 2, "translation": "\u200e"}
    saved = call(ann, "PUT", f"{film}/passages/{passages[2]['id']}/translation", unchanged)
    assert saved["shortened"] == "Yes."
