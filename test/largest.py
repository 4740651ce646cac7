#!/usr/bin/env python3
"""Takes a feature film, and the largest films allowed, through every route of the built server."""
import random
from harness import call, join_passages, running, sign_up


def check_subtitles(subtitles, passages, limits):
    shown, free_from = {}, 0
    for subtitle in subtitles:
        start, end, lines = subtitle["start_ms"], subtitle["end_ms"], subtitle["lines"]
        assert free_from <= start < end, subtitle
        free_from = end
        text = " ".join(lines)
        is_readable = (
            len(lines) <= limits["max_lines"]
            and max(map(len, lines)) <= limits["line_length"]
            and limits["min_duration_ms"] <= end - start <= limits["max_duration_ms"]
            and len(text) * 1000 <= limits["characters_per_second"] * (end - start)
        )
        assert is_readable or set(subtitle["flags"]) - {"cross_talk", "in_doubt", "reopened"}, subtitle
        shown.setdefault(subtitle["passage"], []).extend(text.split())
    assert shown == {passage["id"]: passage["translation"].split() for passage in passages}


def subtitle_a_film(title, limits, cuts, passages):
    print(title)
    film = call(owner, "POST", "/films", {"title": title, "limits": limits, "shot_changes_ms": cuts}, 201)
    path = "/films/" + film["id"]
    elder_id = call(owner, "POST", path + "/crew", {"name": "uqi", "role": "elder"}, 201)["id"]
    saved = call(owner, "POST", path + "/passages", {"passages": passages}, 201)["passages"]
    doubt = call(owner, "POST", path + "/doubts", {"expression": "sila"})
    assert call(owner, "POST", path + "/doubts", {"expression": "sila"}) == doubt
    sitting = call(owner, "POST", path + "/sittings", {"elder": elder_id, "minutes": 120}, 201)
    selected = [context["occurrence"]["id"] for context in sitting["topics"][0]["contexts"]]
    ruling = {"meaning": "m" * 2000, "occurrences": selected}
    call(elder, "POST", f"{path}/sittings/{sitting['id']}/rulings", ruling, 201)
    for route in ["passages", "doubts", "tasks", "sittings", "rulings", "subtitles.vtt"]:
        call(owner, "GET", f"{path}/{route}")
    call(owner, "DELETE", path + "/doubts?expression=sila", status=204)
    check_subtitles(call(owner, "GET", path + "/subtitles")["subtitles"], saved, film["limits"])
    return path


def add_film(title, passages):
    print(title)
    path = "/films/" + call(owner, "POST", "/films", {"title": title}, 201)["id"]
    return path, call(owner, "POST", path + "/passages", {"passages": passages}, 201)["passages"]


def split_in_a_full_film():
    path, saved = add_film("No room to split", [passage(i * 9, 9, "ii ai", "a " * 95) for i in range(10_000)])
    first = f"{path}/passages/{saved[0]['id']}"
    asked = {"revision": 1, "until_ms": 4, "speech": "ii", "translation": "a"}
    refusal = call(owner, "POST", path + "/passages", {"passages": [passage(0, 1, "ii", "")]}, 409)
    assert call(owner, "POST", first + "/split", asked, 409) == refusal
    assert call(owner, "GET", first) == saved[0]
    join_passages(owner, path, saved[-2], saved[-1])
    call(owner, "POST", first + "/split", asked, 201)

    # The store's rules search the film for the two passages when occurrences move.
    call(owner, "POST", path + "/doubts", {"expression": "ai", "passages": [saved[-4]["id"], saved[-3]["id"]]})
    join_passages(owner, path, saved[-4], saved[-3])
    moved = {**asked, "revision": 2, "until_ms": saved[-4]["end_ms"]}
    call(owner, "POST", f"{path}/passages/{saved[-4]['id']}/split", moved, 201)


def move_the_most_doubts():
    path, [whole] = add_film("The most doubts to move", [passage(0, 9, "ii" + " a" * 1_300, "")])
    marked = call(owner, "POST", path + "/doubts", {"expression": "a"})
    asked = {"revision": 1, "until_ms": 4, "speech": "ii"}
    parts = call(owner, "POST", f"{path}/passages/{whole['id']}/split", asked, 201)["passages"]
    assert join_passages(owner, path, *parts)["occurrences"] == marked["occurrences"]


def respell(path, old, new, status=200):
    return call(owner, "POST", path + "/respell", {"from": old, "to": new}, status)


def respell_in_a_full_film():
    path, saved = add_film("The most places to respell", [passage(i * 9, 9, "ii", "a " * 99) for i in range(10_000)])
    call(owner, "POST", path + "/doubts", {"expression": "ii", "passages": [each["id"] for each in saved[:1_500]]})
    done = respell(path, "a", "b")
    assert done["replaced"] == 990_000 and [each["id"] for each in done["passages"]] == [each["id"] for each in saved]

    # It has just 2 MB of text.
    refusal = call(owner, "POST", path + "/passages", {"passages": [passage(0, 1, "ii", "")]}, 409)
    assert respell(path, "b", "bb", 409) == refusal
    assert call(owner, "GET", path + "/passages")["passages"] == done["passages"]


def respell_far_past_the_quota():
    path, saved = add_film("The most text that a respelling could make", [passage(i, 9, "", "") for i in range(10_000)])
    wording = {"revision": 1, "translation": "a " * 19, "shortened": "a " * 19}
    for each in saved:
        call(owner, "PUT", f"{path}/passages/{each['id']}/translation", wording)

    # Each text would fit, but together they'd have 76 MB, and twice that as JSON.
    longest = "b" + '"' * 199
    assert "2 MB" in respell(path, "a", longest, 409)["message"]
    call(owner, "PUT", f"{path}/passages/{saved[-1]['id']}/translation", {"revision": 2, "translation": "a " * 20})
    assert respell(path, "a", longest, 409)["error"] == "too_long"


def respell_the_most_near_misses():
    path, _ = add_film("The most near misses", [passage(i, 9, "", "." * 3_999 + "a") for i in range(500)])
    assert respell(path, "." * 199 + "a", "b")["replaced"] == 500
    path, _ = add_film("The most matches inside a word", [passage(i, 9, "", "a" * 4_000) for i in range(500)])
    assert respell(path, "a" * 200, "b")["replaced"] == 0


def respell_the_most_doubts():
    path, _ = add_film("The most doubts to respell around", [passage(i, 9, "a " * 700, "Yes") for i in range(3)])
    call(owner, "POST", path + "/doubts", {"expression": "a"})
    assert respell(path, "Yes", "No")["replaced"] == 3


def respell_among_invisible_characters():
    text = "\u00ad" * 999 + "a" + "\u00ad" * 999
    path, _ = add_film("The most invisible characters to pass over", [passage(i * 2_000, 2_000, "", text) for i in range(500)])
    assert respell(path, "a", "b")["replaced"] == 500
    assert call(owner, "GET", path + "/tasks")["is_finished"]
    assert len(call(owner, "GET", path + "/subtitles")["subtitles"]) == 500


def book_after_the_most_repeats():
    path, _ = add_film("The most to book again", [passage(i * 9, 9, f"sila{i % 50}", "a " * 95) for i in range(9_500)])
    elder_id = call(owner, "POST", path + "/crew", {"name": "uqi", "role": "elder"}, 201)["id"]
    for number in range(50):
        call(owner, "POST", path + "/doubts", {"expression": f"sila{number}"})

    # A sitting has time for just one expression, so each is new once before the first comes again.
    for number in range(51):
        sitting = call(owner, "POST", path + "/sittings", {"elder": elder_id, "minutes": 120}, 201)
        assert [topic["expression"] for topic in sitting["topics"]] == [f"sila{number % 50}"]
        call(owner, "POST", f"{path}/sittings/{sitting['id']}/close", status=204)


def change_one_passage_in_a_full_film():
    path, saved = add_film("The longest texts to save", [passage(i * 9, 9, "sila", "a " * 95) for i in range(9_500)])
    call(owner, "POST", path + "/doubts", {"expression": "sila"})
    last = f"{path}/passages/{saved[-1]['id']}"
    call(owner, "PUT", last + "/translation", {"revision": 1, "translation": "a" * 4_000, "shortened": "b" * 4_000})
    assert call(owner, "PUT", last + "/translation", {"revision": 2, "translation": "a" * 4_000})["shortened"]
    call(owner, "PATCH", last, {"revision": 3, "speaker": "A" * 200})
    call(owner, "DELETE", last + "?revision=4", status=204)


def passage(start, length, speech, translation):
    return {"start_ms": start, "end_ms": start + length, "speech": speech, "translation": translation}


def prose(count):
    return " ".join(random.choices("we went out on the ice, and waited. ᓯᓚ hunting".split(), k=count))


random.seed(1)
with running() as server:
    owner, elder = sign_up("ann"), sign_up("uqi")
    feature = subtitle_a_film(
        "Three hours of interviews",
        {},
        random.sample(range(10_800_000), 2_000),
        [passage(i * 5_400, random.randint(500, 6_000), "sila ᓯᑯ", prose(random.randint(1, 22))) for i in range(2_000)],
    )
    most = subtitle_a_film(
        "The most passages, shot changes and doubts, and a subtitle for each letter",
        {"line_length": 1, "max_lines": 1},
        list(range(0, 86_400_000, 4_320)),
        [passage(i * 8_000, 7_000, "sila" if i < 9_800 else "siku", "a " * 98) for i in range(10_000)],
    )
    call(owner, "POST", most + "/passages", {"passages": [passage(0, 1, "ii", "")]}, 409)
    # It has just 2 MB of text, and a join adds a space.
    assert "2 MB" in join_passages(owner, most, *call(owner, "GET", most + "/passages")["passages"][-2:], 409)["message"]
    call(owner, "DELETE", most, status=204)
    subtitle_a_film(
        "The most ways to divide the text",
        {"line_length": 120, "max_lines": 4, "characters_per_second": 100, "max_duration_ms": 60_000},
        [],
        [passage(i * 60_000, 50_000, "sila", "a " * 2_000) for i in range(499)],
    )
    subtitle_a_film(
        "The most speech to search", {}, [], [passage(i, 9, "sila " + "A " * 1_995, "Yes") for i in range(500)]
    )
    subtitle_a_film(
        "The most speech to search, with no spaces, and all of it talked over",
        {},
        [],
        [passage(i, 9_000, "sila," + "A," * 1_995, "Yes") for i in range(500)],
    )
    subtitle_a_film("The most doubts in one passage", {}, [], [passage(0, 9, "sila " * 800, "Yes")])
    split_in_a_full_film()
    move_the_most_doubts()
    respell_the_most_near_misses()
    respell_the_most_doubts()
    respell_in_a_full_film()
    respell_far_past_the_quota()
    respell_among_invisible_characters()
    book_after_the_most_repeats()
    change_one_passage_in_a_full_film()

    before = call(owner, "GET", feature + "/subtitles.vtt")
    print(*[line for line in open(f"/proc/{server.pid}/status") if "VmHWM" in line])

with running() as server:
    assert call(owner, "GET", feature + "/subtitles.vtt") == before, "the film didn't outlast a kill"
    server.terminate()
    assert server.wait(20) == 0, "the server didn't stop cleanly"
