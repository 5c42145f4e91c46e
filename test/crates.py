#!/usr/bin/env python3
"""Runs the built server with the largest crates, on run.py's station of 100,000 tracks, and kills it once."""
import json
import random
import re

import run
from run import add_tracks, busy_station, call, start, take_early_sets, take_suggestions

LONGEST_NAMES = [f"{n:0300}" for n in range(200)]
IDS = [f"{n:064}" for n in range(2000)]
CRATE = {"name": LONGEST_NAMES[0], "tracks": IDS} | dict.fromkeys(["artists", "tags", "except_artists"], LONGEST_NAMES)


def log_in(name):
    run.token = call("POST", "/login", {"name": name, "password": "a long password"})["token"]


def in_escapes(value):
    """The longest way to write a value's texts in JSON."""
    def escape(quoted):
        return '"' + "".join(f"\\u{ord(c):04x}" for c in quoted[1]) + '"'

    return re.sub(r'"(\w+)"', escape, json.dumps(value)).encode()


def suggest_from_crates(tracks, path, order):
    """Gives every track ten tags, and tries a full crate that has few of them, and one that has most."""
    rng = random.Random(2)
    genres = [f"Genre {n}" for n in range(200)]
    add_tracks([track | {"tags": rng.sample(genres, 10)} for track in tracks])
    listed, excepted = rng.sample(tracks, 2000), [f"Artist {n}" for n in range(200, 400)]
    narrow = {"name": "Mine", "tracks": [track["id"] for track in listed], "except_artists": excepted}
    narrow |= {"artists": LONGEST_NAMES, "tags": LONGEST_NAMES}
    wide = narrow | {"artists": [f"Artist {n}" for n in range(200)], "tags": genres}
    for name, crate, named in [("narrow crate", narrow, listed), ("wide crate", wide, tracks)]:
        expected = {track["id"] for track in named if set(track["artists"]).isdisjoint(excepted)}
        query = "&crate=" + call("POST", "/crates", crate)["id"]
        page = call("GET", f"/tracks?limit=200{query}", label=f"{name}, page")["tracks"]
        assert [track["id"] for track in page] == sorted(expected)[:200]
        filled = take_suggestions(name, path, order, query)
        assert {item["track"]["id"] for item in filled["items"][len(order):]} <= expected
        assert take_early_sets(name, path, order, query) == [0, 0]


def many_crates():
    """220 of the largest crate, which is more than one change could rewrite. Returns the path of one."""
    add_tracks([{"id": id, "title": "Song", "artists": ["Long"], "seconds": 9, "explicit": False} for id in IDS])
    presenters = [call("POST", "/presenters", {"name": f"dj{n}", "password": "a long password"}) for n in range(11)]
    for presenter in presenters:
        log_in(presenter["name"])
        paths = ["/crates/" + call("POST", "/crates", CRATE)["id"] for _ in range(20)]
    assert call("PUT", paths[0], in_escapes(CRATE), "largest crate, all in escapes").items() >= CRATE.items()

    log_in("dee")
    call("DELETE", f"/tracks/{IDS[0]}", label="a track in 220 crates, delete")
    call("DELETE", f"/presenters/{presenters[0]['id']}", label="an account with 20 crates, remove")
    return paths[0]


server = start()
try:
    log_in("dee")
    suggest_from_crates(*busy_station())
    crate_path = many_crates()

    server.kill()
    server.wait()
    server = start()
    assert call("GET", crate_path).items() >= (CRATE | {"tracks": IDS[1:]}).items()
    assert len(call("GET", "/crates", label="202 crates, list")["crates"]) == 202
finally:
    server.kill()
