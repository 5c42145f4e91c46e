#!/usr/bin/env python3
"""Runs the built server with the largest crates, on the station of 100,000 tracks, and kills it once."""
import json
import random
import re

from support.checks import take_early_sets, take_suggestions
from support.server import DIRECTOR, PASSWORD, Server
from support.stations import busy_station

LONGEST_NAMES = [f"{n:0300}" for n in range(200)]
IDS = [f"{n:064}" for n in range(2000)]
CRATE = {"name": LONGEST_NAMES[0], "tracks": IDS} | dict.fromkeys(["artists", "tags", "except_artists"], LONGEST_NAMES)


def in_escapes(value):
    """The longest way to write a value's texts in JSON."""
    def escape(quoted):
        return '"' + "".join(f"\\u{ord(c):04x}" for c in quoted[1]) + '"'

    return re.sub(r'"(\w+)"', escape, json.dumps(value)).encode()


def suggest_from_crates(server, tracks, path, order):
    """Gives every track ten tags, and tries a full crate that has few of them, and one that has most."""
    rng = random.Random(2)
    genres = [f"Genre {n}" for n in range(200)]
    server.add_tracks([track | {"tags": rng.sample(genres, 10)} for track in tracks])
    listed, excepted = rng.sample(tracks, 2000), [f"Artist {n}" for n in range(200, 400)]
    narrow = {"name": "Mine", "tracks": [track["id"] for track in listed], "except_artists": excepted}
    narrow |= {"artists": LONGEST_NAMES, "tags": LONGEST_NAMES}
    wide = narrow | {"artists": [f"Artist {n}" for n in range(200)], "tags": genres}
    for track in listed[:100]:  # These are still on the crates' pages.
        server.call("PUT", f"/withdrawn-tracks/{track['id']}")

    for name, crate, named in [("narrow crate", narrow, listed), ("wide crate", wide, tracks)]:
        expected = {track["id"] for track in named if set(track["artists"]).isdisjoint(excepted)}
        query = "&crate=" + server.call("POST", "/crates", crate)["id"]
        page = server.call("GET", f"/tracks?limit=200{query}", label=f"{name}, page")["tracks"]
        assert [track["id"] for track in page] == sorted(expected)[:200]
        filled = take_suggestions(server, name, path, order, query)
        assert {item["track"]["id"] for item in filled["items"][len(order):]} <= expected
        assert take_early_sets(server, name, path, order, query) == [0, 0]


def many_crates(server):
    """220 of the largest crate, which is more than one change could rewrite. Returns the path of one."""
    server.add_tracks([{"id": id, "title": "Song", "artists": ["Long"], "seconds": 9, "explicit": False} for id in IDS])
    presenters = [server.call("POST", "/presenters", {"name": f"dj{n}", "password": PASSWORD}) for n in range(11)]
    for presenter in presenters:
        server.log_in(presenter["name"])
        paths = ["/crates/" + server.call("POST", "/crates", CRATE)["id"] for _ in range(20)]
    assert server.call("PUT", paths[0], in_escapes(CRATE), "largest crate, all in escapes").items() >= CRATE.items()

    server.log_in(DIRECTOR)
    server.call("DELETE", f"/tracks/{IDS[0]}", label="a track in 220 crates, delete")
    server.call("DELETE", f"/presenters/{presenters[0]['id']}", label="an account with 20 crates, remove")
    return paths[0]


with Server() as server:
    suggest_from_crates(server, *busy_station(server))
    crate_path = many_crates(server)

    server.crash_and_restart()
    assert server.call("GET", crate_path).items() >= (CRATE | {"tracks": IDS[1:]}).items()
    assert len(server.call("GET", "/crates", label="202 crates, list")["crates"]) == 202
