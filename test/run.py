#!/usr/bin/env python3
"""Runs the built server on a large catalog and the largest orders, and kills it once."""
from support.checks import faults, take_early_sets, take_suggestions
from support.server import Server
from support.stations import LICENSE_LIMITS, MOST_LIMITS, WEEK, WEEKLY_LIMIT, add_dense_tracks, busy_station, dense_station


def fill_to_the_news(server, path, order):
    """With so many tracks, a set ends exactly at the news, under the license and under a weekly limit too."""
    for name, limits in [("license", LICENSE_LIMITS), ("weekly limit", LICENSE_LIMITS + [WEEKLY_LIMIT])]:
        server.set_rules(limits, 20)
        assert take_suggestions(server, name, path, order)["seconds_left"] == 0
        assert take_early_sets(server, name, path, order) == [0, 0]


def withdraw_suggestions(server, path, order):
    """Withdraws all that's suggested, several times over, and checks that others are offered each time."""
    server.submit(path, order)
    withdrawn = set()
    for _ in range(5):
        swaps = server.call("GET", f"{path}/order/1/replacements?limit=20")["replacements"]
        sets = server.call("GET", f"{path}/fills?max_tracks=8")["sets"]
        offered = {swap["track"]["id"] for swap in swaps} | {track["id"] for found in sets for track in found["tracks"]}
        assert len(swaps) == 20 and len(sets) == 3 and not offered & withdrawn
        for id in offered:
            server.call("PUT", f"/withdrawn-tracks/{id}")
        withdrawn |= offered
    assert server.call("GET", "/withdrawn-tracks")["tracks"] == sorted(withdrawn)


def overrun_dense_station(server, path):
    """Makes its tracks so long that only 18 of each show's air. A search for runs mustn't go through the rest."""
    add_dense_tracks(server, 200)
    assert ("past_news", 19) in faults(server.call("GET", f"{path}/order", label="overruns, check"))
    swaps = server.call("GET", f"{path}/order/1/replacements?limit=3", label="overruns, replacements")
    assert len(swaps["replacements"]) == 3


def long_names(server):
    """The most violations that a report can have, each naming 20 artists whose names are slow to compare."""
    artists = ["ᾄ" * 99 + f"{k:03}" for k in range(20)]
    server.add_tracks([{"id": "long", "title": "Song", "artists": artists, "seconds": 1, "explicit": False}])
    server.set_rules([], 0)
    path, order = server.add_shows(2031, 1, [["long"] * 500])
    server.set_rules([{"per": "artist", "max_plays": 1, "minutes": WEEK - n} for n in range(16)], 0)
    violations = server.submit(path, order, "long names, check")["violations"]
    assert len(violations) == 499 * 16 and all(found["clash"]["names"] == artists for found in violations)


def crowded_station(server):
    """Two weeks of the largest daily orders, under the most limits, with the most artists on each track."""
    def track(id, artists):
        album = {"title": "Hits", "artist": "Various"}
        return {"id": id, "title": "Song", "artists": artists, "album": album, "seconds": 150, "explicit": True}

    server.add_tracks([track(f"same{n}", [f"Same {k}" for k in range(20)]) for n in range(499)])
    server.add_tracks([track(f"own{n}", [f"Own {n} {k}" for k in range(20)]) for n in range(499)])
    server.set_rules(MOST_LIMITS, 0)
    for year, kind in [(2028, "same"), (2029, "own")]:
        path, order = server.add_shows(year, 24, [[f"{kind}{n}" for n in range(499)]] * 15)
        # The same order is on a week later, and can't be pushed any nearer to it. Only its last track can.
        assert len(take_early_sets(server, f"{kind} artists", path, order)) == 1
        report = take_suggestions(server, f"{kind} artists", path, order)
    return path, report


with Server() as server:
    _, busy_path, busy_order = busy_station(server)
    fill_to_the_news(server, busy_path, busy_order)
    withdraw_suggestions(server, busy_path, busy_order)
    dense_path, dense_order = dense_station(server)
    take_suggestions(server, "dense schedule", dense_path, dense_order)
    overrun_dense_station(server, dense_path)
    long_names(server)
    last_path, last_report = crowded_station(server)

    server.crash_and_restart()
    assert server.call("GET", f"{last_path}/order") == last_report
    assert server.shut_down() == 0
