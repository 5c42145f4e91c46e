#!/usr/bin/env python3
"""Runs the built server on a large catalog and the largest orders, and kills it once.

The server's path is in PROGRAM, and the address that it will listen on is in URL.
"""
import json
import os
import random
import subprocess
import time
import urllib.request
from datetime import datetime, timedelta, timezone

WEEK = 7 * 24 * 60
MOST_LIMITS = [{"per": "artist", "max_plays": 1 + n // 2, "minutes": WEEK, "in_a_row": n % 2 == 1} for n in range(16)]
token = ""


def start():
    settings = {"DIRECTOR_NAME": "dee", "DIRECTOR_PASSWORD": "a long password"}
    server = subprocess.Popen([os.environ["PROGRAM"]], env=os.environ | settings, stdout=subprocess.PIPE)
    assert server.stdout.readline(), "the server didn't start"
    return server


def call(method, path, body=None, label=None):
    """`body` is a value to send as JSON, or the bytes of one."""
    headers = {"content-type": "application/json"} | ({"authorization": f"Bearer {token}"} if token else {})
    data = body if body is None or isinstance(body, bytes) else json.dumps(body).encode()
    began = time.monotonic()
    with urllib.request.urlopen(urllib.request.Request(os.environ["URL"] + path, data, headers, method=method)) as reply:
        text = reply.read()
    if label:
        print(f"{label}: {time.monotonic() - began:.2f} s, {len(text)} bytes")
    return json.loads(text) if text else None


def add_tracks(tracks):
    for at in range(0, len(tracks), 1000):
        call("POST", "/tracks", {"tracks": tracks[at:at + 1000]})


def set_rules(limits, min_local_percent):
    hours = [{"from": "22:00", "until": "06:00"}]
    rules = {"time_zone": "America/Chicago", "limits": limits, "explicit_hours": hours}
    call("PUT", "/rules", rules | {"min_local_percent": min_local_percent})


def add_shows(year, hours, orders):
    """Schedules the orders one after another, and returns the middle show's path and its order."""
    presenter = call("GET", "/presenters")["presenters"][0]["id"]
    paths = []
    for number, order in enumerate(orders):
        starts = datetime(year, 3, 1, 18, tzinfo=timezone.utc) + timedelta(hours=number * hours)
        times = {"starts_at": starts.isoformat(), "news_at": (starts + timedelta(hours=hours)).isoformat()}
        paths.append("/shows/" + call("POST", "/shows", {"name": "Show", "presenter_id": presenter} | times)["id"])
        submit(paths[-1], order)
    return paths[len(orders) // 2], orders[len(orders) // 2]


def submit(path, order, label=None):
    return call("PUT", f"{path}/order", {"items": [{"track": id} for id in order]}, label)


def faults(report):
    return {(found["rule"], found.get("position")) for found in report["violations"]}


def take_suggestions(name, path, order, query=""):
    """Takes the first suggestion of each kind, and checks that it adds no violation."""
    before = faults(submit(path, order, f"{name}, check"))
    swaps = call("GET", f"{path}/order/1/replacements?limit=20{query}", label=f"{name}, replacements")
    sets = call("GET", f"{path}/fills?max_tracks=8{query}", label=f"{name}, sets")["sets"]
    swapped = [swaps["replacements"][0]["track"]["id"]] + order[1:]
    assert faults(submit(path, swapped)) <= before
    filled = submit(path, order + [track["id"] for track in sets[0]["tracks"]])
    assert faults(filled) <= before and filled["seconds_left"] == sets[0]["seconds_left"] >= 0
    return filled


def take_early_sets(name, path, order, query=""):
    """Takes any first set before the first item and before the last, and returns the time that each leaves."""
    left = []
    for position in (1, len(order)):
        before = faults(submit(path, order))
        sets = call("GET", f"{path}/fills?max_tracks=8&before={position}{query}", label=f"{name}, sets before {position}")
        for found in sets["sets"][:1]:
            ids = [track["id"] for track in found["tracks"]]
            report = submit(path, order[:position - 1] + ids + order[position - 1:])
            assert faults(report) <= {(rule, at + len(ids) if at and at >= position else at) for rule, at in before}
            assert report["seconds_left"] == found["seconds_left"]
            left.append(found["seconds_left"])
    return left


def busy_station():
    """100,000 tracks, and two weeks of hourly shows under the license and then a weekly limit."""
    rng = random.Random(1)
    tracks = []
    for number in range(100_000):
        artists = [f"Artist {rng.randrange(4000)}" for _ in range(rng.choice([1, 1, 1, 2]))]
        album = {"title": f"Album {rng.randrange(3)}", "artist": artists[0]}
        facts = {"seconds": rng.randrange(100, 420), "explicit": rng.random() < 0.2}
        tracks.append({"id": f"t{number}", "title": "Song", "artists": artists, "album": album} | facts)
    add_tracks(tracks)
    for number in range(100):
        call("PUT", f"/local-artists/Artist%20{number}")

    limits = [
        {"per": "artist", "max_plays": 4, "minutes": 180},
        {"per": "artist", "max_plays": 3, "minutes": 180, "in_a_row": True},
        {"per": "album", "max_plays": 3, "minutes": 180},
        {"per": "album", "max_plays": 2, "minutes": 180, "in_a_row": True},
    ]
    set_rules(limits, 20)
    path, order = add_shows(2027, 1, [[track["id"] for track in rng.sample(tracks, 14)] for _ in range(337)])
    assert take_suggestions("license", path, order[:10])["seconds_left"] == 0
    assert take_early_sets("license", path, order[:10]) == [0, 0]
    set_rules(limits + [{"per": "artist", "max_plays": 1, "minutes": WEEK}], 20)
    assert take_suggestions("weekly limit", path, order[:10])["seconds_left"] == 0
    assert take_early_sets("weekly limit", path, order[:10]) == [0, 0]
    withdraw_suggestions(path, order[:10])
    return tracks, path, order[:10]


def withdraw_suggestions(path, order):
    """Withdraws all that's suggested, several times over, and checks that others are offered each time."""
    submit(path, order)
    withdrawn = set()
    for _ in range(5):
        swaps = call("GET", f"{path}/order/1/replacements?limit=20")["replacements"]
        sets = call("GET", f"{path}/fills?max_tracks=8")["sets"]
        offered = {swap["track"]["id"] for swap in swaps} | {track["id"] for found in sets for track in found["tracks"]}
        assert len(swaps) == 20 and len(sets) == 3 and not offered & withdrawn
        for id in offered:
            call("PUT", f"/withdrawn-tracks/{id}")
        withdrawn |= offered
    assert call("GET", "/withdrawn-tracks")["tracks"] == sorted(withdrawn)


def add_dense_tracks(seconds):
    facts = {"title": "Song", "seconds": seconds, "explicit": False}
    add_tracks([{"id": f"short{n}", "artists": [f"Short {n} {k}" for k in range(20)]} | facts for n in range(600)])


def dense_station():
    """Two weeks of hourly shows of 499 short tracks, which puts 168,000 plays in a limit's reach."""
    add_dense_tracks(7)
    set_rules([], 0)  # Each order is checked as it's stored, which would take minutes under the limits.
    path, order = add_shows(2030, 1, [[f"short{n}" for n in range(499)]] * 337)
    set_rules(MOST_LIMITS, 0)
    return path, order


def overrun_dense_station(path):
    """Makes its tracks so long that only 18 of each show's air. A search for runs mustn't go through the rest."""
    add_dense_tracks(200)
    assert ("past_news", 19) in faults(call("GET", f"{path}/order", label="overruns, check"))
    swaps = call("GET", f"{path}/order/1/replacements?limit=3", label="overruns, replacements")
    assert len(swaps["replacements"]) == 3


def long_names():
    """The most violations that a report can have, each naming 20 artists whose names are slow to compare."""
    artists = ["ᾄ" * 99 + f"{k:03}" for k in range(20)]
    add_tracks([{"id": "long", "title": "Song", "artists": artists, "seconds": 1, "explicit": False}])
    set_rules([], 0)
    path, order = add_shows(2031, 1, [["long"] * 500])
    set_rules([{"per": "artist", "max_plays": 1, "minutes": WEEK - n} for n in range(16)], 0)
    violations = submit(path, order, "long names, check")["violations"]
    assert len(violations) == 499 * 16 and all(found["clash"]["names"] == artists for found in violations)


def crowded_station():
    """Two weeks of the largest daily orders, under the most limits, with the most artists on each track."""
    def track(id, artists):
        album = {"title": "Hits", "artist": "Various"}
        return {"id": id, "title": "Song", "artists": artists, "album": album, "seconds": 150, "explicit": True}

    add_tracks([track(f"same{n}", [f"Same {k}" for k in range(20)]) for n in range(499)])
    add_tracks([track(f"own{n}", [f"Own {n} {k}" for k in range(20)]) for n in range(499)])
    set_rules(MOST_LIMITS, 0)
    for year, kind in [(2028, "same"), (2029, "own")]:
        path, order = add_shows(year, 24, [[f"{kind}{n}" for n in range(499)]] * 15)
        # The same order is on a week later, and can't be pushed any nearer to it. Only its last track can.
        assert len(take_early_sets(f"{kind} artists", path, order)) == 1
        report = take_suggestions(f"{kind} artists", path, order)
    return path, report


if __name__ == "__main__":
    server = start()
    try:
        token = call("POST", "/login", {"name": "dee", "password": "a long password"})["token"]
        busy_station()
        dense_path, dense_order = dense_station()
        take_suggestions("dense schedule", dense_path, dense_order)
        overrun_dense_station(dense_path)
        long_names()
        last_path, last_report = crowded_station()

        server.kill()
        server.wait()
        server = start()
        assert call("GET", f"{last_path}/order") == last_report
        server.terminate()
        assert server.wait(30) == 0
    finally:
        server.kill()
