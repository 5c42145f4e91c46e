#!/usr/bin/env python3
"""Runs the built server on the hardest places for a set, beside run.py's station of 100,000 tracks."""
import run
from run import MOST_LIMITS, add_shows, add_tracks, busy_station, call, dense_station, set_rules, start, take_early_sets


def songs(name, count, seconds, explicit=False, artist=None):
    """Adds that many tracks, and returns their ids. Each has its own artist, unless one is given."""
    ids = [f"{name}{n}" for n in range(count)]
    add_tracks([{"id": id, "title": "Song", "artists": [artist or id], "seconds": seconds, "explicit": explicit} for id in ids])
    return ids


def explicit_sign_off():
    """A day's show from noon, with 487 explicit tracks at 22:00. They can be pushed only up to 06:00."""
    set_rules(MOST_LIMITS, 0)
    order = songs("epic", 50, 7200)[:5] + songs("bleep", 487, 1, explicit=True)
    path, _ = add_shows(2032, 24, [order])

    # Four epics would be too long, so the best has three, and five of the longest ordinary tracks.
    left = 14 * 3600 - 487 - 3 * 7200 - 5 * 419
    assert take_early_sets("explicit sign-off", path, order) == [left, left]


def prolific_theme():
    """The theme's artist has 20,000 tracks, which are the longest that fit, and can't be played again."""
    set_rules([{"per": "artist", "max_plays": 1, "minutes": 60}], 0)
    order = songs("filler", 6, 330) + songs("owl", 20_000, 420, artist="Owl")[:1]
    path, _ = add_shows(2033, 1, [order])
    assert take_early_sets("prolific theme", path, order) == [0, 0]


server = start()
try:
    run.token = call("POST", "/login", {"name": "dee", "password": "a long password"})["token"]
    busy_station()
    explicit_sign_off()
    prolific_theme()
    assert take_early_sets("dense schedule", *dense_station()) == [0, 0]
finally:
    server.kill()
