#!/usr/bin/env python3
"""Runs the built server on the hardest places for a set, beside the station of 100,000 tracks."""
from support.checks import take_early_sets
from support.server import Server
from support.stations import MOST_LIMITS, busy_station, dense_station


def songs(server, name, count, seconds, explicit=False, artist=None):
    """Adds that many tracks, and returns their ids. Each has its own artist, unless one is given."""
    ids = [f"{name}{n}" for n in range(count)]
    server.add_tracks([{"id": id, "title": "Song", "artists": [artist or id], "seconds": seconds, "explicit": explicit} for id in ids])
    return ids


def explicit_sign_off(server):
    """A day's show from noon, with 487 explicit tracks at 22:00. They can be pushed only up to 06:00."""
    server.set_rules(MOST_LIMITS, 0)
    order = songs(server, "epic", 50, 7200)[:5] + songs(server, "bleep", 487, 1, explicit=True)
    path, _ = server.add_shows(2032, 24, [order])

    # Four epics would be too long, so the best has three, and five of the longest ordinary tracks.
    left = 14 * 3600 - 487 - 3 * 7200 - 5 * 419
    assert take_early_sets(server, "explicit sign-off", path, order) == [left, left]


def prolific_theme(server):
    """The theme's artist has 20,000 tracks, which are the longest that fit, and can't be played again."""
    server.set_rules([{"per": "artist", "max_plays": 1, "minutes": 60}], 0)
    order = songs(server, "filler", 6, 330) + songs(server, "owl", 20_000, 420, artist="Owl")[:1]
    path, _ = server.add_shows(2033, 1, [order])
    assert take_early_sets(server, "prolific theme", path, order) == [0, 0]


with Server() as server:
    busy_station(server)
    explicit_sign_off(server)
    prolific_theme(server)
    assert take_early_sets(server, "dense schedule", *dense_station(server)) == [0, 0]
