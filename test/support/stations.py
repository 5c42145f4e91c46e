"""The large stations that several scripts set up. Nothing here checks an answer."""
import random

WEEK = 7 * 24 * 60
LICENSE_LIMITS = [
    {"per": "artist", "max_plays": 4, "minutes": 180},
    {"per": "artist", "max_plays": 3, "minutes": 180, "in_a_row": True},
    {"per": "album", "max_plays": 3, "minutes": 180},
    {"per": "album", "max_plays": 2, "minutes": 180, "in_a_row": True},
]
WEEKLY_LIMIT = {"per": "artist", "max_plays": 1, "minutes": WEEK}
MOST_LIMITS = [{"per": "artist", "max_plays": 1 + n // 2, "minutes": WEEK, "in_a_row": n % 2 == 1} for n in range(16)]


def busy_station(server):
    """100,000 tracks, and two weeks of hourly shows under the license and a weekly limit.

    Returns the tracks, and the middle show's path and an order that leaves it time to fill.
    """
    rng = random.Random(1)
    tracks = []
    for number in range(100_000):
        artists = [f"Artist {rng.randrange(4000)}" for _ in range(rng.choice([1, 1, 1, 2]))]
        album = {"title": f"Album {rng.randrange(3)}", "artist": artists[0]}
        facts = {"seconds": rng.randrange(100, 420), "explicit": rng.random() < 0.2}
        tracks.append({"id": f"t{number}", "title": "Song", "artists": artists, "album": album} | facts)
    server.add_tracks(tracks)
    for number in range(100):
        server.call("PUT", f"/local-artists/Artist%20{number}")

    server.set_rules(LICENSE_LIMITS, 20)
    path, order = server.add_shows(2027, 1, [[track["id"] for track in rng.sample(tracks, 14)] for _ in range(337)])
    server.set_rules(LICENSE_LIMITS + [WEEKLY_LIMIT], 20)
    return tracks, path, order[:10]


def add_dense_tracks(server, seconds):
    facts = {"title": "Song", "seconds": seconds, "explicit": False}
    server.add_tracks([{"id": f"short{n}", "artists": [f"Short {n} {k}" for k in range(20)]} | facts for n in range(600)])


def dense_station(server):
    """Two weeks of hourly shows of 499 short tracks, which puts 168,000 plays in a limit's reach."""
    add_dense_tracks(server, 7)
    server.set_rules([], 0)  # Each order is checked as it's stored, which would take minutes under the limits.
    path, order = server.add_shows(2030, 1, [[f"short{n}" for n in range(499)]] * 337)
    server.set_rules(MOST_LIMITS, 0)
    return path, order
