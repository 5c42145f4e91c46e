"""Starts the built server, and calls it.

The server's path is in PROGRAM, and the address that it will listen on is in URL.
"""
import json
import os
import subprocess
import time
import urllib.request
from datetime import datetime, timedelta, timezone

DIRECTOR = "dee"
PASSWORD = "a long password"


class Server:
    """In a `with` block, the server is running and the director is logged in. It's killed at the end."""

    def __init__(self):
        self.process = None
        self.token = None

    def __enter__(self):
        try:
            self.start()
            self.log_in(DIRECTOR)
        except BaseException:
            self.kill()
            raise
        return self

    def __exit__(self, *_):
        self.kill()

    def start(self):
        settings = {"DIRECTOR_NAME": DIRECTOR, "DIRECTOR_PASSWORD": PASSWORD}
        self.process = subprocess.Popen([os.environ["PROGRAM"]], env=os.environ | settings, stdout=subprocess.PIPE)
        assert self.process.stdout.readline(), "the server didn't start"

    def kill(self):
        if self.process:
            self.process.kill()
            self.process.wait()

    def crash_and_restart(self):
        self.kill()
        self.start()

    def shut_down(self):
        """Asks it to stop, and returns its exit code."""
        self.process.terminate()
        return self.process.wait(30)

    def call(self, method, path, body=None, label=None):
        """`body` is a value to send as JSON, or the bytes of one. With a `label`, the time is printed."""
        headers = {"content-type": "application/json"} | ({"authorization": f"Bearer {self.token}"} if self.token else {})
        data = body if body is None or isinstance(body, bytes) else json.dumps(body).encode()
        began = time.monotonic()
        with urllib.request.urlopen(urllib.request.Request(os.environ["URL"] + path, data, headers, method=method)) as reply:
            text = reply.read()
        if label:
            print(f"{label}: {time.monotonic() - began:.2f} s, {len(text)} bytes")
        return json.loads(text) if text else None

    def log_in(self, name):
        """Makes the calls that follow as this person."""
        self.token = self.call("POST", "/login", {"name": name, "password": PASSWORD})["token"]

    def add_tracks(self, tracks):
        for at in range(0, len(tracks), 1000):
            self.call("POST", "/tracks", {"tracks": tracks[at:at + 1000]})

    def set_rules(self, limits, min_local_percent):
        hours = [{"from": "22:00", "until": "06:00"}]
        rules = {"time_zone": "America/Chicago", "limits": limits, "explicit_hours": hours}
        self.call("PUT", "/rules", rules | {"min_local_percent": min_local_percent})

    def add_shows(self, year, hours, orders):
        """Schedules the orders one after another, and returns the middle show's path and its order."""
        presenter = self.call("GET", "/presenters")["presenters"][0]["id"]
        paths = []
        for number, order in enumerate(orders):
            starts = datetime(year, 3, 1, 18, tzinfo=timezone.utc) + timedelta(hours=number * hours)
            times = {"starts_at": starts.isoformat(), "news_at": (starts + timedelta(hours=hours)).isoformat()}
            paths.append("/shows/" + self.call("POST", "/shows", {"name": "Show", "presenter_id": presenter} | times)["id"])
            self.submit(paths[-1], order)
        return paths[len(orders) // 2], orders[len(orders) // 2]

    def submit(self, path, order, label=None):
        return self.call("PUT", f"{path}/order", {"items": [{"track": id} for id in order]}, label)
