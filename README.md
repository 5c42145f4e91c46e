# What Can Play Next

An HTTP service that checks a radio show's running order against repetition, language and quota
rules, and suggests tracks that fit the time before the news. The music director keeps the catalog,
the rules and the schedule. A presenter submits an order, sees which tracks offend, and asks for
replacements or for a short set to fill the gap.

## Running it

    stet build
    DIRECTOR_NAME=dee DIRECTOR_PASSWORD='a long password' tmp/main

It listens on `HOST` and `PORT` (127.0.0.1:8080), and saves its data in the folder `DATA` (data).
The director's account is made on the first start. In another shell:

```sh
field() { python3 -c "import json, sys; print(json.load(sys.stdin)['$1'])"; }
api() { curl -s -X "$1" "127.0.0.1:8080$2" -H "Authorization: Bearer $token" ${3:+--json "$3"}; echo; }

token=$(curl -s 127.0.0.1:8080/login --json '{"name": "dee", "password": "a long password"}' | field token)
api PUT /rules '{"time_zone": "America/Chicago", "min_local_percent": 25,
  "explicit_hours": [{"from": "22:00", "until": "06:00"}],
  "limits": [{"per": "artist", "max_plays": 1, "minutes": 60},
             {"per": "album", "max_plays": 2, "minutes": 180, "in_a_row": true}]}'
api POST /tracks '{"tracks": [
  {"id": "k1", "title": "Updraft", "artists": ["Kite"], "seconds": 200, "explicit": false,
   "album": {"title": "Strings", "artist": "Kite"}},
  {"id": "m1", "title": "Porch Light", "artists": ["Moth", "Kite"], "seconds": 190, "explicit": false},
  {"id": "h1", "title": "Low Tide", "artists": ["Harbor"], "seconds": 220, "explicit": false},
  {"id": "w1", "title": "Paper Nest", "artists": ["Wasp"], "seconds": 150, "explicit": false}]}'
api PUT /local-artists/Harbor
ann=$(api POST /presenters '{"name": "ann", "password": "another password"}' | field id)
show=$(api POST /shows '{"name": "Lunch", "presenter_id": "'$ann'",
  "starts_at": "2027-03-02T12:50:00-06:00", "news_at": "2027-03-02T13:00:00-06:00"}' | field id)

token=$(curl -s 127.0.0.1:8080/login --json '{"name": "ann", "password": "another password"}' | field token)
api PUT /shows/$show/order '{"items": [{"track": "k1"}, {"talk": 30}, {"track": "m1"}]}'  # Kite twice
api GET /shows/$show/order/3/replacements  # offers h1, which is local, and then w1
api PUT /shows/$show/order '{"items": [{"track": "k1"}, {"talk": 30}, {"track": "h1"}]}'  # clean
api GET /shows/$show/fills                 # w1 fills the last 150 seconds
```

## Routes

Anyone who's logged in can read everything. An error is `{"error": code, "message": text}`.

| Route | Who | What it does |
|-|-|-|
| `POST /login` | public | Takes `name` and `password`, and returns a `token` |
| `POST /logout` | logged in | Ends that session |
| `POST /password` | logged in | Takes `old_password` and `new_password`, and returns a new `token` |
| `GET /presenters` | logged in | Lists the accounts |
| `POST /presenters`, `DELETE /presenters/:id` | director | Adds or removes an account |
| `GET /rules`, `/local-artists`, `/tracks/:id`, `/shows/:id` | logged in | Returns what's stored |
| `GET /tracks?artist=`, `/shows?from=` | logged in | A page of up to `limit` (50). Pass its `next` as `cursor` |
| `PUT /rules` | director | Replaces the rules |
| `POST /tracks`, `DELETE /tracks/:id` | director | Adds or replaces up to 1,000 tracks by id, or deletes one |
| `PUT`, `DELETE /local-artists/:name` | director | Says who is local |
| `POST /shows`, `PUT`, `DELETE /shows/:id` | director | Schedules, changes or cancels a show |
| `PUT /shows/:id/order` | its presenter, director | Saves the order, and returns its report |
| `GET /shows/:id/order` | logged in | The report, as things stand now |
| `GET /shows/:id/order/:position/replacements?limit=5` | logged in | Tracks to play in that one's place |
| `GET /shows/:id/fills?max_tracks=4` | logged in | Up to three sets to add at the end, closest to the news first |
| `GET /healthz` | public | Says that it's up |

A report has the `items` with their start times, the `seconds_left` before the news, the local
`share` and the `violations`. Each violation has a `message`, a `position` counted from 1, and a
`rule`: `artist_limit`, `album_limit`, `explicit_hours`, `past_news`, or `local_share`, which has no
position. A repetition also has a `clash`, with the limit and the first and last plays involved,
which may be in other shows.

The searches try only so many tracks. If `is_exhaustive` is false, one stopped there, and may have
missed a suggestion or a closer fit. NOTES.md has the finer rules and the open questions.

## How long it takes

The time grows with the number of plays within the longest limit's period, on either side of the
show, and nothing caps that. test/run.py runs these stations, and prints the times without judging
them. On four cores, with 100,000 tracks in the catalog:

| Two weeks of shows | A report | 20 replacements | Sets of up to 8 |
|-|-|-|-|
| Hourly, with 14 tracks each, under up to 5 limits | 0.02 s | 0.2 s | 0.2 s |
| Daily, with 499 tracks of 20 artists each, under 16 weekly limits | up to 1 s | 0.7 s | 0.3 s |
| Hourly, with the same sizes and limits (168,000 plays) | 1 s | 5 to 7 s | 1.7 s |

That isn't the worst that can be stored. Tried by hand with such a show every quarter of an hour,
reports and replacements ran out of memory and got 507. With one every five minutes, sets took 16
seconds. An order is saved before it's checked, so it's kept even if its report fails.

## What's proved, and what's tested

Proved, for any plays that the checks are given:
- The search for an artist's or an album's repetitions misses no breach of a limit and reports no
  false one, whichever shows the plays are in. If it finds none of a limit that isn't `in_a_row`,
  then no period of that length has too many plays.
- A track counts for every artist it credits, and for its album.
- A suggested set ends by the news, to the second.
- A suggested track is in no breach of a limit, and a suggestion makes no breach, in any show, that
  the same plays didn't already make. A show that met the local share still does.
- A replacement makes no other item run past the news, or be flagged as explicit out of hours.
- The number of local tracks that a show is said to lack is the least that meets the share.

For sets, those hold because the search's answer is checked on every call, and a bad one would fail
the request. Also proved, and checked on every write: only the director changes the rules, the
catalog and the schedule, only they and its presenter change an order, and an order is saved only
with tracks from the catalog.

Checked on every write: shows don't overlap, and a track that's in an order isn't deleted.

Only tested:
- Gathering the shows on either side from the store, which tracks a report flags for each rule, and
  that the searches find what there is. These are compared with a plain model on random stations.
- Whether a time is in the explicit hours by the station's clock, including when the clocks change.
- Matching the spellings of a name, whether a track is local, and the JSON that's sent.
- Logging in, requests at the same time, and surviving crashes and disk faults.
