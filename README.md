# What Can Play Next

This is an HTTP service for a student radio station, whose presenters choose their own music but have
to respect a streaming license and the station's policy. It checks a show's running order against the
limits on repeating an artist or an album, the hours for explicit lyrics, and the minimum share of
local bands.

The music director keeps the catalog, the rules and the schedule. A presenter submits an order, which
is checked together with the shows around it, and is told which tracks offend. They can then ask for
a replacement, or for a short set that fills the time before the news. A suggestion never creates a
new violation. NOTES.md has the finer rules.

## Running it

    stet build
    DIRECTOR_NAME=dee DIRECTOR_PASSWORD='a long password' tmp/main

The server listens on `HOST` and `PORT` (127.0.0.1 and 8080 by default), and saves its data in the
folder `DATA` (data by default). It makes the director's account on the first start, and a later start
with a new name adds another director.

## An example

Run this in another shell, against a new server. It needs curl and python3. First the director logs
in, sets the rules, adds five tracks, and gives Ann a ten-minute show.

```sh
field() { python3 -c "import json, sys; print(json.load(sys.stdin)['$1'])"; }
api() { curl -s -X "$1" "127.0.0.1:8080$2" -H "Authorization: Bearer $token" ${3:+--json "$3"}; echo; }
log_in() { token=$(curl -s 127.0.0.1:8080/login --json "$1" | field token); }

log_in '{"name": "dee", "password": "a long password"}'
api PUT /rules '{"time_zone": "America/Chicago", "min_local_percent": 0,
  "explicit_hours": [{"from": "22:00", "until": "06:00"}],
  "limits": [{"per": "artist", "max_plays": 1, "minutes": 60},
             {"per": "album", "max_plays": 2, "minutes": 180, "in_a_row": true}]}'
api POST /tracks '{"tracks": [
  {"id": "k1", "title": "Updraft", "artists": ["Kite"], "seconds": 200, "explicit": false,
   "album": {"title": "Strings", "artist": "Kite"}},
  {"id": "m1", "title": "Porch Light", "artists": ["Moth", "Kite"], "seconds": 190, "explicit": false},
  {"id": "h1", "title": "Low Tide", "artists": ["Harbor"], "seconds": 220, "explicit": false},
  {"id": "w1", "title": "Paper Nest", "artists": ["Wasp"], "seconds": 150, "explicit": false},
  {"id": "f1", "title": "Fiddlehead", "artists": ["Fern"], "seconds": 140, "explicit": false,
   "tags": ["Folk"]}]}'
ann=$(api POST /presenters '{"name": "ann", "password": "another password"}' | field id)
show=$(api POST /shows '{"name": "Lunch", "presenter_id": "'$ann'",
  "starts_at": "2027-03-02T12:50:00-06:00", "news_at": "2027-03-02T13:00:00-06:00"}' | field id)
```

Ann submits an order of a track, 30 seconds of talk, and another track.

```sh
log_in '{"name": "ann", "password": "another password"}'
api PUT /shows/$show/order '{"items": [{"track": "k1"}, {"talk": 30}, {"track": "m1"}]}'
```

The reply is her report. Kite is credited on both tracks, so its `violations` has this one. Replies
come on one line, and your show will have its own id.

```json
{"rule": "artist_limit", "position": 3,
 "message": "Too many tracks by Kite. The limit is 1 in 60 minutes.",
 "clash": {"limit": {"per": "artist", "max_plays": 1, "minutes": 60, "in_a_row": false},
           "names": ["Kite"],
           "first_play": {"show_id": "…", "position": 1, "starts_at": "2027-03-02T18:50:00.000Z"},
           "last_play": {"show_id": "…", "position": 3, "starts_at": "2027-03-02T18:53:50.000Z"}}}
```

She asks for the best track to play at position 3 instead.

```sh
api GET "/shows/$show/order/3/replacements?limit=1"
```
```json
{"replacements": [
   {"track": {"id": "h1", "title": "Low Tide", "artists": ["Harbor"], "seconds": 220, "explicit": false},
    "seconds_left": 150}],
 "is_exhaustive": true}
```

She takes it, which clears her report, and asks for sets to fill the last 150 seconds.

```sh
api PUT /shows/$show/order '{"items": [{"track": "k1"}, {"talk": 30}, {"track": "h1"}]}'
api GET /shows/$show/fills
```
```json
{"gap_seconds": 150,
 "sets": [
   {"tracks": [{"id": "w1", "title": "Paper Nest", "artists": ["Wasp"], "seconds": 150, "explicit": false}],
    "seconds_left": 0},
   {"tracks": [{"id": "f1", "title": "Fiddlehead", "artists": ["Fern"], "seconds": 140, "explicit": false,
                "tags": ["Folk"]}],
    "seconds_left": 10}],
 "is_exhaustive": true}
```

She can also keep to a crate of her own music, and put the set before her last track. That offers just
Fiddlehead.

```sh
crate=$(api POST /crates '{"name": "Lunch", "tags": ["folk"]}' | field id)
api GET "/shows/$show/fills?crate=$crate&before=3"
```

## Routes

Anyone who's logged in can read everything. An error is `{"error": code, "message": text}`.

| Route | Who | What it does |
|-|-|-|
| `POST /login` | public | Takes `name` and `password`, and returns a `token` |
| `POST /logout` | logged in | Ends that session |
| `POST /password` | logged in | Takes `old_password` and `new_password`, and returns a new `token` |
| `GET /presenters` | logged in | Lists the accounts |
| `POST /presenters`, `DELETE /presenters/:id` | director | Adds or removes an account |
| `PUT /presenters/:id/role` | director | Takes `is_director` and the caller's own `password`, and returns the account. It can't be their own |
| `PUT /presenters/:id/password` | director | Takes a presenter's `new_password`, and ends their sessions. The director can log in as them until they change it |
| `GET /rules`, `/local-artists`, `/tracks/:id`, `/shows/:id` | logged in | Returns what's stored |
| `GET /tracks?artist=&tag=&crate=`, `/shows?from=` | logged in | A page of up to `limit` (50) that match all that's given. Pass its `next` as `cursor` |
| `PUT /rules` | director | Replaces the rules |
| `POST /tracks`, `DELETE /tracks/:id` | director | Adds or replaces up to 1,000 tracks by id, which may have `tags`, or deletes one |
| `GET /withdrawn-tracks` | logged in | The ids of the withdrawn `tracks`, sorted by their bytes |
| `PUT`, `DELETE /withdrawn-tracks/:id` | director | Withdraws a track that the station no longer has, or restores it |
| `PUT`, `DELETE /local-artists/:name` | director | Says who is local |
| `POST /crates` | logged in | Adds a crate, which is then theirs. An account has up to 20 |
| `PUT`, `DELETE /crates/:id` | its owner, director | Replaces the whole crate, or deletes it |
| `GET /crates`, `/crates/:id` | logged in | Lists each crate's `id`, `owner_id` and `name`, by name, or returns a whole one |
| `POST /shows`, `PUT`, `DELETE /shows/:id` | director | Schedules, changes or cancels a show |
| `PUT /shows/:id/order` | its presenter, director | Saves the order, and returns its report |
| `GET /shows/:id/order` | logged in | The report, as things stand now |
| `GET /shows/:id/order/:position/replacements?limit=5&crate=` | logged in | Tracks to play in that one's place |
| `GET /shows/:id/fills?max_tracks=4&before=&crate=` | logged in | Up to three sets to add at the end, or `before` a position, closest to the news first |
| `GET /healthz` | public | Says that it's up |

### Reports

A report has the `items` with their start times, the `seconds_left` before the news, the local
`share` and the `violations`. Each violation has a `message`, a `position` counted from 1, and a
`rule`. The rule is `artist_limit`, `album_limit`, `explicit_hours`, `past_news` or `local_share`, and
the last of those has no position. A repetition also has a `clash`, with the limit and the first and
last plays involved, which may be in other shows.

### Suggestions

Asking for suggestions saves nothing. A track that's already in the show is never offered, and the
sets in one reply share no tracks. A set's tracks are to be played in the order given.

With `before=N`, each set is one to put just before the track or talk at position N. Nothing is taken
out, and `gap_seconds` and `seconds_left` are for the whole order. The items from N on then start
later, so a set isn't offered if it would push one of them into a new violation, or put more of an
explicit one out of hours. The best set may therefore end well short of the news. One more than the
last position means the end, as no `before` does. Any other integer that isn't a position gets 404,
however many digits it has, and an empty value or any other text gets 400.

The searches try only so many tracks. If `is_exhaustive` is false, a search stopped there, so it may
have missed a suggestion or a closer fit, and may even offer nothing. What it does offer is still safe.

### Crates

A crate has a `name`, and may list `tracks` by id, `artists`, `tags` and `except_artists`. A track is
in it if it's listed, or has one of those artists or tags. But it's out, even if it's listed, if it
credits any of `except_artists`, or is shorter than `min_seconds` (1) or longer than `max_seconds`
(7,200). That goes by the catalog as it is now, so new tracks join by themselves. With `crate=ID`,
the suggestions are what they'd be if every track outside the crate were withdrawn, so there may be
none.

## What's proved

`stet prove` proves the following for every input. A breach is a group of plays, by one artist or
from one album, that's more than a limit allows.

**A report misses no violation, and makes none up.**
- If a track of the show is in a breach of a limit, the report flags it or a later track for that
  limit, wherever in the schedule the other plays are. A track that's in no breach of a limit isn't
  flagged for it.
- An order is checked against every show within the longest limit's period, on either side, and each
  of their plays counts once, in order and at its right time.
- The search for breaches misses none and makes none up. If it finds none for a limit that isn't
  `in_a_row`, then no period of that length has too many plays. Another track ends a run `in_a_row`
  just if it starts before its show's news.
- A track counts for every artist that it credits and for its album, and for nothing else, even if
  it's withdrawn. It's local just if one of those artists is.
- An item is flagged `past_news` just if it ends after the news begins, and `explicit_hours` just if
  it's explicit and any second of it is out of hours by the station's clock. The report's
  `seconds_left` is exact.
- A show is flagged `local_share` just if it has too few local tracks, and the number that it lacks is
  worked out as the least that would meet the share.

**A suggestion creates no new violation,** though it may leave one that was there already.
- Its tracks are from the catalog, and from the crate as it is now if one was asked for. None of them
  is withdrawn, in a breach, past the news, or explicit out of hours. Its `seconds_left` is exact.
- It makes no new breach in any show, and plays from outside a crate count.
- It puts no more of any explicit track out of hours. A show that met the local share still does, and
  one that was short gets no shorter.
- A replacement makes no overrun longer, and pushes no other item past the news.
- A set is checked in the place that was asked for, with all of the order's items kept in sequence.
  With it, the whole order ends by the news, to the second, and has no more than 500 items.
- The sets in a reply go by fewest `seconds_left` and then by fewest tracks, even if the search
  stopped early.

A set is safe because the search's answer is checked on every call, and a bad one would fail the
request.

**No route breaks these rules about the stored data,** which are also checked on every write.
- Only a director changes the rules, the catalog, the withdrawn tracks and the schedule, and only a
  director or the show's presenter changes its order.
- Only its owner or a director changes a crate. A crate keeps its owner, and no account gets more
  than 20.
- An order is saved only with tracks from the catalog, and every withdrawn track is in the catalog.
- No two shows overlap.

It's also proved that the route for roles saves nothing until a password check has passed.

### Where the proofs stop

- They cover working out a reply from the stored data, and trust the store to say what that data is.
  They don't cover reading the request or writing the JSON, or say that a request gets an answer.
- They trust the server library to say who the caller is, and whether they're a director as the write
  is saved.
- They don't say that a search finds anything, so one that offered nothing would pass them.
- They don't say which spellings are the same name.
- They count every track in an order as played, even one that would start after the news and so never
  airs. So a local track that nobody hears counts toward the share, and its presenter is told only of
  the overrun.
- Those on explicit hours assume that a time zone's clocks change only when the zone library says
  that they will.

Four rules aren't proved, but are checked as the server runs. Every write is checked to see that a
track in an order isn't deleted, that a crate lists only tracks in the catalog, and that whoever
changes a role is a director and stays one. Every check of an order makes sure that the neighboring
shows come in time order.

## What's only tested

`stet test --scripts` runs the tests. They're all that stands behind the following.

- **The quality of suggestions** is compared with a plain model on random stations, through the real
  routes. The searches have to find what there is at each place in an order, put the best first, and
  offer no track twice or that's already in the show. A crate has to give just what withdrawing every
  other track would, and a `before` that means the end has to give the same reply as none. Those
  stations are in three time zones, and are on the air at midnight or as the clocks change. They're
  small, so every search on them runs to its end.
- **The details of replies** are compared with the same model. They include how many of a breach's
  tracks are blamed, the names and plays in a `clash`, and a report's start times and `share`. A crate's
  pages have to have just its tracks, by any artist and tag, and only the last may be short. Those tests
  also show that a route saves what it was sent, reads its parameters rightly, and sends the right
  JSON. The wording of messages is tested by examples.
- **Matching names** is tested on every character in Unicode, and on each apostrophe, hyphen and
  full-width form that NOTES.md lists. Random mixes of unseen characters are refused as names, and the
  server starts on older data that has one.
- **The zone library's changes of the clocks** are tested for every zone, in three sample years.
- **Accounts and roles** are tested on random runs of promotions, removals and restarts. Just the
  directors of the moment do a director's work, there's always one, and a restart brings no former one
  back. Examples cover logging in and out, who may add or remove an account or reset a password, that a
  change of role checks the caller's own password, and that an account's crates go with it.
- **Races and failures** are simulated. Those tests send requests at the same time, demote a director
  while their write is under way, and put the server through crashes, power losses and disk faults.

## How long it takes

The time grows with the number of plays within the longest limit's period, on either side of the
show, and nothing caps that. The scripts in test/ run these stations, and print the times without
judging them. These are for two weeks of shows and a catalog of 100,000 tracks, on four cores.

| The shows | A report | 20 replacements | Sets of up to 8 | Sets `before` an item |
|-|-|-|-|-|
| Hourly, with 14 tracks each, under up to 5 limits | 0.02 s | 0.2 s | 0.2 s | 0.3 s |
| Daily, with 499 tracks of 20 artists each, under 16 weekly limits | up to 1 s | 0.7 s | 0.3 s | 0.6 s |
| Hourly, with the same sizes and limits (168,000 plays) | 1 s | 5 to 7 s | 1.7 s | 5 to 8 s |

On the first station, with ten tags on each track, suggestions from a crate of 2,000 tracks take
0.1 s. If a crate's 200 tags match every track, they take 0.7 s, and a page of it takes 0.3 s.

These cases were tried by hand, and are slower or fail.
- Sets may take up to 2 s when most of a large catalog is explicit and out of hours.
- On the third station, sets before an item took 11 s where a later show limited how far the order
  could be pushed.
- With such a show every quarter of an hour, reports and replacements ran out of memory and got 507,
  and no set was found. With one every five minutes, sets took 16 s.

An order is saved before it's checked, so it's kept even if its report fails. The reply is then a 500,
with the code `unsure`.
