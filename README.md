# What Can Play Next

An HTTP service that checks a radio show's running order against repetition, language and quota
rules, and suggests tracks that fit the time before the news. The music director keeps the catalog,
the rules and the schedule. A presenter submits an order, sees which tracks offend, and asks for
replacements or for a short set to fill the gap, from the whole catalog or from a crate of their own
music. A set can go at the end, or before any item, such as the sign-off.

## Running it

    stet build
    DIRECTOR_NAME=dee DIRECTOR_PASSWORD='a long password' tmp/main

It listens on `HOST` and `PORT` (127.0.0.1:8080), and saves its data in the folder `DATA` (data).
The director's account is made on the first start, and a later start with a new name adds another
director. In another shell:

```sh
field() { python3 -c "import json, sys; print(json.load(sys.stdin)['$1'])"; }
api() { curl -s -X "$1" "127.0.0.1:8080$2" -H "Authorization: Bearer $token" ${3:+--json "$3"}; echo; }

token=$(curl -s 127.0.0.1:8080/login --json '{"name": "dee", "password": "a long password"}' | field token)
api PUT /rules '{"time_zone": "America/Chicago", "min_local_percent": 25,
  "explicit_hours": [{"from": "22:00", "until": "06:00"}],
  "limits": [{"per": "artist", "max_plays": 1, "minutes": 60},
             {"per": "album", "max_plays": 2, "minutes": 180, "in_a_row": true}]}'
api POST /tracks '{"tracks": [
  {"id": "k1", "title": "Updraft", "artists": ["Kite"], "seconds": 200, "explicit": false,
   "album": {"title": "Strings", "artist": "Kite"}},
  {"id": "m1", "title": "Porch Light", "artists": ["Moth", "Kite"], "seconds": 190, "explicit": false},
  {"id": "h1", "title": "Low Tide", "artists": ["Harbor"], "seconds": 220, "explicit": false,
   "tags": ["Folk"]},
  {"id": "w1", "title": "Paper Nest", "artists": ["Wasp"], "seconds": 150, "explicit": false,
   "tags": ["Metal"]},
  {"id": "f1", "title": "Fiddlehead", "artists": ["Fern"], "seconds": 140, "explicit": false,
   "tags": ["Folk"]}]}'
api PUT /local-artists/Harbor
ann=$(api POST /presenters '{"name": "ann", "password": "another password"}' | field id)
show=$(api POST /shows '{"name": "Lunch", "presenter_id": "'$ann'",
  "starts_at": "2027-03-02T12:50:00-06:00", "news_at": "2027-03-02T13:00:00-06:00"}' | field id)

token=$(curl -s 127.0.0.1:8080/login --json '{"name": "ann", "password": "another password"}' | field token)
api PUT /shows/$show/order '{"items": [{"track": "k1"}, {"talk": 30}, {"track": "m1"}]}'  # Kite twice
api GET /shows/$show/order/3/replacements  # offers h1, which is local, and then w1 and f1
api PUT /shows/$show/order '{"items": [{"track": "k1"}, {"talk": 30}, {"track": "h1"}]}'  # clean
api GET /shows/$show/fills                 # w1 fills the last 150 seconds, but it's metal
crate=$(api POST /crates '{"name": "Lunch", "tags": ["folk"]}' | field id)
api GET "/shows/$show/fills?crate=$crate"  # only f1, which leaves 10 seconds
api GET "/shows/$show/fills?before=3"      # w1 and f1 again, but to go before h1
```

## Routes

Anyone who's logged in can read everything. An error is `{"error": code, "message": text}`.

| Route | Who | What it does |
|-|-|-|
| `POST /login` | public | Takes `name` and `password`, and returns a `token` |
| `POST /logout` | logged in | Ends that session |
| `POST /password` | logged in | Takes `old_password` and `new_password`, and returns a new `token` |
| `GET /presenters` | logged in | Lists the accounts |
| `POST /presenters`, `DELETE /presenters/:id` | director | Adds or removes an account |
| `PUT /presenters/:id/role` | director | Takes `is_director` and the caller's own `password`, and returns the account. It can't be their own |
| `PUT /presenters/:id/password` | director | Takes a presenter's `new_password`, and ends their sessions. The director can log in as them until they change it |
| `GET /rules`, `/local-artists`, `/tracks/:id`, `/shows/:id` | logged in | Returns what's stored |
| `GET /tracks?artist=&tag=&crate=`, `/shows?from=` | logged in | A page of up to `limit` (50) that match all that's given. Pass its `next` as `cursor` |
| `PUT /rules` | director | Replaces the rules |
| `POST /tracks`, `DELETE /tracks/:id` | director | Adds or replaces up to 1,000 tracks by id, which may have `tags`, or deletes one |
| `GET /withdrawn-tracks` | logged in | The ids of the withdrawn `tracks`, sorted by their bytes |
| `PUT`, `DELETE /withdrawn-tracks/:id` | director | Withdraws a track that the station no longer has, or restores it |
| `PUT`, `DELETE /local-artists/:name` | director | Says who is local |
| `POST /crates` | logged in | Adds a crate, which is then theirs. An account has up to 20 |
| `PUT`, `DELETE /crates/:id` | its owner, director | Replaces the whole crate, or deletes it |
| `GET /crates`, `/crates/:id` | logged in | Lists each crate's `id`, `owner_id` and `name`, by name, or returns a whole one |
| `POST /shows`, `PUT`, `DELETE /shows/:id` | director | Schedules, changes or cancels a show |
| `PUT /shows/:id/order` | its presenter, director | Saves the order, and returns its report |
| `GET /shows/:id/order` | logged in | The report, as things stand now |
| `GET /shows/:id/order/:position/replacements?limit=5&crate=` | logged in | Tracks to play in that one's place |
| `GET /shows/:id/fills?max_tracks=4&before=&crate=` | logged in | Up to three sets to add at the end, or `before` a position, closest to the news first |
| `GET /healthz` | public | Says that it's up |

A report has the `items` with their start times, the `seconds_left` before the news, the local
`share` and the `violations`. Each violation has a `message`, a `position` counted from 1, and a
`rule`: `artist_limit`, `album_limit`, `explicit_hours`, `past_news`, or `local_share`, which has no
position. A repetition also has a `clash`, with the limit and the first and last plays involved,
which may be in other shows.

A crate has a `name`, and may list `tracks` by id, `artists`, `tags` and `except_artists`. A track is
in it if it's listed, or has one of those artists or tags. But it's out, even if it's listed, if it
credits any of `except_artists`, or is shorter than `min_seconds` (1) or longer than `max_seconds`
(7,200). That goes by the catalog as it is now, so new tracks join by themselves. With `crate=ID`,
the suggestions are the best of that crate, under every rule, or none if nothing in it is safe.

With `before=N`, each set is one to put just before the track or talk at position N, with its tracks
in the order given. Nothing is taken out, and nothing is saved. `gap_seconds` and `seconds_left` are
for the whole order. The items from N on then start later, so a set isn't offered if it would push
one of them into a new violation, or more of an explicit one out of its hours. One more than the last
position means the end, as no `before` does. Any other integer that isn't a position gets 404, and an
empty value or any other text gets 400.

The searches try only so many tracks. If `is_exhaustive` is false, one stopped there, and may have
missed a suggestion or a closer fit. It may even offer nothing. Either way, the sets go by fewest
`seconds_left`, and then by fewest tracks. NOTES.md has the finer rules.

## How long it takes

The time grows with the number of plays within the longest limit's period, on either side of the
show, and nothing caps that. test/run.py runs these stations, and prints the times without judging
them. On four cores, with 100,000 tracks in the catalog:

| Two weeks of shows | A report | 20 replacements | Sets of up to 8 |
|-|-|-|-|
| Hourly, with 14 tracks each, under up to 5 limits | 0.02 s | 0.2 s | 0.2 s |
| Daily, with 499 tracks of 20 artists each, under 16 weekly limits | up to 1 s | 0.7 s | 0.3 s |
| Hourly, with the same sizes and limits (168,000 plays) | 1 s | 5 to 7 s | 1.7 s |

That isn't the worst that can be stored. Tried by hand with such a show every quarter of an hour,
reports and replacements ran out of memory and got 507, and no set was found. With one every five
minutes, sets took 16 seconds. An order is saved before it's checked, so it's kept even if its report
fails. The reply is then a 500, with the code `unsure`.

Sets that go `before` an item take 0.3 s on the first station, 0.6 s on the second, and 5 to 8 s on
the third, which test/early_sets.py runs. By hand, that took 11 s where a later show limited how far
the order could be pushed.

Sets may take up to 2 s when most of a large catalog is explicit and out of hours.

test/crates.py gives each track of the first station ten tags. Suggestions from a crate of 2,000
tracks take 0.1 s. From one whose 200 tags match every track, they take 0.7 s, and a page takes 0.3 s.

## What's proved, and what's tested

A breach is a group of plays, by one artist or from one album, that's more than a limit allows.

Proved of a report, from the stored data:
- If a track of the show is in a breach of a limit, the report flags it or a later track for that
  limit, wherever in the schedule the other plays are. A track that's in no breach of a limit isn't
  flagged for it.
- An order is checked against every show within the longest limit's period, on either side. Each of
  their plays counts once, in order and at its right time.
- The search for breaches misses none and makes none up. If it finds none for a limit that isn't
  `in_a_row`, then no period of that length has too many plays.
- Another track ends a run `in_a_row` just if it starts before its show's news.
- A track counts for every artist it credits and for its album, and for nothing else, even if it's
  withdrawn. It's local if one of those artists is, and not otherwise.
- An item is flagged `past_news` if it ends after the news begins, and `explicit_hours` if it's
  explicit and any second of it is outside the hours, by the station's clock. No other item gets
  those flags. `seconds_left` is exact.
- A show is flagged `local_share` if it has too few local tracks, and not otherwise. The number that
  it lacks is worked out as the least that meets the share.

Proved of each replacement and set in a reply:
- Its tracks are from the catalog. None of them is withdrawn, in a breach, past the news, or explicit
  out of hours. Its `seconds_left` is exact.
- If it's from a crate, each of its tracks is in that crate now. All the rest of this list holds with
  a crate too, and plays from outside it count.
- It makes no new breach, in this show or in any other.
- A show that met the local share still does, and one that was short gets no shorter.
- No explicit track that stays in the order has more seconds outside its hours than it had.
- A set is checked in the place that was asked for, with the order's items all kept and in sequence.
  With it, the whole order ends by the news, to the second, and has no more than 500 items.
- A replacement makes no overrun longer, and no other item newly runs past the news.

A suggestion may leave a violation that was there already.

It's proved too that the sets in a reply go by fewest `seconds_left`, and then by fewest tracks.

That a set is safe holds because the search's answer is checked on every call, and a bad one would
fail the request.

Proved of every route, and checked on every write too:
- Only a director changes the rules, the catalog, the withdrawn tracks and the schedule.
- Only a director or the show's presenter changes its order.
- An order is saved only with tracks from the catalog, and every withdrawn track is in the catalog.
- No two shows overlap.
- Only its owner or a director changes a crate. It keeps its owner, and no account gets more than 20.

These trust the server library to say who the caller is, and whether they're a director as the write
is saved.

It's also proved that the route for roles saves nothing until a password check has passed. That it
checks the caller's own password is only tested.

Checked at run time, and not proved: on every write, that a track in an order isn't deleted, that
a crate lists only tracks that are in the catalog, and that whoever changes a role is a director and
stays one. And on every check, that the neighbouring shows come in time order.

Where the proofs stop:
- They count every track in an order as played, even one that would start after the news and so never
  airs. So a local one that nobody hears counts toward the share, and its presenter is told only of
  the overrun.
- They cover working out a reply from the stored data, and trust the store to say what that data is.
  They don't cover reading the request or writing the JSON, or say that a request gets an answer.
- They don't say that a search finds anything, so one that offered nothing would pass them.
- They don't say which spellings are the same name.
- Those on explicit hours assume that a time zone's clocks change only when the zone library says
  that they will. That's tested for every zone, in three sample years.

Only tested, against a plain model on random stations, through the real routes:
- That the searches find what there is, at each place in an order, put the best replacement first,
  and offer no track twice or that's already in the show.
- That a `before` that means the end gives the same reply as none.
- That the suggestions from a crate are just those with every other track withdrawn.
- That a crate's pages have just its tracks, by any artist and tag, and only the last is short.
- How many of a breach's tracks are blamed, and the names and plays in a `clash`.
- The start times and the `share` that a report shows.
- That a route saves what it was sent, reads its position, limits and crate rightly, and sends the
  right JSON.

Those stations are in three time zones, and are on the air at midnight or as the clocks change.
They're small, so every search in those tests runs to its end. When `is_exhaustive` is false, what's
offered is still proved safe, and the sets in order, but they may not be the best.

Matching the spellings of a name is only tested, on every character in Unicode, and on each
apostrophe, hyphen and full-width form that NOTES.md lists. That a name nobody can see is refused is
only tested too, on random mixes of such characters, as is starting on older data that has one.

Only tested, on random runs of promotions, removals and restarts: that just the directors of the
moment do a director's work, that there's always one, and that a restart brings no former one back.

Only tested, by examples and simulation: the wording of messages, logging in, who may add or remove
an account or reset a password, that an account's crates go with it, that a write under way is
refused once its director is demoted, requests at the same time, and surviving crashes, power losses
and disk faults.
