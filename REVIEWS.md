# Reviews

Both bugs below have since been fixed, and the owner has settled the questions. README.md and NOTES.md
have the answers.

## 7 January 2027, a second look, at d3ef1dc

One new bug, in matching names. No code has changed since the review below, so its bug and its
questions are still open.

### Bug: an invisible control character hides a repetition

Input:
- The rules allow one track by an artist in 60 minutes.
- The catalog has `a` by `"Kite"` and `b` by `"Kite\u0000"`, each 200 s. An import can give that,
  since the text in an MP3's tags often ends in a NUL.
- A 400 s show has the order `a`. Ask for its `/fills`, and then submit `a b`.

The right answer is no sets, and then `artist_limit` at position 2. NOTES.md says that names match
without regard to invisible characters, and README.md that this is tested on every one. With
`"Kite\u200b"`, the repetition is flagged. Refusing the name with 400 would also do.

The program saved the track, offered `b` as a set, and reported no violations. So a presenter who
takes the suggestion breaks the license, and isn't told. U+0001, U+001A, U+001F, U+007F, U+008D and
U+009D hide the repetition too.

`b` is also left out of `/tracks?artist=Kite`, stays in a crate that excepts Kite, and isn't local
when Kite is. It can't be made local by its own spelling, since `PUT /local-artists/Kite%00` gets 400.

### For the owner to decide

Each was seen on the built server.

1. **Do other apostrophes, and Greek capitals, make a second artist?** They do, though NOTES.md says
   that case and the style of apostrophe don't matter. The Armenian apostrophe (U+055A), the Hebrew
   geresh (U+05F3) and U+02BD don't match `'`. `Νίκος` doesn't match `ΝΙΚΟΣ`, which is how Greek
   writes it in capitals. This goes with question 5 below.
2. **Is a daytime show at a mostly explicit station "ordinary"?** If so, it just misses the ticket's
   one second. Take 100,000 tracks of 215 ± 50 s, and an empty hour outside the explicit hours. With
   `max_tracks=8`, sets took about 1.0 s if two tracks in three were explicit, and 1.2 s if nine in
   ten were. The worst that was seen, with 99 in 100, was 2 s.
3. **Should `/shows?from=` find the show that's on now?** From 00:05, it leaves out a show from 00:00
   to 00:10. A time with a fraction of a second, as a browser's clock gives, gets 400.

### What was tried

These found nothing else.

- Shows of 2 to 24 hours, with tracks of up to 2 hours and limits of up to a week: 2,416 random
  stations against a separate brute-force model, with sets of up to three at every place, and every
  track's replacements. All agreed.
- Explicit hours in 598 time zones, on each day that the clocks change in 2027 and 2041, against
  Python's zoneinfo. All agreed but for 13 names in Canada, Morocco, Western Sahara and Cuba. Python's
  data is 2025b and the program's is 2026f, which probably explains those, but that wasn't confirmed.
- Starting on data saved by 250689b, 07607a7 and ccabfd1, with names that match only now. Going back
  to those builds is refused, and loses nothing.
- A year of hourly shows, 6,000 local artists, 60,000 withdrawn tracks and 301 accounts. Deleting a
  track that's in 6,000 crates. Paging through tracks and shows across a kill.
- 60 callers asking for sets while the best tracks were added and deleted.
- Writes that fail at a limit on file size, and a flipped bit in the log. The first get 507 and save
  nothing, and the second stops the server from starting.
- Sets from crates that are mostly explicit, or with long tracks all by one artist, and for day-long
  shows, with 100,000 tracks.
- Nulls, repeated and unknown fields, repeated query fields, leap seconds, cursors from another list,
  names whose keys grow, and accounts whose names look alike.

## 7 January 2027, of 0aee063

One small bug. No suggestion made a new violation or ran past the news, and no data was lost.

### Bug: a set with more tracks can win a tie

Input:
- The rules are in UTC, with one track by an artist in 1,440 minutes, and no local share.
- The catalog has `long` (artist A, 400 s), `b` (B, 300 s), `c` (C, 300 s), `d` (D, 100 s), `e` (E,
  100 s), and `a0` to `a599` (all A, 150 s each). None is explicit.
- Eleven ten-minute shows follow one another. The first has no order, and each of the others has 500
  talks of 1 s.
- Ask for the first show's `/fills`, with or without `before=1`.

The right answer is `b c`, then `long d e`, then `a0`. The first two both leave 0 seconds, and the
ticket lists sets "closest to the news first, with fewer tracks winning a tie".

The program sent `long d e`, then `b c`, then `a0`. It said that `is_exhaustive` was false, but
README.md excuses only a missed suggestion by that, and here both sets are in the reply. With only
`a0` to `a399`, the order is right.

Ordinary stations meet it too, though seldom: 2 of 2,851 random requests, with 100,000 tracks and
hourly shows. Both had a weekly limit and a 35% local share, and got sets of 4, 3 and 3 tracks, each
with 0 seconds left.

### For the owner to decide

NOTES.md or README.md allows each of these, but they could hurt a presenter or the license. Each was
seen on the built server. The worst is first.

1. **Should a track that never airs end a run?** The limit is two by an artist in a row. A 400 s show
   has two 200 s tracks by A, and the next show opens with A, which is flagged. Add a track by B to
   the first show. It would begin as the news does, so it never airs, and listeners still hear A
   three times running. But the second show's report is now clean, and it's offered A as a
   replacement. Only the first presenter is told anything, and only of the overrun.
2. **Should a track that never airs count as local?** With a 25% share, the same show with two other
   tracks and then a local one is flagged for the overrun, and not for its share. No local track airs.
3. **May a set push an explicit track further out of its hours?** Those end at 18:05, and a 100 s
   explicit track ends at 18:05:01. A 99 s set is offered just before it, which takes it from 1 second
   out of hours to all 100. The violation isn't new, so nothing warns of that.
4. **Is it all right to get no replacements, where many are safe?** Take 100,000 tracks, two weeks of
   hourly shows, and a weekly limit of three by an artist. The order is a 400 s track, 200 s of talk,
   an explicit track that begins just as its hours do, and talk that overruns by 10 s. The first track
   gets no replacements, in 0.3 s, with `is_exhaustive` false. Without the weekly limit it gets five.
   There's no way to ask for a longer search.
5. **Should more spellings match?** `"Weird Al" Yankovic` with straight and with curly quotes are two
   artists, so playing both breaks no limit. So are `...And Oceans` and `…And Oceans`, `Ștefan` and
   `Ştefan`, and `Beyoncé` and `Beyonce`.
6. **Should a change to a past order leave a trace?** A presenter emptied an order from 2023, and the
   next show's violation went with it.

### What was tried

- About 3,700 small random stations, against a separate brute-force model: every report, every
  position's replacements, and sets at every place. Three in four were on the air as the clocks
  changed. All agreed.
- About 5,000 requests for sets with 100,000 tracks, from crates and at any place, under five sets
  of limits. None failed. An ordinary show's sets took 0.3 s, or 0.8 to 1.2 s if every name was long
  and in Korean, and 1.2 s with 600,000 tracks.
- Odd names in paths and queries, odd `before` values, time zones, hours, and dates in 1970 and 9892.
- The largest batches, crates and orders, and removing an account with 20 full crates.
- Strangers and presenters on a director's routes, repeated idempotency keys, and restarts with a
  presenter's or a former director's name.
- 24 callers at once, a kill during writes, a second server on the same data, data behind a link,
  and a log that was cut short or replaced while in use.
