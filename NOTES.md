# Notes

## Open questions
SPEC.md leaves these open. Each has the answer that the program gives today.

- **When is the news?** Each show has its own `news_at`, which is also when it ends. A show with a
  bulletin in the middle is scheduled as two shows.
- **Is the local share by tracks or by airtime?** By tracks, and for each show by itself.
- **Does a track count if only part of it falls in a limit's period?** Yes. That's the stricter
  reading, so it's the safer one for the license.
- **Does talk or the news end a run of tracks "in a row"?** No, for the same reason. Only another
  track that airs does, or the end of the limit's period.
- **Is a running order with violations saved?** Yes, so that it can be mended a track at a time. It
  counts against the shows around it meanwhile, and they're told of the clash too.
- **Do an explicit track's seconds after the news count as outside its hours?** Yes, if the clock
  says so, as they do in a report. So a shorter replacement may bring more of an overrunning explicit
  track on the air out of hours, so long as its whole length has no more such seconds.

## Rules that must always hold
1. If my order breaks a repetition limit, I'm told, even when the other plays are in another show.
2. A collaboration counts for every artist who's credited on it.
3. If I take a suggestion, it creates no new violation, in my show or in anyone else's.
4. A suggested set ends by the news, to the second, and so does whatever follows it in the order.
5. An explicit track is flagged if any second of it is outside the allowed hours, and a show is
   flagged if it has too few local tracks.
6. Only the music director changes the catalog, the rules and the schedule. Only they and I change my
   running order.
7. What the service said it saved is still there after a crash.
8. Only someone who is a director now does a director's work, and the station always has one.
9. A withdrawn track is never suggested, and its plays still count.
10. The control characters, hyphens and full-width forms that are listed below never hide a
    repetition. This covers just those characters.
11. If I ask for suggestions from a crate, every track I'm offered is in that crate now.
12. A crate never loosens a rule, and plays from outside it still count.
13. Only I and a director change my crate.
14. A set that I ask for before an item is made for that place, and its `seconds_left` is what my
    report says once I've put it there.
15. A track that never airs never hides a repetition.
16. A suggestion never puts more of an explicit track outside its hours.
17. The sets in a reply are closest to the news first, and fewer tracks win a tie.

## Other rules
- Two plays share a period if less than its length passes from the end of one to the start of the
  other. Every show within that reach counts, and not just the nearest.
- Names match without regard to case, the kind or number of spaces, invisible characters, ten styles
  of apostrophe (‘ ’ ‛ ʼ ʻ ʹ ′ ´ ＇ and the backtick) or the dot on an i. Accents, double quotes,
  ellipses and any other apostrophes stay distinct, so "Νίκος" isn't "ΝΙΚΟΣ". Other spellings, such
  as "The Kites" and "Kites", are different artists, and "A feat. B" has to be entered as two.
- The invisible characters are Unicode's default-ignorable ones, such as a zero-width space, and the
  control characters U+0000 to U+001F and U+007F to U+009F. But U+0009 to U+000D and U+0085 are spaces.
- A name with only spaces and invisible characters gets 400, in a track, a crate, a show or a new
  local artist. One that was saved earlier is still shown, matches any other like it, and can be
  replaced or removed. So it's still taken in a filter on tracks, and when removing a local artist,
  which gets 404 if there's none.
- Local artists who were saved apart, and whose names now match, are both listed until that name is
  added or removed.
- In artists, albums and tags, U+2010 to U+2015, U+2212, U+FE58 and U+FE63 count as the plain hyphen,
  and the full-width forms U+FF01 to U+FF5E as their plain characters. Half-width katakana and rarer
  dashes, such as U+2043 and U+2E3A, stay distinct. A hyphen isn't a space. Names are shown as they
  were typed.
- A tag is checked and matched as an artist's name is. Sending a track again replaces its tags, and
  one with none is shown with no `tags` field.
- An album is its title and its own `artist` together. A track needn't have one.
- A track is local if any of its credited artists is.
- Explicit hours are the same each day, and may run over midnight. An empty list means never, and
  00:00 to 24:00 means always.
- A breach is blamed on the last of the show's tracks in it, and on as many as it's over the limit.
- The news starts on time. A track that would run past it is flagged, and still counts toward limits
  and the local share, as if it were cut off there. That's so even if it would start at or after the
  news, and so never airs. But then it doesn't end a run, as one that airs for even a second does.
- A violation is new unless the same plays already broke the same rule. A suggestion also never makes
  an overrun longer, or a show that's short of local tracks any shorter of them.
- A set that goes before an item makes the rest of the order later. It isn't offered if that puts more of
  an explicit track outside its hours, or brings a track too near a play in a later show, so the best
  set may end well short of the news. A violation that was there already may move with its tracks.
- A `before` that's an integer but no place in the order gets 404, however many digits it has.
- Each suggestion is for the order as it's stored, and is meant to be taken alone. Nothing is held
  for the presenter, so the report on their next submission has the last word.
- A track that's already in the show isn't suggested, and the sets in one reply share no tracks.
- If a set is offered for one `max_tracks`, then one is for any higher.
- Replacements that end an overrun come first, then local ones if the show is short of them, and then
  the nearest in length. A track that would start after the news gets none, and talk can't be
  replaced.
- An order is refused until the director has set the rules.
- Past shows are checked against today's rules and catalog.
- A presenter may change their order after the show, since they know what was really played. That
  leaves no trace of the order as it was.
- `/shows?from=` lists the shows that start then or later, so it leaves out one that's already on. It
  takes whole seconds, and a time with a fraction gets 400.
- Nothing caps the plays within a limit's reach, so README.md has to give the sizes that are slow or
  fail.
- A search's effort isn't charged for the whole-show check of each safe replacement.
- A withdrawn track is otherwise an ordinary one: an order may have it, it isn't flagged, and it can
  be replaced. Sending it again leaves it withdrawn, and deleting it takes it off the list.
- Suggestions from a crate are what they'd be if every track outside it were withdrawn, so there may
  be none. The track that's being replaced needn't be in it.
- A withdrawn track stays in its crates, and is listed with them.
- A crate doesn't stop a track from being deleted. The id leaves every crate's `tracks`, and doesn't
  return if it's reused.
- A crate keeps its owner, whoever replaces it. Removing an account deletes its crates, and a change
  of role or password keeps them. Crates may share a name.
- An unknown crate gets 404, in a path or a query, and so does an empty `crate=`. An empty `tag=`
  filters nothing, as with `artist=`.
- Only the last page of tracks is short.
- Canceling a show deletes its order. Moving it, or removing its presenter, doesn't.
- Nobody signs up by themselves. A director's account can't be removed, or have its password reset.
- A director can change anyone's role but their own. A former director keeps their account, sessions
  and shows. Their director's access ends at once, even for a write that's under way, and a restart
  with their name doesn't bring it back. So their name is kept even after they're removed, and
  `DIRECTOR_NAME` never adds anyone by it. A director still can.
- A write that's under way when its director is demoted gets 403, even one for their own show or
  crate, which they can send again.
- A new station has no accounts, and so no director, until it's started with `DIRECTOR_NAME`.
- Resetting a presenter's password ends their sessions, and their shows stay theirs.
- Sizes: a show is up to 24 hours and 500 items, a track or a talk up to 2 hours, a track has up to 20
  artists and 10 tags, and a name up to 300 bytes. There are up to 16 limits, each of up to a week and
  1,000 plays, and 24 ranges of explicit hours. A set has up to 8 tracks, and a reply up to 20
  replacements. An account has up to 20 crates, each with up to 2,000 ids and 200 names in each other
  list. A request is up to 64 KiB, or 2 MB for tracks or a crate.
