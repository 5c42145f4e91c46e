# Notes

## Rules that must always hold
1. If my order breaks a repetition limit, I'm told, even when the other plays are in another show. A
   collaboration counts for every artist who's credited on it. A track that never airs never hides a
   repetition, and nor do the control characters, hyphens and full-width forms listed under "Names".
2. An explicit track is flagged if any second of it is out of hours, and a show is flagged if it has
   too few local tracks.
3. If I take a suggestion, it creates no new violation, in my show or in anyone else's, and it puts no
   more of any explicit track out of hours.
4. A set is made for the place that I asked for. It ends by the news, to the second, and so does
   whatever follows it. Its `seconds_left` is what my report says once I've put it there.
5. The sets in a reply are closest to the news first, and fewer tracks win a tie.
6. A withdrawn track is never suggested, and its plays still count.
7. If I ask for suggestions from a crate, every track that I'm offered is in that crate now. A crate
   never loosens a rule, and plays from outside it still count.
8. Only someone who is a director now does a director's work, such as changing the catalog, the rules
   and the schedule, and the station always has one. Only they and I change my order or my crates.
9. What the service said it saved is still there after a crash.

## Other rules

### Shows and orders
- Each show has its own `news_at`, which is also when it ends. A show with a bulletin in the middle is
  scheduled as two shows.
- An order is refused until the director has set the rules.
- An order with violations is saved, so that it can be mended a track at a time. Meanwhile it counts
  against the shows around it, and they're told of the clash too.
- The news starts on time. A track that would run past it still counts toward limits and the local
  share, as if it were cut off there, even if it would never air.
- Past shows are checked against today's rules and catalog. A presenter may change their order after
  the show, since they know what was really played, and that leaves no trace of the old one.
- Canceling a show deletes its order. Moving it, or removing its presenter, doesn't.
- `/shows?from=` lists the shows that start then or later, so it leaves out one that's already on. A
  time with a fraction of a second gets 400.

### Limits, explicit hours and the local share
- A track counts if any part of it falls in a limit's period, which is the safer reading for the
  license. So two plays share a period if less than its length passes from the end of one to the start
  of the other.
- Neither talk nor the news ends a run of tracks "in a row". Only another track that airs does, or the
  end of the limit's period.
- A breach is blamed on the last of the show's tracks in it, and on as many as it's over the limit.
- An album is its title and its own `artist` together. A track needn't have one.
- Explicit hours are the same each day, and may run over midnight. An empty list means never, and
  00:00 to 24:00 means always.
- An explicit track's seconds after the news are out of hours if the clock says so. So a shorter
  replacement may bring more of an overrunning explicit track on the air out of hours, so long as its
  whole length has no more such seconds.
- The local share goes by tracks and not by airtime, and is for each show by itself.

### Suggestions
- A violation is new unless the same plays already broke the same rule. So one that was there already
  may move with its tracks.
- Each suggestion is for the order as it's stored, and is meant to be taken alone. Nothing is held for
  the presenter, so the report on their next submission has the last word.
- Replacements that end an overrun come first, then local ones if the show is short of them, and then
  the nearest in length. A track that would start after the news gets none, and talk can't be replaced.
- If a set is offered for one `max_tracks`, then one is for any higher.

### Names
- The names of artists, albums and tags match without regard to case, the kind or number of spaces,
  invisible characters, ten styles of apostrophe (‘ ’ ‛ ʼ ʻ ʹ ′ ´ ＇ and the backtick) or the dot on an
  i. U+2010 to U+2015, U+2212, U+FE58 and U+FE63 count as the plain hyphen, and the full-width forms
  U+FF01 to U+FF5E as their plain characters. Names are shown as they were typed.
- The invisible characters are Unicode's default-ignorable ones, such as a zero-width space, and the
  control characters U+0000 to U+001F and U+007F to U+009F. But U+0009 to U+000D and U+0085 are spaces.
- Any other difference makes another name. That includes accents, double quotes, ellipses, other
  apostrophes, half-width katakana, rarer dashes such as U+2043 and U+2E3A, and a hyphen for a space.
  So "Νίκος" isn't "ΝΙΚΟΣ", "The Kites" isn't "Kites", and "A feat. B" has to be entered as two artists.
- A name with only spaces and invisible characters gets 400, in a track, a tag, a crate, a show or a
  new local artist. One that was saved earlier is still shown, matches any other like it, and can be
  replaced or removed. So it's still taken in a filter on tracks, and when removing a local artist,
  which gets 404 if there's none.
- Local artists who were saved apart, and whose names now match, are both listed until that name is
  added or removed.

### The catalog and crates
- Sending a track again replaces its tags, and one with none is shown with no `tags` field.
- Apart from suggestions, a withdrawn track is an ordinary one. An order may have it, it isn't flagged,
  it can be replaced, and it's listed in its crates. Sending it again leaves it withdrawn, and deleting
  it takes it off the list.
- A crate doesn't stop a track from being deleted. The id leaves every crate's `tracks`, and doesn't
  return if it's reused.
- A track can be replaced from a crate that it isn't in.
- Removing an account deletes its crates, and a change of role or password keeps them. Crates may
  share a name.
- An unknown crate gets 404, in a path or a query, and so does an empty `crate=`. An empty `tag=` or
  `artist=` filters nothing.

### Accounts
- A new station has no accounts, and so no director, until it's started with `DIRECTOR_NAME`. Nobody
  signs up by themselves.
- A director's account can't be removed, or have its password reset. A presenter whose password is
  reset keeps their shows.
- A former director keeps their account, sessions and shows. Their director's access ends at once, so a
  write that's under way gets 403, even one for their own show or crate, which they can send again.
- `DIRECTOR_NAME` never brings back a former director, or adds anyone by their name, even after they're
  removed. A director can still add an account by that name.

### Sizes
- A show is up to 24 hours and 500 items, and a track or a talk is up to 2 hours.
- A track has up to 20 artists and 10 tags, and a name is up to 300 bytes.
- There are up to 16 limits, each of up to a week and 1,000 plays, and 24 ranges of explicit hours.
- A set has up to 8 tracks, a reply up to 20 replacements, and a page up to 200 tracks or shows.
- A crate has up to 2,000 ids, and 200 names in each other list.
- A request is up to 64 KiB, or 2 MB for tracks or a crate.
