// Rules out, at a glance, most of the tracks that a search would have to check one by one. Under a
// weekly limit that can be most of the catalog.
import ./context { Context }
import ./plays { Item, Play, Song, Subject, start_of }
import ./policy { Limit }
import ./repeats { applies_to }

// The songs that might take the place of the item at `index`.
pub fn shortlist_for_swap(
  context: Context,
  items: [Item],
  index: Size,
  catalog: [Frozen<Song>],
) -> List<Frozen<Song>> {
  require index < items.size

  claim every song in result { catalog.has(song) }

  start = start_of(context.slot, items, index)
  still_playable(catalog, items, used_up(context, items, index, start, push: none))
}

// The songs that might be in a set of up to `longest` seconds, after the first `index` items.
pub fn shortlist_for_set(
  context: Context,
  items: [Item],
  index: Size,
  longest: Size,
  catalog: [Frozen<Song>],
) -> List<Frozen<Song>> {
  require index <= items.size

  claim every song in result { catalog.has(song) }

  latest_start = start_of(context.slot, items, index) + longest - 1
  var songs =
    still_playable(catalog, items, used_up(context, items, index, latest_start, push: longest))
  songs.retain(song => song.seconds <= longest)
  songs
}

// A song that's already in the show is never suggested.
fn still_playable(
  catalog: [Frozen<Song>],
  items: [Item],
  ruled_out: Set<Subject>,
) -> List<Frozen<Song>> {
  played =
    Set.of(items.filter_map(item => if item is :song(song) { some(copy song.id) } else { none }))
  catalog.filter(
    song => not played.has(song.id) and not song.subjects.any(subject => ruled_out.has(subject))
  )
}

// The subjects that have no room left for a track that follows the first `index` items, and begins
// by `latest_start`. With a `push`, the rest of the items follow it, up to that many seconds later.
fn used_up(
  context: Context,
  items: [Item],
  index: Size,
  latest_start: Int,
  push: Size?,
) -> Set<Subject> {
  require index <= items.size

  (plays, at) = (context.timeline(items).plays, context.place_of(index))
  earliest_end = start_of(context.slot, items, index) + 1
  var subjects = Set<Subject>()
  for limit in context.policy.limits {
    if limit.in_a_row { continue }
    later = context.later.filter(play => play.start - earliest_end < limit.seconds())
    subjects.extend(at_limit(still_in_period(plays[..at], latest_start, limit), limit))
    subjects.extend(at_limit(later, limit))

    // These share a period with the track, and with the nearest plays on one side or the other.
    delay = push else continue
    rest = plays[at..context.place_of(items.size)].filter(
      play => play.start + delay - earliest_end < limit.seconds()
    )
    last = rest.last() else continue
    subjects.extend(at_limit(still_in_period(plays[..at], last.start + delay, limit) + rest, limit))
    subjects.extend(at_limit(rest + later, limit))
  }

  subjects
}

// The plays that share one of the limit's periods with a later one that begins at `start`.
fn still_in_period(plays: [Play], start: Int, limit: Limit) -> List<Play> {
  plays.filter(play => start - play.end < limit.seconds())
}

// The subjects that these plays leave no room for.
fn at_limit(plays: [Play], limit: Limit) -> List<Subject> {
  var counts = Map<Subject, Int>()
  for play in plays {
    :song(song) = play.item else continue
    for i, subject in song.subjects {
      if applies_to(limit, subject) and not song.subjects[..i].has(subject) {
        counts.increment(subject)
      }
    }
  }

  counts.filter_map((subject, count) => if count >= limit.max_plays { some(subject) } else { none })
}
