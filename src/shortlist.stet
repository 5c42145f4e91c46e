// Rules out, at a glance, most of the tracks that a search would have to check one by one. Under a
// weekly limit that can be most of the catalog.
import ./context { Context }
import ./plays { Item, Play, Song, Subject, start_of }
import ./policy { Limit }
import ./repeats { applies_to }

// The songs that might be played after the first `kept` items, if they begin by `latest_start`. A
// song that's already in the show is never suggested.
pub fn shortlist(
  context: Context,
  items: [Item],
  kept: Size,
  latest_start: Int,
  catalog: [Frozen<Song>],
) -> List<Frozen<Song>> {
  require kept <= items.size

  claim every song in result { catalog.has(song) }

  timeline = context.timeline(items)
  before = timeline.plays[..context.place_of(kept)]
  earliest_end = start_of(context.slot, items, kept) + 1
  var used_up = Set<Subject>()
  for limit in context.policy.limits {
    if limit.in_a_row { continue }
    used_up.extend(
      at_limit(before.filter(play => latest_start - play.end < limit.seconds()), limit)
    )
    used_up.extend(
      at_limit(context.later.filter(play => play.start - earliest_end < limit.seconds()), limit)
    )
  }

  played =
    Set.of(items.filter_map(item => if item is :song(song) { some(copy song.id) } else { none }))
  catalog.filter(
    song => not played.has(song.id) and not song.subjects.any(subject => used_up.has(subject))
  )
}

// The subjects that the items from `index` on leave no room for, in a set that goes before them and
// pushes them back by up to `longest` seconds.
pub fn used_up_by_rest(
  context: Context,
  items: [Item],
  index: Size,
  longest: Size,
) -> Set<Subject> {
  require index <= items.size

  var used_up = Set<Subject>()
  if index == items.size { return used_up }

  (plays, at) = (context.timeline(items).plays, context.place_of(index))
  earliest_end = start_of(context.slot, items, index) + 1
  for limit in context.policy.limits {
    if limit.in_a_row { continue }
    rest = plays[at..context.place_of(items.size)].filter(
      play => play.start + longest - earliest_end < limit.seconds()
    )
    latest_start = (rest.last() else continue).start + longest

    // They share a period with the set, and with the nearest plays on one side or the other.
    before = plays[..at].filter(play => latest_start - play.end < limit.seconds())
    later = context.later.filter(play => play.start - earliest_end < limit.seconds())
    used_up.extend(at_limit(before + rest, limit))
    used_up.extend(at_limit(rest + later, limit))
  }

  used_up
}

// The subjects that these plays leave no room for.
fn at_limit(plays: [Play], limit: Limit) -> List<Subject> {
  var counts = Map<Subject, Int>()
  for play in plays {
    :song(song) = play.item else continue
    for i, subject in song.subjects {
      if applies_to(limit, subject) and not song.subjects[..i].has(subject) {
        counts.increment(subject)
      }
    }
  }

  counts.filter_map((subject, count) => if count >= limit.max_plays { some(subject) } else { none })
}
