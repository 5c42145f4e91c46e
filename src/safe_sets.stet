// Decides whether a set of tracks may be suggested for the gap before the news.
import ./context { Context }
import ./plays { Item, Play, Song, Subject, seconds_left }
import ./policy { Limit }
import ./quota { share_is_no_worse }
import ./repeats { applies_to, is_breach }
import ./safety { is_clear, is_in_breach, keeps_local_share }

pub fn with_set(items: [Item], set: [Frozen<Song>]) -> List<Item> {
  claim result.size == items.size + set.size and result[..items.size] == items
  claim every i, song in set { result[items.size + i] == :song(song) }

  items + set.map(song => Item.song(song))
}

// Whether `set` may be played after `items`.
pub fn is_safe_set(context: Context, items: [Item], set: [Frozen<Song>]) -> Bool {
  // It ends by the news, to the second.
  claim if result {
    context.slot.start + items.sum(item => item.seconds()) + set.sum(song => song.seconds)
      <= context.slot.news
  }

  // Its tracks take part in no violation, and the local share is no worse.
  claim if result {
    every index in items.size..items.size + set.size {
      is_clear(context, with_set(items, set), index)
    }
  }

  claim if result {
    share_is_no_worse(items, with_set(items, set), context.policy.min_local_percent)
  }

  // Any breach, in any show, is one that was there without the set.
  claim if result
      and context.timeline(items) returns old_timeline
      and context.timeline(with_set(items, set)) returns new_timeline {
    only_old_breaches(
      old_timeline.plays,
      new_timeline.plays,
      context.policy.limits,
      context.place_of(items.size),
      set.size,
    )
  }

  after = with_set(items, set)
  if seconds_left(context.slot, after) < 0 { return false }
  if not keeps_local_share(context, items, after) { return false }
  for index in items.size..after.size {
    if not is_clear(context, after, index) { return false }
  }

  proof clear_set_adds_no_breach(context, items, after)
  true
}

// Where a play was, before `added` others were put in at `at`.
spec fn old_place(place: Int, at: Int, added: Int) -> Int {
  if place < at { place } else { place - added }
}

pub spec fn only_old_breaches(
  before: [Play],
  after: [Play],
  limits: [Limit],
  at: Int,
  added: Int,
) -> Bool {
  every limit in limits, subject: Subject, first: Int, last: Int {
    if applies_to(limit, subject) and is_breach(after, subject, limit, first, last) {
      is_breach(before, subject, limit, old_place(first, at, added), old_place(last, at, added))
    }
  }
}

proof fn clear_set_adds_no_breach(context: Context, items: [Item], after: [Item]) {
  require items.size <= after.size and after[..items.size] == items
  require every index in items.size..after.size { is_clear(context, after, index) }

  claim only_old_breaches(
    context.timeline(items).plays,
    context.timeline(after).plays,
    context.policy.limits,
    context.place_of(items.size),
    after.size - items.size,
  )

  if context.timeline(items) returns old_timeline and context.timeline(after) returns new_timeline {
    (at, added, limits) =
      (context.earlier.size + items.size, after.size - items.size, context.policy.limits)

    // The set goes in without moving any other play.
    prove is_insertion(old_timeline.plays, new_timeline.plays, at, added)
    prove every place in at..at + added { not is_in_breach(new_timeline.plays, limits, place) } by {
      prove is_clear(context, after, place - context.earlier.size)
    }

    insertion_adds_no_breach(old_timeline.plays, new_timeline.plays, limits, at, added)
  }
}

spec fn is_insertion(before: [Play], after: [Play], at: Int, added: Int) -> Bool {
  0 <= at <= before.size
    and added >= 0
    and after.size == before.size + added
    and after[..at] == before[..at]
    and after[at + added..] == before[at..]
}

proof fn insertion_adds_no_breach(
  before: [Play],
  after: [Play],
  limits: [Limit],
  at: Int,
  added: Int,
) {
  require is_insertion(before, after, at, added)
  require every place in at..at + added { not is_in_breach(after, limits, place) }

  claim only_old_breaches(before, after, limits, at, added)

  prove every limit in limits, subject: Subject, first: Int, last: Int {
    if applies_to(limit, subject) and is_breach(after, subject, limit, first, last) {
      is_breach(before, subject, limit, old_place(first, at, added), old_place(last, at, added))
    }
  } by {
    if applies_to(limit, subject) and is_breach(after, subject, limit, first, last) {
      breach_without_insertion(before, after, subject, limit, first, last, at, added)
    }
  }
}

proof fn breach_without_insertion(
  before: [Play],
  after: [Play],
  subject: Subject,
  limit: Limit,
  first: Int,
  last: Int,
  at: Int,
  added: Int,
) {
  require is_insertion(before, after, at, added), is_breach(after, subject, limit, first, last)
  require every place in at..at + added {
    if first <= place <= last { not after[place].item.counts_for(subject) }
  }

  claim is_breach(before, subject, limit, old_place(first, at, added), old_place(last, at, added))

  // A breach that spans the new plays counts none of them, and has the same plays on each side.
  if first < at <= last {
    prove after[at..at + added].count(play => play.item.counts_for(subject)) == 0
    prove after[first..at] == before[first..at]
    prove after[at + added..last + 1] == before[at..last + 1 - added]
  }
}
