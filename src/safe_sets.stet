// Decides whether a set of tracks may be suggested for a place in a running order. Any items after
// that place are pushed back, so they have to be checked again too.
import ./context { Context }
import ./plays { Item, Play, Song, Subject, Timeline, seconds_left, subjects_in }
import ./policy { Limit }
import ./quota { share_is_no_worse }
import ./repeats { applies_to, is_breach }
import ./safety {
  brings_plays_together, is_clear, is_in_breach, keeps_local_share, same_breaches, still_air,
  were_close,
}

// Puts the set before the item at `index`, or at the end if that's `items.size`.
pub fn with_set(items: [Item], index: Size, set: [Frozen<Song>]) -> List<Item> {
  require index <= items.size

  claim result.size == items.size + set.size and result[..index] == items[..index]
  claim every i, song in set { result[index + i] == :song(song) }
  claim result[index + set.size..] == items[index..]
  claim result.sum(item => item.seconds())
    == items.sum(item => item.seconds()) + set.sum(song => song.seconds)

  items[..index] + set.map(song => Item.song(song)) + items[index..]
}

// Whether `set` may be played after the first `index` items, and before the rest.
pub fn is_safe_set(context: Context, items: [Item], index: Size, set: [Frozen<Song>]) -> Bool {
  require index <= items.size

  // The whole order ends by the news, to the second.
  claim if result {
    context.slot.start + items.sum(item => item.seconds()) + set.sum(song => song.seconds)
      <= context.slot.news
  }

  // Its tracks take part in no violation, and the local share is no worse.
  claim if result {
    every i in index..index + set.size { is_clear(context, with_set(items, index, set), i) }
  }

  claim if result {
    share_is_no_worse(items, with_set(items, index, set), context.policy.min_local_percent)
  }

  // No item has more seconds out of hours than it had.
  claim if result {
    every i in 0..items.size {
      context.seconds_out_of_hours(
        with_set(items, index, set),
        if i < index { i } else { i + set.size },
      ) <= context.seconds_out_of_hours(items, i)
    }
  }

  // Any breach, in any show, is one that was there without the set.
  claim if result
      and context.timeline(items) returns old_timeline
      and context.timeline(with_set(items, index, set)) returns new_timeline {
    only_old_breaches(
      old_timeline.plays,
      new_timeline.plays,
      context.policy.limits,
      context.place_of(index),
      set.size,
    )
  }

  after = with_set(items, index, set)
  if seconds_left(context.slot, after) < 0 { return false }
  if not keeps_local_share(context, items, after) { return false }
  for i in index..index + set.size {
    if not is_clear(context, after, i) { return false }
  }

  for i in index..items.size {
    if context.seconds_out_of_hours(after, i + set.size) > context.seconds_out_of_hours(items, i) {
      return false
    }
  }

  if pushes_plays_together(context, items, index, set) { return false }

  proof clear_set_adds_no_breach(context, items, after, index)
  true
}

// Whether the set pushes the items after it into a new breach, with the plays of a later show. Only
// its length matters.
pub fn pushes_plays_together(
  context: Context,
  items: [Item],
  index: Size,
  set: [Frozen<Song>],
) -> Bool {
  require index <= items.size

  claim if not result
      and context.timeline(items) returns old_timeline
      and context.timeline(with_set(items, index, set)) returns new_timeline {
    stay_apart(
      old_timeline.plays,
      without(new_timeline.plays, context.place_of(index), set.size),
      context.policy.limits,
      items[index..],
    )
  }

  subjects = subjects_in(items[index..])
  if subjects.is_empty() { return false }

  (plays, at) = (context.timeline(with_set(items, index, set)).plays, context.place_of(index))
  pushed = Timeline(plays[..at] + plays[at + set.size..])
  brings_plays_together(context.timeline(items), pushed, context.policy.limits, subjects)
}

// The plays without the `added` ones at `at`, and with the others' times as they are.
spec fn without(plays: [Play], at: Int, added: Int) -> [Play] {
  if 0 <= at <= at + added <= plays.size { plays[..at] + plays[at + added..] } else { plays }
}

// Any breach by an artist or album of the items in `rest` is of plays that were close before.
spec fn stay_apart(before: [Play], pushed: [Play], limits: [Limit], rest: [Item]) -> Bool {
  every item in rest, limit in limits, subject: Subject {
    if item.counts_for(subject) and applies_to(limit, subject) {
      were_close(before, pushed, subject, limit)
    }
  }
}

// Where a play was, before `added` others were put in at `at`.
spec fn old_place(place: Int, at: Int, added: Int) -> Int {
  if place < at { place } else { place - added }
}

pub spec fn only_old_breaches(
  before: [Play],
  after: [Play],
  limits: [Limit],
  at: Int,
  added: Int,
) -> Bool {
  every limit in limits, subject: Subject, first: Int, last: Int {
    if applies_to(limit, subject) and is_breach(after, subject, limit, first, last) {
      is_breach(before, subject, limit, old_place(first, at, added), old_place(last, at, added))
    }
  }
}

// A set first pushes the rest of the order back, and then goes in without moving any other play.
proof fn clear_set_adds_no_breach(context: Context, items: [Item], after: [Item], index: Size) {
  require index <= items.size <= after.size

  spec added = after.size - items.size
  spec at = context.earlier.size + index

  require after[..index] == items[..index] and after[index + added..] == items[index..]
  require every i in index..index + added { is_clear(context, after, i) }
  require seconds_left(context.slot, after) >= 0
  require if context.timeline(items) returns old_timeline
      and context.timeline(after) returns new_timeline {
    stay_apart(
      old_timeline.plays,
      without(new_timeline.plays, at, added),
      context.policy.limits,
      items[index..],
    )
  }

  claim only_old_breaches(
    context.timeline(items).plays,
    context.timeline(after).plays,
    context.policy.limits,
    at,
    added,
  )

  if context.timeline(items) returns old_timeline and context.timeline(after) returns new_timeline {
    (pushed, limits) = (without(new_timeline.plays, at, added), context.policy.limits)
    push_adds_no_breach(old_timeline.plays, pushed, limits, at, items[index..])

    prove every place in at..at + added { not is_in_breach(new_timeline.plays, limits, place) } by {
      prove is_clear(context, after, place - context.earlier.size)
    }

    insertion_adds_no_breach(pushed, new_timeline.plays, limits, at, added)
  }
}

// The plays are the same, but for the times of `rest`, which begins at `at`.
spec fn is_push(before: [Play], pushed: [Play], at: Int, rest: [Item]) -> Bool {
  0 <= at
    and at + rest.size <= before.size
    and pushed.size == before.size
    and (every i in 0..before.size { pushed[i].item == before[i].item })
    and (every i in 0..before.size {
      if at <= i < at + rest.size { pushed[i].item == rest[i - at] } else { pushed[i] == before[i] }
    })
}

proof fn push_adds_no_breach(
  before: [Play],
  pushed: [Play],
  limits: [Limit],
  at: Int,
  rest: [Item],
) {
  require is_push(before, pushed, at, rest), still_air(before, pushed)
  require stay_apart(before, pushed, limits, rest)

  claim same_breaches(before, pushed, limits)
}

spec fn is_insertion(before: [Play], after: [Play], at: Int, added: Int) -> Bool {
  0 <= at <= before.size
    and added >= 0
    and after.size == before.size + added
    and after[..at] == before[..at]
    and after[at + added..] == before[at..]
}

proof fn insertion_adds_no_breach(
  before: [Play],
  after: [Play],
  limits: [Limit],
  at: Int,
  added: Int,
) {
  require is_insertion(before, after, at, added)
  require every place in at..at + added { not is_in_breach(after, limits, place) }

  claim only_old_breaches(before, after, limits, at, added)

  prove every limit in limits, subject: Subject, first: Int, last: Int {
    if applies_to(limit, subject) and is_breach(after, subject, limit, first, last) {
      is_breach(before, subject, limit, old_place(first, at, added), old_place(last, at, added))
    }
  } by {
    if applies_to(limit, subject) and is_breach(after, subject, limit, first, last) {
      breach_without_insertion(before, after, subject, limit, first, last, at, added)
    }
  }
}

proof fn breach_without_insertion(
  before: [Play],
  after: [Play],
  subject: Subject,
  limit: Limit,
  first: Int,
  last: Int,
  at: Int,
  added: Int,
) {
  require is_insertion(before, after, at, added), is_breach(after, subject, limit, first, last)
  require every place in at..at + added {
    if first <= place <= last { not after[place].item.counts_for(subject) }
  }

  claim is_breach(before, subject, limit, old_place(first, at, added), old_place(last, at, added))

  // A breach that spans the new plays counts none of them, and has the same plays on each side.
  if first < at <= last {
    prove after[at..at + added].count(play => play.item.counts_for(subject)) == 0
    prove after[first..at] == before[first..at]
    prove after[at + added..last + 1] == before[at..last + 1 - added]
  }
}
