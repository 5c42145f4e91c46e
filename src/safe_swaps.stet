// Decides whether one track may be suggested in place of another. Unless they're the same length,
// that moves everything after them, so the rest of the show has to be checked again too.
import ./context { Context }
import ./plays { Item, Play, Song, Subject, runs_past_news, seconds_left, subjects_in }
import ./policy { Limit }
import ./quota { share_is_no_worse }
import ./repeats { applies_to }
import ./safety {
  brings_plays_together, is_clear, is_in_breach, keeps_local_share, same_breaches, still_air,
  were_close,
}
import ./slots { Slot }

pub fn with_swap(items: [Item], index: Size, song: Frozen<Song>) -> List<Item> {
  require index < items.size

  claim result.size == items.size and result[index] == :song(song)
  claim every i in 0..items.size { i == index or result[i] == items[i] }

  var after = copy items
  after[index] = :song(song)
  after
}

// If a song is `:wrong_length`, then so is any other of that length.
pub type Verdict = safe | wrong_song | wrong_length

pub fn judge_swap(context: Context, items: [Item], index: Size, song: Frozen<Song>) -> Verdict {
  require index < items.size and items[index] is :song(_)

  // The new track takes part in no violation, and the local share is no worse.
  claim if result is :safe {
    is_clear(context, with_swap(items, index, song), index)
      and share_is_no_worse(items, with_swap(items, index, song), context.policy.min_local_percent)
  }

  // The show ends by the news, or else no later than it did.
  claim if result is :safe {
    song.seconds <= items[index].seconds()
      or context.slot.start
          + items.sum(item => item.seconds())
          - items[index].seconds()
          + song.seconds
        <= context.slot.news
  }

  // No item is pushed past the news, or has more seconds out of hours than it had.
  claim if result is :safe {
    every i in 0..items.size {
      if runs_past_news(context.slot, with_swap(items, index, song), i) {
        runs_past_news(context.slot, items, i)
      }
    }
  }

  claim if result is :safe {
    every i in 0..items.size {
      context.seconds_out_of_hours(with_swap(items, index, song), i)
        <= context.seconds_out_of_hours(items, i)
    }
  }

  // Any breach, in any show, is one that the same plays made before.
  claim if result is :safe {
    same_breaches(
      context.timeline(items).plays,
      context.timeline(with_swap(items, index, song)).plays,
      context.policy.limits,
    )
  }

  after = with_swap(items, index, song)
  if not keeps_local_share(context, items, after) or not is_clear(context, after, index) {
    return :wrong_song
  }

  if seconds_left(context.slot, after) < min(seconds_left(context.slot, items), 0) {
    return :wrong_length
  }

  for i in 0..items.size {
    if context.seconds_out_of_hours(after, i) > context.seconds_out_of_hours(items, i) {
      return :wrong_length
    }
  }

  (old_timeline, new_timeline) = (context.timeline(items), context.timeline(after))
  (limits, subjects) = (context.policy.limits, subjects_in(after))
  if brings_plays_together(old_timeline, new_timeline, limits, subjects) { return :wrong_length }

  proof swap_keeps_the_news(context.slot, items, after, index)
  proof swap_silences_nothing(context, items, after, index)
  proof swap_adds_no_breach(
    old_timeline.plays, new_timeline.plays, limits, subjects, context.earlier.size, items.size,
    index,
  )
  :safe
}

proof fn swap_keeps_the_news(slot: Slot, items: [Item], after: [Item], index: Size) {
  require index < items.size and after.size == items.size
  require every i in 0..items.size { i == index or after[i] == items[i] }
  require seconds_left(slot, after) >= min(seconds_left(slot, items), 0)

  claim every i in 0..items.size {
    if runs_past_news(slot, after, i) { runs_past_news(slot, items, i) }
  }
}

proof fn swap_silences_nothing(context: Context, items: [Item], after: [Item], index: Size) {
  require index < items.size and after.size == items.size
  require every i in 0..items.size { i == index or after[i] == items[i] }
  require seconds_left(context.slot, after) >= min(seconds_left(context.slot, items), 0)

  claim still_air(context.timeline(items).plays, context.timeline(after).plays)
}

// The show's `size` plays begin at `from`, and the one at `from + index` was swapped.
proof fn swap_adds_no_breach(
  before: [Play],
  after: [Play],
  limits: [Limit],
  subjects: [Subject],
  from: Int,
  size: Int,
  index: Int,
) {
  require after.size == before.size
    and 0 <= from
    and 0 <= index < size
    and from + size <= after.size
  require every i in 0..after.size { from <= i < from + size or after[i] == before[i] }
  require every i in 0..after.size { i == from + index or after[i].item == before[i].item }
  require still_air(before, after)
  require after[from + index].item is :song(_) and not is_in_breach(after, limits, from + index)
  require every i in from..from + size, subject: Subject {
    if after[i].item.counts_for(subject) { subjects.has(subject) }
  }

  require every subject in subjects, limit in limits {
    if applies_to(limit, subject) { were_close(before, after, subject, limit) }
  }

  claim same_breaches(before, after, limits)
}
