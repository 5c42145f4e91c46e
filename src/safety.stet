// What any suggestion has to pass, whether it's a replacement or a set.
import ./airings { airings_of }
import ./context { Context }
import ./plays { Item, Play, Subject, Timeline, runs_past_news }
import ./policy { Limit }
import ./quota { share_is_no_worse, share_of }
import ./repeats { applies_to, breaches, is_breach, share_a_period }

// The play at `place` is one of the plays of a breach, whichever show the others are in.
pub spec fn is_in_breach(plays: [Play], limits: [Limit], place: Int) -> Bool {
  any limit in limits, subject: Subject, first: Int, last: Int {
    applies_to(limit, subject)
      and is_breach(plays, subject, limit, first, last)
      and first <= place <= last
      and plays[place].item.counts_for(subject)
  }
}

spec fn no_breach_over(plays: [Play], subject: Subject, limit: Limit, place: Int) -> Bool {
  every first: Int, last: Int {
    if is_breach(plays, subject, limit, first, last) { not (first <= place <= last) }
  }
}

fn is_repeated_too_often(timeline: Timeline, limits: [Limit], place: Size) -> Bool {
  require place < timeline.plays.size

  claim result == is_in_breach(timeline.plays, limits, place)

  :song(song) = timeline.plays[place].item else return false
  all_airings = airings_of(timeline.plays, song.subjects)
  for done, subject in song.subjects {
    invariant every checked in song.subjects[..done], limit in limits {
      if applies_to(limit, checked) { no_breach_over(timeline.plays, checked, limit, place) }
    }

    airings = all_airings.get(subject) else panic("it was asked for")
    for tried, limit in limits {
      invariant every checked in limits[..tried] {
        if applies_to(checked, subject) { no_breach_over(timeline.plays, subject, checked, place) }
      }

      if not applies_to(limit, subject) { continue }
      found = breaches(timeline, subject, airings, limit)
      if found.any(breach => breach.first <= place <= breach.last) { return true }
    }
  }

  false
}

// Whether the item at `index` takes part in no violation.
pub fn is_clear(context: Context, items: [Item], index: Size) -> Bool {
  require index < items.size

  claim result
    == (not runs_past_news(context.slot, items, index)
      and not context.is_out_of_hours(items, index)
      and not is_in_breach(
        context.timeline(items).plays,
        context.policy.limits,
        context.place_of(index),
      ))

  not runs_past_news(context.slot, items, index)
    and not context.is_out_of_hours(items, index)
    and not is_repeated_too_often(
      context.timeline(items),
      context.policy.limits,
      context.place_of(index),
    )
}

pub fn keeps_local_share(context: Context, before: [Item], after: [Item]) -> Bool {
  claim result == share_is_no_worse(before, after, context.policy.min_local_percent)

  percent = context.policy.min_local_percent
  share_of(after).deficit(percent) <= share_of(before).deficit(percent)
}

// Whether one of these subjects has a breach in `after` whose plays were too far apart in `before`.
pub fn brings_plays_together(
  before: Timeline,
  after: Timeline,
  limits: [Limit],
  subjects: [Subject],
) -> Bool {
  require before.plays.size == after.plays.size

  claim if not result {
    every subject in subjects, limit in limits {
      if applies_to(limit, subject) { were_close(before.plays, after.plays, subject, limit) }
    }
  }

  all_airings = airings_of(after.plays, subjects)
  for subject, airings in all_airings {
    invariant every checked, _ in all_airings, limit in limits {
      if not _rest.has(checked) and applies_to(limit, checked) {
        were_close(before.plays, after.plays, checked, limit)
      }
    }

    for tried, limit in limits {
      invariant every checked in limits[..tried] {
        if applies_to(checked, subject) { were_close(before.plays, after.plays, subject, checked) }
      }

      if not applies_to(limit, subject) { continue }
      found = breaches(after, subject, airings, limit)
      if found.any(
        breach => not share_a_period(limit, before.plays[breach.first], before.plays[breach.last])
      ) {
        return true
      }
    }
  }

  false
}

pub spec fn were_close(before: [Play], after: [Play], subject: Subject, limit: Limit) -> Bool {
  every first: Int, last: Int {
    if is_breach(after, subject, limit, first, last) {
      last < before.size and before[last].start - before[first].end < limit.minutes * 60
    }
  }
}

pub spec fn same_breaches(before: [Play], after: [Play], limits: [Limit]) -> Bool {
  every limit in limits, subject: Subject, first: Int, last: Int {
    if applies_to(limit, subject) and is_breach(after, subject, limit, first, last) {
      is_breach(before, subject, limit, first, last)
    }
  }
}

// Whatever aired before still does, so it still ends any run that it did.
pub spec fn still_air(before: [Play], after: [Play]) -> Bool {
  after.size == before.size and every i in 0..before.size {
    if before[i].start < before[i].end { after[i].start < after[i].end }
  }
}
