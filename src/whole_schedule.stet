// A check looks only as far as the longest limit reaches. These proofs show that it misses nothing
// by that, when it's set beside a log of every stored show.
import ./broadcast {
  are_plays_during, comes_before, entries_of, entry_seconds, has_all_of, is_stored_context,
  is_stored_order, is_stored_play, reach_of,
}
import ./context { Context }
import ./flags { is_about }
import ./lookup
import ./plays { Item, Play, Subject, is_laid_out }
import ./policy { Limit }
import ./repeats { is_breach, is_part_of_breach }
import ./reports { report_on }
import ./slots { last_instant }
import ./state { State, has_no_overlap }

pub spec fn is_whole_log(state: State, log: [Play]) -> Bool {
  are_plays_during(state, log, -1, last_instant)
}

// If my track is in a breach, my report flags it or a later one for that limit, wherever in the
// schedule the other plays are.
pub proof fn every_breach_is_reported(
  state: State,
  log: [Play],
  subject: Subject,
  limit: Limit,
  first: Int,
  last: Int,
  place: Int,
) {
  require has_no_overlap(state), is_whole_log(state, log)
  require state.policy is some(policy) and policy.limits.has(limit)
  require is_part_of_breach(log, subject, limit, first, last, place)

  claim if report_on(state, log[place].show_id.value) returns report
      and lookup.order_in_context(state, log[place].show_id.value) returns (context, items)
      and context.timeline(items) returns _ {
    any violation in report.violations {
      is_about(violation, limit)
        and violation.position is some(position)
        and position > log[place].index
    }
  }

  if lookup.order_in_context(state, log[place].show_id.value) returns (context, items)
      and context.timeline(items) returns timeline {
    own = context.earlier.size + log[place].index
    breach_is_in_timeline(
      state, log, context, items, timeline.plays, subject, limit, first, last, place,
    )
    prove is_part_of_breach(
      timeline.plays,
      subject,
      limit,
      own - (place - first),
      own + (last - place),
      own,
    )
  }
}

// Any breach in the log that spans one of a show's plays is in that show's timeline, which is what
// the claims on its suggestions are about.
pub proof fn breach_is_in_timeline(
  state: State,
  log: [Play],
  context: Context,
  items: [Item],
  plays: [Play],
  subject: Subject,
  limit: Limit,
  first: Int,
  last: Int,
  place: Int,
) {
  require has_no_overlap(state), is_whole_log(state, log)
  require is_breach(log, subject, limit, first, last), first <= place <= last
  require is_timeline_of(state, log[place].show_id.value, context, items, plays)
  require context.policy.limits.has(limit)

  spec own = context.earlier.size + log[place].index
  claim is_breach(plays, subject, limit, own - (place - first), own + (last - place))
  claim sounds_the_same(plays[own], log[place])

  (from, until) =
    (context.slot.start - reach_of(context.policy), context.slot.news + reach_of(context.policy))
  timeline_has_every_play(state, log[place].show_id.value, context, items, plays)
  breach_is_within_reach(state, log, subject, limit, first, last, place, from, until)

  // The log and the timeline share this play, so they line up for the whole of the breach.
  prove is_same_play(plays[own], log[place])
  prove every i in first..last + 1 {
    0 <= own + i - place < plays.size and sounds_the_same(plays[own + i - place], log[i])
  } by {
    lines_up(state, log, plays, from, until, place, own, i - place)
    same_play_sounds_the_same(state, plays[own + i - place], log[i])
  }
}

pub spec fn is_timeline_of(
  state: State,
  show_id: Str,
  context: Context,
  items: [Item],
  plays: [Play],
) -> Bool {
  (start, end) = (context.earlier.size, context.earlier.size + items.size)
  is_stored_context(state, show_id, context)
    and is_stored_order(state, show_id, items)
    and plays.size == end + context.later.size
    and plays[..start] == context.earlier
    and is_laid_out(plays[start..end], context.show_id, context.slot, items)
    and plays[end..] == context.later
}

spec fn is_same_play(a: Play, b: Play) -> Bool {
  a.show_id.value == b.show_id.value and a.index == b.index
}

pub spec fn sounds_the_same(a: Play, b: Play) -> Bool {
  a.start == b.start
    and a.end == b.end
    and (a.item is :song(_)) == (b.item is :song(_))
    and every subject: Subject { a.item.counts_for(subject) == b.item.counts_for(subject) }
}

spec fn is_in_show_during(state: State, play: Play, from: Int, until: Int) -> Bool {
  state.shows.row(play.show_id.value) is some(show) and show.is_on_during(from, until)
}

proof fn same_play_sounds_the_same(state: State, a: Play, b: Play) {
  require is_stored_play(state, a), is_stored_play(state, b), is_same_play(a, b)
  claim sounds_the_same(a, b)
}

proof fn timeline_has_every_play(
  state: State,
  show_id: Str,
  context: Context,
  items: [Item],
  plays: [Play],
) {
  require has_no_overlap(state), is_timeline_of(state, show_id, context, items, plays)
  claim are_plays_during(
    state,
    plays,
    context.slot.start - reach_of(context.policy),
    context.slot.news + reach_of(context.policy),
  )

  (start, end) = (context.earlier.size, context.earlier.size + items.size)
  lookup.lengths_agree(state, items, entries_of(state, show_id))
  prove every index in 0..items.size {
    plays[start + index].show_id.value == show_id
      and plays[start + index].index == index
      and is_stored_play(state, plays[start + index])
  }

  prove are_plays_during(state, plays[start..end], context.slot.start, context.slot.news)
  plays_join(
    state,
    context.earlier,
    plays[start..end],
    context.slot.start - reach_of(context.policy),
    context.slot.start,
    context.slot.news,
  )
  plays_join(
    state,
    context.earlier + plays[start..end],
    context.later,
    context.slot.start - reach_of(context.policy),
    context.slot.news,
    context.slot.news + reach_of(context.policy),
  )
  prove plays == context.earlier + plays[start..end] + context.later
}

// No show is on the air across `middle`.
proof fn plays_join(
  state: State,
  before: [Play],
  after: [Play],
  from: Int,
  middle: Int,
  until: Int,
) {
  require from <= middle <= until
  require are_plays_during(state, before, from, middle),
    are_plays_during(state, after, middle, until)
  require every id: Text {
    not (state.shows.row(id) is some(show) and show.is_on_during(middle, middle))
  }

  claim are_plays_during(state, before + after, from, until)
}

proof fn breach_is_within_reach(
  state: State,
  log: [Play],
  subject: Subject,
  limit: Limit,
  first: Int,
  last: Int,
  place: Int,
  from: Int,
  until: Int,
) {
  require is_whole_log(state, log),
    is_breach(log, subject, limit, first, last),
    first <= place <= last
  require state.shows.row(log[place].show_id.value) is some(show)
    and from <= show.slot.start - limit.minutes * 60
    and show.slot.news + limit.minutes * 60 <= until

  claim every i in first..last + 1 { is_in_show_during(state, log[i], from, until) }

  stays_in_its_slot(state, log[first])  // so its show ends after `from`
  stays_in_its_slot(state, log[last])   // so its show begins before `until`
}

proof fn stays_in_its_slot(state: State, play: Play) {
  require is_stored_play(state, play)
  claim state.shows.row(play.show_id.value) is some(show)
    and show.slot.start <= play.start
    and play.end <= show.slot.news
}

// From a play that they share, the log and a part of it go on together, in either direction.
proof fn lines_up(
  state: State,
  log: [Play],
  part: [Play],
  from: Int,
  until: Int,
  in_log: Int,
  in_part: Int,
  steps: Int,
) {
  require is_whole_log(state, log), are_plays_during(state, part, from, until)
  require 0 <= in_log < log.size, 0 <= in_part < part.size, is_same_play(part[in_part], log[in_log])
  require 0 <= in_log + steps < log.size
  require every i in in_log + min(steps, 0)..in_log + max(steps, 0) + 1 {
    is_in_show_during(state, log[i], from, until)
  }

  decreases steps.abs()

  claim 0 <= in_part + steps < part.size
    and is_same_play(part[in_part + steps], log[in_log + steps])

  if steps != 0 {
    step = if steps > 0 { 1 } else { -1 }
    lines_up(state, log, part, from, until, in_log, in_part, steps - step)
    next_lines_up(
      state,
      log,
      part,
      from,
      until,
      in_log + steps - step,
      in_part + steps - step,
      step,
    )
  }
}

proof fn next_lines_up(
  state: State,
  log: [Play],
  part: [Play],
  from: Int,
  until: Int,
  in_log: Int,
  in_part: Int,
  step: Int,
) {
  require is_whole_log(state, log), are_plays_during(state, part, from, until)
  require 0 <= in_log < log.size, 0 <= in_part < part.size, is_same_play(part[in_part], log[in_log])
  require step == 1 or step == -1, 0 <= in_log + step < log.size
  require is_in_show_during(state, log[in_log + step], from, until)

  claim 0 <= in_part + step < part.size and is_same_play(part[in_part + step], log[in_log + step])

  // The log's next play is somewhere on in the part, and whatever came sooner would be in the log.
  is_among(state, part, from, until, log[in_log + step])
  if part.find_where(play => is_same_play(play, log[in_log + step])) is some(found) {
    prove if step == 1 { found > in_part } else { found < in_part }
    is_among(state, log, -1, last_instant, part[in_part + step])
  }
}

proof fn is_among(state: State, plays: [Play], from: Int, until: Int, play: Play) {
  require are_plays_during(state, plays, from, until)
  require is_stored_play(state, play), is_in_show_during(state, play, from, until)
  claim any other in plays { is_same_play(other, play) }
}
