// What a report has to flag, and what it mustn't, for the claims of src/reports.
import ./charges { is_in_breach_for }
import ./context { Context }
import ./plays { Item, Play, Subject, runs_past_news }
import ./policy { Limit }
import ./quota { local_margin }
import ./repeats { is_part_of_breach }
import ./reports { Rule, Violation }

pub spec fn is_flagged(violations: [Violation], rule: Rule, index: Int) -> Bool {
  any violation in violations {
    violation.rule == rule and violation.position is some(position) and position == index + 1
  }
}

// Just the items that run past the news, or are explicit and out of hours, are flagged for that.
pub spec fn flags_timing(violations: [Violation], context: Context, items: [Item]) -> Bool {
  every index in 0..items.size {
    is_flagged(violations, :past_news, index) == runs_past_news(context.slot, items, index)
      and is_flagged(violations, :explicit_hours, index) == context.is_out_of_hours(items, index)
  }
}

pub spec fn flags_share(violations: [Violation], items: [Item], percent: Int) -> Bool {
  (any violation in violations { violation.rule is :local_share })
    == (local_margin(items, percent) < 0)
}

// The show has `size` plays, from `show_start`. Its last play in each breach is flagged, with the
// limit, and a play that's in no breach of a limit isn't flagged for it.
pub spec fn flags_breaches(
  violations: [Violation],
  plays: [Play],
  limits: [Limit],
  show_start: Int,
  size: Int,
) -> Bool {
  (every limit in limits {
    flags_each_breach(violations, plays, limit, show_start, size)
  })
    and every violation in violations {
      if violation.rule is :artist_limit | :album_limit {
        violation.position is some(position)
          and violation.clash is some(clash)
          and 1 <= position <= size
          and limits.has(clash.limit)
          and any subject: Subject {
            is_in_breach_for(plays, subject, clash.limit, show_start + position - 1)
          }
      }
    }
}

spec fn flags_each_breach(
  violations: [Violation],
  plays: [Play],
  limit: Limit,
  show_start: Int,
  size: Int,
) -> Bool {
  every subject: Subject, first: Int, last: Int, place: Int {
    if show_start <= place < show_start + size
        and is_part_of_breach(plays, subject, limit, first, last, place) {
      any violation in violations {
        is_about(violation, limit)
          and violation.position is some(position)
          and place < show_start + position <= last + 1
          and plays[show_start + position - 1].item.counts_for(subject)
      }
    }
  }
}

pub spec fn is_about(violation: Violation, limit: Limit) -> Bool {
  violation.clash?.limit == limit
    and violation.rule == if limit.per is :artist { Rule.artist_limit } else { Rule.album_limit }
}
