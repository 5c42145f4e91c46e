// Decides which of a show's tracks to blame for the breaches that it's part of.
import ./airings { airings_of }
import ./charges { Charge, charges_under, has_charge, is_at_fault }
import ./context { Context }
import ./plays { Item, Play, Subject, subjects_in }
import ./policy { Limit }
import ./repeats { is_part_of_breach }

// The item at `index` goes over `limit` for each of `subjects`. The plays that it clashes with are
// between `first` and `last`, which may be in other shows.
pub data Offender { index: Size, limit: Limit, subjects: List<Subject>, first: Play, last: Play }

pub fn offenders(context: Context, items: [Item]) -> List<Offender> {
  // Nothing is blamed wrongly, and no breach that the show has a part in goes unblamed.
  claim if context.timeline(items) returns timeline {
    every offender in result {
      offender.index < items.size
        and context.policy.limits.has(offender.limit)
        and is_at_fault(
          timeline.plays,
          offender.limit,
          offender.subjects,
          context.earlier.size + offender.index,
        )
    }
  }

  claim if context.timeline(items) returns timeline {
    every limit in context.policy.limits {
      blames_each_breach(result, timeline.plays, limit, context.earlier.size, items.size)
    }
  }

  timeline = context.timeline(items)
  (show_start, show_end) = (context.place_of(0), context.place_of(items.size))
  all_airings = airings_of(timeline.plays, subjects_in(items))
  var found = List<Offender>()
  for limit in context.policy.limits {
    charges = charges_under(limit, timeline, all_airings, show_start, show_end)
    blamed = offenders_from(charges, limit, timeline.plays, show_start)
    prove blames_each_breach(blamed, timeline.plays, limit, show_start, items.size)
    found.append(blamed)
  }

  found
}

// The show has `size` plays, from `show_start`. If one of them is in a breach, then that one or a
// later one in the same breach is blamed. So the last always is.
pub spec fn blames_each_breach(
  found: [Offender],
  plays: [Play],
  limit: Limit,
  show_start: Int,
  size: Int,
) -> Bool {
  every subject: Subject, first: Int, last: Int, place: Int {
    if show_start <= place < show_start + size
        and is_part_of_breach(plays, subject, limit, first, last, place) {
      any offender in found {
        offender.limit == limit
          and offender.subjects.has(subject)
          and place <= show_start + offender.index <= last
      }
    }
  }
}

fn offenders_from(
  charges: Map<Size, Charge>,
  limit: Limit,
  plays: [Play],
  show_start: Size,
) -> List<Offender> {
  claim every offender in result {
    offender.limit == limit and any at, charge in charges {
      at == show_start + offender.index and charge.subjects == offender.subjects
    }
  }

  claim every subject: Subject, from: Int, to: Int {
    if has_charge(charges, subject, from, to) {
      any offender in result {
        offender.subjects.has(subject) and from <= show_start + offender.index <= to
      }
    }
  }

  charges.map((at, charge) => {
    (first, last) = (plays[charge.first], plays[charge.last])
    Offender { index: at - show_start, limit, subjects: charge.subjects, first, last }
  })
}
