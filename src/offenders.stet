// Decides which of a show's tracks to blame for the breaches that it's part of.
import ./airings { airings_of }
import ./context { Context }
import ./plays { Item, Play, Subject, subjects_in }
import ./policy { Limit }
import ./repeats { Breach, applies_to, breaches }

// The item at `index` goes over `limit` for each of `subjects`. The plays that it clashes with are
// between `first` and `last`, which may be in other shows.
pub data Offender { index: Size, limit: Limit, subjects: List<Subject>, first: Play, last: Play }

pub fn offenders(context: Context, items: [Item]) -> List<Offender> {
  timeline = context.timeline(items)
  (show_start, show_end) = (context.place_of(0), context.place_of(items.size))
  all_airings = airings_of(timeline.plays, subjects_in(items))
  var found = List<Offender>()
  for limit in context.policy.limits {
    var charges = Map<Size, Charge>()
    for subject, airings in all_airings {
      if not applies_to(limit, subject) { continue }
      own = airings.filter(at => show_start <= at < show_end)
      for (at, breach) in blame(own, breaches(timeline, subject, airings, limit), limit) {
        charges.get_or_insert(at, Charge { first: at, last: at }).add(subject, breach)
      }
    }

    for at, charge in charges {
      (first, last) = (timeline.plays[charge.first], timeline.plays[charge.last])
      found.push(Offender { index: at - show_start, limit, subjects: charge.subjects, first, last })
    }
  }

  found
}

// What one play is blamed for under one limit.
data Charge { subjects: List<Subject> = [], first: Size, last: Size }

fn Charge.add(edit self, subject: Subject, breach: Breach) {
  @subjects.push(subject)
  @first = min(@first, breach.first)
  @last = max(@last, breach.last)
}

// Returns the plays of `own` that have to go, each with a breach that it's in. Other shows are
// taken as they are, so a breach is blamed on the last of this show's plays in it, and on as many
// of them as it's over the limit.
fn blame(own: [Size], found: [Breach], limit: Limit) -> List<(Size, Breach)> {
  var blamed: List<Breach?> = List.filled(own.size, none)
  for breach in found {
    (from, until) =
      (own.partition_point(at => at < breach.first), own.partition_point(at => at <= breach.last))
    excess = breach.count - limit.max_plays
    for rank in max(from, until - excess)..until {
      if blamed[rank] is none { blamed[rank] = breach }
    }
  }

  var pairs = List<(Size, Breach)>()
  for rank, at in own {
    if blamed[rank] is some(breach) { pairs.push((at, breach)) }
  }

  pairs
}
