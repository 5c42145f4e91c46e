// Finds the plays of a show that have to go, under one limit. The show's plays are those from
// `show_start` up to `show_end` in the timeline.
import ./airings { are_airings }
import ./plays { Play, Subject, Timeline }
import ./policy { Limit }
import ./repeats { Breach, applies_to, breaches, is_part_of_breach }

// What one play is blamed for. The plays that it clashes with are from `first` through `last`.
pub data Charge { subjects: List<Subject> = [], first: Size, last: Size }

fn Charge.add(edit self, subject: Subject, breach: Breach) {
  @subjects.push(subject)
  @first = min(@first, breach.first)
  @last = max(@last, breach.last)
}

// There's at least one subject, and the play at `place` is in a breach of the limit for each.
pub spec fn is_at_fault(plays: [Play], limit: Limit, subjects: [Subject], place: Int) -> Bool {
  subjects.size > 0 and every subject in subjects { is_in_breach_for(plays, subject, limit, place) }
}

pub spec fn is_in_breach_for(plays: [Play], subject: Subject, limit: Limit, place: Int) -> Bool {
  any first: Int, last: Int { is_part_of_breach(plays, subject, limit, first, last, place) }
}

// One of the plays from `from` through `to` is blamed for the subject.
pub spec fn has_charge(charges: Map<Size, Charge>, subject: Subject, from: Int, to: Int) -> Bool {
  any at, charge in charges { from <= at <= to and charge.subjects.has(subject) }
}

pub fn charges_under(
  limit: Limit,
  timeline: Timeline,
  all_airings: Map<Subject, List<Size>>,
  show_start: Size,
  show_end: Size,
) -> Map<Size, Charge> {
  proved require every subject, airings in all_airings {
    are_airings(airings, timeline.plays, subject)
  }

  claim every at, charge in result {
    show_start <= at < show_end and is_at_fault(timeline.plays, limit, charge.subjects, at)
  }

  claim every subject: Subject, first: Int, last: Int, place: Int {
    if all_airings.has(subject)
        and show_start <= place < show_end
        and is_part_of_breach(timeline.plays, subject, limit, first, last, place) {
      has_charge(result, subject, place, last)
    }
  }

  var charges = Map<Size, Charge>()
  for subject, airings in all_airings {
    invariant every at, charge in charges {
      show_start <= at < show_end and is_at_fault(timeline.plays, limit, charge.subjects, at)
    }

    invariant every done: Subject, first: Int, last: Int, place: Int {
      if all_airings.has(done)
          and not _rest.has(done)
          and show_start <= place < show_end
          and is_part_of_breach(timeline.plays, done, limit, first, last, place) {
        has_charge(charges, done, place, last)
      }
    }

    if not applies_to(limit, subject) { continue }
    add_charges(
      edit charges,
      subject,
      blamed_for(subject, limit, timeline, airings, show_start, show_end),
    )
  }

  charges
}

fn add_charges(edit charges: Map<Size, Charge>, subject: Subject, blamed: [(Size, Breach)]) {
  claim every at, charge in charges {
    ((old charges).has(at) or blamed.any(pair => pair.0 == at))
      and ((old charges).has(at) and (old charges)[at].subjects.size == 0
        or charge.subjects.size > 0)
  }

  claim every at: Size, other: Subject {
    is_charged(charges, at, other)
      == (is_charged(old charges, at, other)
        or (other == subject and blamed.any(pair => pair.0 == at)))
  }

  claim every other: Subject, from: Int, to: Int {
    if has_charge(old charges, other, from, to) { has_charge(charges, other, from, to) }
  }

  claim every from: Int, to: Int {
    if blamed.any(pair => from <= pair.0 <= to) { has_charge(charges, subject, from, to) }
  }

  for (at, breach) in blamed {
    charges.get_or_insert(at, Charge { first: at, last: at }).add(subject, breach)
  }
}

spec fn is_charged(charges: Map<Size, Charge>, at: Size, subject: Subject) -> Bool {
  charges.get(at) is some(charge) and charge.subjects.has(subject)
}

fn blamed_for(
  subject: Subject,
  limit: Limit,
  timeline: Timeline,
  airings: [Size],
  show_start: Size,
  show_end: Size,
) -> List<(Size, Breach)> {
  proved require are_airings(airings, timeline.plays, subject) and applies_to(limit, subject)
  claim every (at, breach) in result {
    show_start <= at < show_end
      and is_part_of_breach(timeline.plays, subject, limit, breach.first, breach.last, at)
  }

  claim every first: Int, last: Int, place: Int {
    if show_start <= place < show_end
        and is_part_of_breach(timeline.plays, subject, limit, first, last, place) {
      any (at, _) in result { place <= at <= last }
    }
  }

  own = airings.filter(at => show_start <= at < show_end)
  blame(own, breaches(timeline, subject, airings, limit), limit)
}

// Returns the plays of `own` that have to go, each with a breach that it's in. Other shows are
// taken as they are, so a breach is blamed on the last of this show's plays in it, and on as many
// of them as it's over the limit.
fn blame(own: [Size], found: [Breach], limit: Limit) -> List<(Size, Breach)> {
  proved require own.is_sorted()
  claim every (at, breach) in result {
    own.has(at) and found.has(breach) and breach.first <= at <= breach.last
  }

  claim every breach in found, place in own {
    if breach.count > limit.max_plays and breach.first <= place <= breach.last {
      any (at, _) in result { place <= at <= breach.last }
    }
  }

  var blamed: List<Breach?> = List.filled(own.size, none)
  for done, breach in found {
    (from, until) =
      (own.partition_point(at => at < breach.first), own.partition_point(at => at <= breach.last))
    excess = breach.count - limit.max_plays
    for rank in max(from, until - excess)..until {
      invariant are_in_breaches(blamed, own, found)
      invariant every earlier in found[..done] { is_blamed(earlier, blamed, own, limit) }
      invariant every i in max(from, until - excess)..rank { blamed[i] is not none }

      if blamed[rank] is none { blamed[rank] = breach }
    }
  }

  var pairs = List<(Size, Breach)>()
  for rank, at in own {
    invariant every i in 0..rank {
      blamed[i] is none or any (place, _) in pairs { place == own[i] }
    }

    if blamed[rank] is some(breach) { pairs.push((at, breach)) }
  }

  pairs
}

spec fn are_in_breaches(blamed: [Breach?], own: [Size], found: [Breach]) -> Bool {
  blamed.size == own.size and every rank, cause in blamed {
    if cause is some(breach) {
      found.has(breach) and breach.first <= own[rank] <= breach.last
    }
  }
}

// The last of `own` that's in the breach is blamed.
spec fn is_blamed(breach: Breach, blamed: [Breach?], own: [Size], limit: Limit) -> Bool {
  blamed.size == own.size and every place in own {
    if breach.count > limit.max_plays and breach.first <= place <= breach.last {
      any rank, at in own { blamed[rank] is not none and place <= at <= breach.last }
    }
  }
}
