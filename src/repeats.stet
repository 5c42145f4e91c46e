// Finds where an artist or an album is played too often. A timeline has no boundaries between its
// shows, so a limit carries across them.
import ./airings { are_airings, tally }
import ./plays { Play, Subject, Timeline }
import ./policy { Limit }

pub fn applies_to(limit: Limit, subject: Subject) -> Bool {
  match subject {
    :artist(_) => limit.per is :artist
    :album(_, _) => limit.per is :album
  }
}

// Whether one of the limit's periods can hold part of each play.
pub fn share_a_period(limit: Limit, earlier: Play, later: Play) -> Bool {
  later.start - earlier.end < limit.seconds()
}

// The rule itself: the subject's plays from `first` through `last` are more than the limit allows.
pub spec fn is_breach(
  plays: [Play],
  subject: Subject,
  limit: Limit,
  first: Int,
  last: Int,
) -> Bool {
  0 <= first <= last < plays.size
    and plays[first].item.counts_for(subject)
    and plays[last].item.counts_for(subject)
    and plays[last].start - plays[first].end < limit.minutes * 60
    and plays[first..last + 1].count(play => play.item.counts_for(subject)) > limit.max_plays
    and (not limit.in_a_row or every i in first..last { not ends_run(plays[i], subject) })
}

// The play at `place` is one of the plays of that breach.
pub spec fn is_part_of_breach(
  plays: [Play],
  subject: Subject,
  limit: Limit,
  first: Int,
  last: Int,
  place: Int,
) -> Bool {
  applies_to(limit, subject)
    and is_breach(plays, subject, limit, first, last)
    and first <= place <= last
    and plays[place].item.counts_for(subject)
}

// Only another track that's on the air for some time ends a run. Talk doesn't, and nor does the
// news between two shows.
pub spec fn ends_run(play: Play, subject: Subject) -> Bool {
  play.item is :song(_) and not play.item.counts_for(subject) and play.start < play.end
}

// `first` and `last` are indexes into a timeline, and `count` is the subject's plays in that range.
pub data Breach { first: Size, last: Size, count: Size }

// Returns the widest breach that ends at each play, for the plays that end one. `airings` is the
// subject's, from `airings_of`.
pub fn breaches(
  timeline: Timeline,
  subject: Subject,
  airings: [Size],
  limit: Limit,
) -> List<Breach> {
  proved require are_airings(airings, timeline.plays, subject)

  // Nothing is reported wrongly, and nothing is missed.
  claim every found in result {
    is_breach(timeline.plays, subject, limit, found.first, found.last)
  }

  claim every found in result { found.count > limit.max_plays }

  claim every first: Int, last: Int {
    if is_breach(timeline.plays, subject, limit, first, last) {
      any found in result { found.last == last and found.first <= first }
    }
  }

  plays = timeline.plays
  var found = List<Breach>(), oldest: Size = 0
  for newest, last in airings {
    // No breach that's still to be found begins before the airing `oldest`.
    invariant every i: Int, j: Int {
      if is_breach(plays, subject, limit, i, j) and tally(plays, subject, j) >= newest {
        oldest <= tally(plays, subject, i)
      }
    }

    invariant every i: Int, j: Int {
      if is_breach(plays, subject, limit, i, j) and tally(plays, subject, j) < newest {
        any each in found { each.last == j and each.first <= i }
      }
    }

    if limit.in_a_row and newest > 0 and timeline.airs_a_song(airings[newest - 1] + 1, last) {
      oldest = newest
    }

    while oldest < newest and not share_a_period(limit, plays[airings[oldest]], plays[last]) {
      invariant if limit.in_a_row {
        every i in airings[oldest]..last { not ends_run(plays[i], subject) }
      }

      invariant every i: Int, j: Int {
        if is_breach(plays, subject, limit, i, j) and tally(plays, subject, j) >= newest {
          oldest <= tally(plays, subject, i)
        }
      }

      oldest += 1
    }

    count = newest - oldest + 1
    if count > limit.max_plays { found.push(Breach { first: airings[oldest], last, count }) }
  }

  found
}

// What the licensor would look for: whenever they start listening, and for as long as the limit
// says, they hear no more of the subject than it allows, unless a breach was found.
pub proof fn no_period_hides_a_breach(
  timeline: Timeline,
  subject: Subject,
  airings: [Size],
  limit: Limit,
  from: Int,
) {
  require are_airings(airings, timeline.plays, subject)
  require not limit.in_a_row
  claim if breaches(timeline, subject, airings, limit).is_empty() {
    timeline.plays.count(play => is_heard(play, subject, limit, from)) <= limit.max_plays
  }

  plays = timeline.plays
  if plays.find_where(play => is_heard(play, subject, limit, from)) is some(first)
      and plays.find_last_where(play => is_heard(play, subject, limit, from)) is some(last) {
    // Everything that's heard is between those two, so if it's too much, they make a breach.
    prove plays[..first].count(play => is_heard(play, subject, limit, from)) == 0
    prove plays[last + 1..].count(play => is_heard(play, subject, limit, from)) == 0
    prove plays.count(play => is_heard(play, subject, limit, from))
      == plays[first..last + 1].count(play => is_heard(play, subject, limit, from))
    prove if plays.count(play => is_heard(play, subject, limit, from)) > limit.max_plays {
      is_breach(plays, subject, limit, first, last)
    }
  }
}

spec fn is_heard(play: Play, subject: Subject, limit: Limit, from: Int) -> Bool {
  play.item.counts_for(subject) and play.end > from and play.start < from + limit.minutes * 60
}
