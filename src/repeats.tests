import ./airings { airings_of }
import ./plays { artist_subject, lay_out }
import ./samples { order }
import ./slots { Slot }

const two_in_ten = Limit { per: :artist, max_plays: 2, minutes: 10 }
const two_running = Limit { ..two_in_ten, in_a_row: true }

// The breaches by artist "a", each as its first index, its last and its count.
fn found_in(words: Str, limit: Limit) -> List<(Size, Size, Size)> {
  timeline = Timeline(lay_out(Frozen.of("s"), Slot { start: 0, news: 3_600 }, order(words)))
  subject = artist_subject("a")
  at = airings_of(timeline.plays, [subject]).get(subject) else panic("it was asked for")
  breaches(timeline, subject, at, limit).map(found => (found.first, found.last, found.count))
}

test "a limit is broken by the play that goes over it, and by each one after" {
  expect found_in("", two_in_ten).is_empty()
  expect found_in("a1 b a2 c", two_in_ten).is_empty()
  expect found_in("b a1 b a2 a3 a1", two_in_ten) == [(1, 4, 3), (1, 5, 4)]
}

test "a collaboration counts for each artist, and once for one who's credited twice" {
  expect found_in("ab ba bca", two_in_ten) == [(0, 2, 3)]
  expect found_in("aa a", two_in_ten).is_empty()
}

test "a play counts until a whole period after it ends" {
  expect found_in("a1 a2 539 a3", two_in_ten) == [(0, 3, 3)]
  expect found_in("a1 a2 540 a3", two_in_ten).is_empty()
}

test "a run is ended by another track or by time, and not by talk" {
  expect found_in("a1 a2 b a3 a4", two_running).is_empty()
  expect found_in("a1 a2 30 a3", two_running) == [(0, 3, 3)]
  expect found_in("a1 a2 540 a3", two_running).is_empty()
}
